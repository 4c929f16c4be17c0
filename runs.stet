// A sender's unbroken run of numbers.

// Every number from first to last was accepted. Both ends are included, so that a run can reach the
// largest u64.
pub data Run { first: u64, last: u64 }

pub fn Run.only(number: u64) -> Run { Run { first: number, last: number } }
