// Runs the benchmark's stream, which is too long for the plain version in tests/, and compares a
// digest of every answer with the one that the package gave before it was tuned. Saving and
// restoring along the way mustn't change it.

import dedup { Detector, Options }
import ../bench/stream { Stream }
import ./helpers { start }

data Changed { window: Duration, generation_size: Int, restart_every: Int, digest: u64 }

fn check(window: Duration, generation_size: dedup.BlockCount, expected: u64) {
  for restart_every in [Int.max_value(), 3_100_000] {
    digest = digest_of(Options { max_senders: 1_000_000, window, generation_size }, restart_every)
    if digest != expected {
      fail Changed { window, generation_size, restart_every, digest }
    }
  }
}

fn digest_of(options: Options, restart_every: Int) -> u64 {
  var detector = Detector(options)
  var stream = Stream(1_000_000, start), digest: u64 = 0
  for count in 1..=15_000_000 {
    delivery = stream.next()
    if count % restart_every == 0 {
      bytes = detector.save(delivery.now)
      detector = Detector.restore(bytes, Options { ..options, seed: u64(count) }, delivery.now)
    }

    verdict = detector.receive(delivery.sender, delivery.number, delivery.now)
    for answer in [Int(verdict), detector.straggler_blocks(), detector.early_rotations] {
      digest = (digest.rotate_left(23) ^ u64(answer)) *% 0x9e37_79b9_7f4a_7c15
    }
  }

  digest
}

fn main() {
  check(10s, 23_274, 0xf491_3842_183d_2636)

  // Late messages outlast this window, and these generations fill early.
  check(1s, 23_274, 0x6fa5_6439_955b_3ec6)
  check(10s, 4096, 0x9554_9f20_874b_c2db)
}
