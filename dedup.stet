// Recognizes redelivered messages, in a fixed amount of memory.

pub module
