# dedup
A fixed-memory table that recognizes redelivered messages. SPEC.md describes it.
