#!/bin/sh
# Releases programs that use the package in new projects, as a user would, and runs them. It starts
# with an empty cache, like a machine that has never proved the package, so it takes a few minutes.
set -eu

package=$(cd "$(dirname "$0")/.." && pwd)
work=$(mktemp -d)
trap 'rm -rf "$work"' EXIT
export STET_CACHE="$work/cache"

# Prints the nth of README.md's samples that begin with an import.
readme_program() {
  awk -v wanted="$1" '
    /^```/ { is_inside = 0; is_first_line = /stet/; next }
    is_first_line { is_inside = /^import/ && ++count == wanted; is_first_line = 0 }
    is_inside' "$package/README.md"
}

# Makes a project with the program on standard input, moves into it, and adds the package.
new_project() {
  stet new "$work/$1" tool empty > /dev/null
  cd "$work/$1"
  cat > src/main.stet
  stet add "$package" local/dedup
}

permit() {
  awk -v line="  $1" '{ print } /^limits / { print line }' package.stet > permitted
  mv permitted package.stet
}

# Runs the released program, and compares what it prints with standard input.
expect_output() {
  out/main > printed < /dev/null
  diff - printed
}

readme_program 1 > "$work/program"
new_project first < "$work/program"
stet release
awk '/^```/ { is_inside = /text/; next } is_inside' "$package/README.md" | expect_output

readme_program 2 > "$work/program"
new_project saving < "$work/program"
permit "$(grep -o 'may edit [a-z.]*' "$package/README.md")"
stet release
printf '%s is new\n' 1 2 4 | expect_output
printf '%s is duplicate\n' 1 2 4 | expect_output

# A release only proves what its program reaches, so this one makes every call. It also has a claim
# that rests on the package's.
new_project every_call <<'END'
import local/dedup { Detector, Options }

fn is_new_twice(edit detector: Detector, number: u64, now: MonotonicTime) -> Bool {
  claim if succeeds { not result }

  detector.receive(7, number, now) is :new and detector.receive_skip(7, number, now) is :new
}

fn main() {
  (options, now) = (Options { max_senders: 2, window: 1m }, Clock.monotonic())
  var saved = Detector(options)
  saved.prefetch(7)
  for number in [1, 3] { Console.print("{is_new_twice(edit saved, u64(number), now)}") }
  detector = Detector.restore(saved.save(now), options, now)
  Console.print("{detector.peek(7, 3).name} {detector.early_rotations}")
  Console.print("{detector.sender_count()} {detector.straggler_blocks()}")
}
END
stet release
printf '%s\n' false false 'duplicate 0' '1 1' | expect_output
stet prove deps

# A proof that took a long search here could fail for the next caller.
if ls "$work"/*/proofs/found/* 2> /dev/null; then
  echo "Those proofs need more steps."
  exit 1
fi

echo "Every program was released, and ran as it should."
