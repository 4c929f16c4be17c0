#!/bin/sh
# Releases README.md's programs in new projects, as a user would, and runs them. It starts with an
# empty cache, like a machine that has never proved the package, so it takes a few minutes.
set -eu

package=$(cd "$(dirname "$0")/.." && pwd)
work=$(mktemp -d)
trap 'rm -rf "$work"' EXIT
export STET_CACHE="$work/cache"

# Prints the nth of README.md's samples that begin with an import.
readme_program() {
  awk -v wanted="$1" '
    /^```/ { is_inside = 0; is_first_line = /stet/; next }
    is_first_line { is_inside = /^import/ && ++count == wanted; is_first_line = 0 }
    is_inside' "$package/README.md"
}

# Makes a project with the program on standard input, and moves into it.
new_project() {
  stet new "$work/$1" tool empty > /dev/null
  cd "$work/$1"
  cat > src/main.stet
  stet add "$package" local/dedup
}

permit() {
  awk -v line="  $1" '{ print } /^limits / { print line }' package.stet > permitted
  mv permitted package.stet
}

# Runs the released program, and compares what it prints with standard input.
expect_output() {
  out/main > printed < /dev/null
  diff - printed
}

readme_program 1 > "$work/program"
new_project first < "$work/program"
stet release
expect_output <<END
handle 1
handle 3
drop 3
set 1099511627776 aside: too far ahead of its sender's highest number, 3, since max_leap is 100000
handle 2
END

readme_program 2 > "$work/program"
new_project saving < "$work/program"
permit "$(grep -o 'may edit [a-z.]*' "$package/README.md")"
stet release
printf '%s is new\n' 1 2 4 | expect_output
printf '%s is duplicate\n' 1 2 4 | expect_output

echo "Every program was released, and ran as it should."
