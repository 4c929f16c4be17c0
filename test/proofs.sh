#!/bin/sh
# A user's release searches for the package's proofs again, and `stet add` leaves out proofs/found/.
# A search that's long here can give up there, so every proof must have enough steps to be quick.
#
# Only committed files count, since a cache that remembers an old, long proof writes its file again.
set -eu

if ! long_searches=$(git ls-files proofs/found); then
  echo "this isn't a git checkout" > "$SKIP_FILE"
elif [ -n "$long_searches" ]; then
  echo "Delete these, and add steps until stet prove --fresh keeps no file for them:"
  echo "$long_searches"
  exit 1
fi
