#!/bin/sh
# A user's release searches for the package's proofs again, and `stet add` leaves out proofs/found/.
# A search that's long here can give up there, so every proof must have enough steps to be quick.
set -eu

long_searches=$(ls proofs/found 2> /dev/null || true)
if [ -n "$long_searches" ]; then
  echo "Add steps to these proofs until stet prove keeps no file for them:"
  echo "$long_searches"
  exit 1
fi
