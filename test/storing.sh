#!/bin/sh
# Runs README.md's example on a real disk. Two jobs start at once, and a second run commits them.

set -eu
folder=$(mktemp -d)
trap 'rm -rf "$folder"' EXIT
stet build demo/census.stet --dev -o "$folder/census" > /dev/null
cd "$folder"

for run in $(seq 200); do
  rm -f census.ledger
  launched=$(./census | grep -c '^launching')
  ./census
  if [ "$launched" != 2 ] || ! grep -q '^spent 1.9635698215303248$' census.ledger; then
    printf 'Run %s launched %s jobs, and stored:\n%s\n' "$run" "$launched" "$(cat census.ledger)" >&2
    exit 1
  fi
done
