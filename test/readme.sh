#!/bin/sh
# Follows README.md as a new user would, with its own commands and examples.

set -eu
folder=$(mktemp -d)
trap 'rm -rf "$folder"' EXIT

# This adds a copy of the sources, since other scripts write in the project's folder meanwhile.
mkdir "$folder/renyi"
cp -R README.md ./*.stet ledger "$folder/renyi"
cd "$folder"

# Prints README.md's block that has this language and number.
block() {
  awk -v start="\`\`\`$1" -v wanted="$2" \
    '$0 == "```" { inside = 0 } inside; $0 == start { inside = ++seen == wanted }' \
    "$folder/renyi/README.md"
}

check() {
  if [ "$2" != "$3" ]; then
    printf '%s gave:\n%s\nIt should give:\n%s\n' "$1" "$2" "$3" >&2
    exit 1
  fi
}

eval "$(block sh 1 | sed 's|DIR|"$folder/renyi"|')" > /dev/null
block stet 1 > src/main.stet
check "The first example" "$(stet run | tr '\n' ' ')" "training training training training 2.84 5.57 "

# The list's example goes beside the first, and runs in its new ledger.
{
  block stet 1 | sed '/^fn main/,$d'
  block stet 4
  echo 'fn main() {
  var ledger = Ledger(budget: 3.0, delta: 1e-5)
  train_on_schedule(edit ledger)
  Console.print(ledger.spent.to_fixed(2))
}'
} > src/main.stet
check "The list's example" "$(stet run | tr '\n' ' ')" "training 1.06 "

block stet 2 > src/main.stet
eval "$(block sh 2)" > output
check "The restart example" "$(grep '^launching' output | sort | tr '\n' ' ')" "launching feb launching jan "
check "Its second run" "$(grep '^spent' census.ledger)" "spent 1.9635698215303248"
