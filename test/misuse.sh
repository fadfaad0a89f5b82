#!/bin/sh
# Some of the package's rules are kept by the compiler, so no ordinary test can try them. This
# writes a user's program for each misuse, and expects it to be refused for the right reason.

mkdir -p tmp
program=tmp/misuse.stet
trap 'rm -f "$program"' EXIT
status=0

# Checks a program that has these lines after it makes a ledger and a release.
check() {
  cat > "$program" <<END
import renyi

fn main() {
  var ledger = renyi.Ledger(3.0, 1e-5)
  release = renyi.Release(0.01, 4.0, 100)
$(printf '  %s\n' "$@")
}
END
  report=$(stet check "$program" 2>&1)
}

complain() {
  printf 'This should %s:\n%s\n%s\n\n' "$1" "$(cat "$program")" "$report" >&2
  status=1
}

accepted() {
  check "$@" || complain "compile"
}

# The first argument is the error's code. Any other error would mean that the case itself is wrong.
refused() {
  code=$1
  shift
  if check "$@" || [ "$(echo "$report" | sed -n 's/^[^ ]* error: \([a-z-]*\):.*/\1/p' | sort -u)" != "$code" ]; then
    complain "be refused with $code"
  fi
}

reserve='reservation = ledger.reserve(release)'
commit='ledger.commit(take reservation)'
cancel='ledger.cancel(take reservation)'

accepted "$reserve" "if Env.args().is_empty() { $commit } else { $cancel }"
accepted 'ledger.park(ledger.reserve_as("jan", release))' 'ledger.commit(ledger.resume("jan"))'

# A reservation can't be forgotten, on any path.
refused not-finished '_ = ledger.reserve(release)'
refused not-finished "$reserve" "if Env.args().is_empty() { $commit }"
refused not-finished "$reserve" 'if Env.args().is_empty() { return }' "$commit"
refused not-finished "$reserve" '_ = renyi.Release(2.0, 1.0, 1)' "$commit"
refused not-finished '_ = ledger.reserve_as("jan", release)'
refused not-finished '_ = ledger.resume("jan")'
refused not-yours 'renyi.Reservation { .. } = ledger.reserve(release)'

# A refused count gives the job back, and it still has to be finished.
count='ledger.commit_steps(take reservation, 50)'
accepted "$reserve" "match $count { :committed => {}; :refused(job, _) => ledger.commit(take job) }"
refused unused-value "$reserve" "$count"
refused not-finished "$reserve" "_ = $count"
refused not-finished "$reserve" "match $count { :committed => {}; :refused(_job, _) => {} }"
refused not-finished "$reserve" "match $count { :committed => {}; :refused(_, _) => {} }"
refused not-finished "$reserve" "match $count { :committed => {}; else => {} }"
refused not-finished "$reserve" "if $count is :committed { return }"
refused use-after-move "$reserve" \
  "match $count { :committed => $commit; :refused(job, _) => ledger.cancel(take job) }"

# A reservation can't be used twice, made up, or changed to another release.
refused use-after-move "$reserve" 'ledger.commit(reservation)' "$commit"
refused use-after-move "$reserve" 'ledger.cancel(reservation)' "$commit"
refused use-after-move "$reserve" 'ledger.park(reservation)' "$commit"
refused unmet-trait "$reserve" 'ledger.cancel(copy reservation)' "$commit"
refused private-field 'ledger.commit(renyi.Reservation { release })'
refused private-field "var $reserve" 'reservation.release = release' "$commit"
refused private-field "var $reserve" 'reservation.name = none' "$commit"

# Nor can a list be forgotten, finished twice, made up or changed. It can't be parked either.
reserve_all='list = ledger.reserve_all([release, release])'
commit_all='ledger.commit_all(take list)'
accepted "$reserve_all" "if Env.args().is_empty() { $commit_all } else { ledger.cancel_all(take list) }"
refused not-finished '_ = ledger.reserve_all([release])'
refused not-finished '_ = ledger.reserve_all([])'
refused not-finished "$reserve_all" "if Env.args().is_empty() { $commit_all }"
refused not-yours 'renyi.ListReservation { .. } = ledger.reserve_all([release])'
refused use-after-move "$reserve_all" 'ledger.commit_all(list)' "$commit_all"
refused use-after-move "$reserve_all" 'ledger.cancel_all(list)' "$commit_all"
refused unmet-trait "$reserve_all" 'ledger.cancel_all(copy list)' "$commit_all"
refused private-field 'ledger.commit_all(renyi.ListReservation { releases: [release] })'
refused private-field "var $reserve_all" 'list.releases.clear()' "$commit_all"
refused type-mismatch "$reserve_all" 'ledger.park(take list)'

# A ledger can be moved, but a copy could spend the budget again.
spend='ledger.commit(ledger.reserve(release))'
spend_other='other.commit(other.reserve(release))'
accepted "$spend" 'var other = ledger' "$spend_other"
refused use-after-move 'var other = ledger' "$spend_other" "$spend"
refused unmet-trait 'var other = copy ledger' "$spend_other" "$spend"

# Only the ledger writes its record.
for field in budget delta spent plain_sum; do
  refused private-field "ledger.$field = 0.5"
done
refused private-field 'ledger.steps = 0'
refused private-field 'ledger.entries.clear()'
refused private-field 'ledger.pending.clear()'
refused private-field 'ledger.name = none'
refused private-field 'ledger.entry_names.clear()'
refused private-field 'ledger.pending_names.clear()'

# A release can't skip its validation.
refused private-field '_ = renyi.Release { rate: 2.0, noise: 1.0, steps: 0 }'
for field in rate noise steps; do
  refused private-field 'var changed = release' "changed.$field = release.$field"
done

exit $status
