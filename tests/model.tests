// Runs generated calls on a ledger and on two plain lists, and compares them after each one.

import renyi { Ledger, Release, Reservation }

// With so few kinds, equal releases are often pending at once.
table Kind       | rate: F64 | noise: F64 | steps: Int {
  training       | 0.01      | 4.0        | 2000
  short_training | 0.01      | 4.0        | 300
  census         | 1.0       | 8.0        | 1
  sparse         | 1e-9      | 1.5        | 1
  reckless       | 0.5       | 0.5        | 1
}

// A number picks one of the open reservations.
type Call = reserve(Kind) | commit(u8) | cancel(u8)
type Calls = List<Call> where it.size <= 24

const budget = 1.0
const delta = 1e-5

fn pick(edit open: List<Reservation>, number: u8) -> Reservation? {
  if open.is_empty() { none } else { open.remove(Int(number) % open.size) }
}

test "the ledger agrees with plain lists" (calls: Calls) {
  var ledger = Ledger(budget, delta), open = List<Reservation>(), committed = List<Release>()
  for call in calls {
    spent_before = ledger.spent
    match call {
      :reserve(kind) => {
        release = Release(kind.rate, kind.noise, kind.steps) catch _ { panic("it's valid") }
        needed = renyi.epsilon(committed + ledger.pending + [release], delta)
        expect ledger.needed_for(release) == max(needed, ledger.spent)
        fits =
          renyi.epsilon(committed + open.map(each => each.release) + [release], delta) <= budget
        count = open.size
        open.push(ledger.reserve(release)) catch _ {}
        expect open.size == if fits { count + 1 } else { count }
      }
      :commit(number) => if pick(edit open, number) is some(reservation) {
        committed.push(reservation.release)
        ledger.commit(take reservation)
      }
      :cancel(number) => if pick(edit open, number) is some(reservation) {
        ledger.cancel(take reservation)
      }
    }

    expect ledger.entries == committed and ledger.pending.size == open.size
    expect ledger.steps == committed.sum(release => release.steps)
    expect spent_before <= ledger.spent <= min(budget, ledger.plain_sum)
    expect ledger.spent.is_near(renyi.epsilon(committed, delta), 1e-14)
    expect ledger.plain_sum == renyi.plain_sum(committed, delta)
  }

  for reservation in take open { ledger.cancel(take reservation) }
  expect ledger.pending.is_empty()
}
