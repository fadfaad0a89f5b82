// Finishes one of two equal jobs that have no names.

import renyi { Ledger, Release, Reservation }
import ./helpers { commit_counted, delta, finish, reserved, training, valid }

fn other() -> Release { valid(0.01, 4.0, 100) }

fn reserve_three(edit ledger: Ledger) -> List<Reservation> {
  var open = List<Reservation>()
  for release in [training(), other(), training()] {
    open.push(reserved(edit ledger, none, release))
  }

  open
}

test "after a count for the first, the others are restored in the order reserved" {
  var ledger = Ledger(3.0, delta), open = reserve_three(edit ledger)
  commit_counted(edit ledger, open.remove(0), 300)
  expect ledger.pending == [other(), training()]
  text = ledger.save()
  for job in take open { ledger.cancel(take job) }

  restored = Ledger.restore(text)
  expect restored.entries.map(entry => entry.steps) == [300, 100, 3000]
  expect restored.spent.to_fixed(6) == "1.457893"
}

test "finishing the first or the last leaves the others in the order reserved" {
  var ledger = Ledger(3.0, delta), open = reserve_three(edit ledger)
  (at, left) = each((0, [other(), training()]), (2, [training(), other()]))
  finish(edit ledger, open.remove(at), each(:commit, :cut_short, :cancel))
  expect ledger.pending == left
  for job in take open { ledger.cancel(take job) }
}
