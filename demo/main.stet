// A team trains models on one dataset until its privacy budget runs out.

import renyi { Ledger, Release }

type Crashed {}

// This stands in for a real training job. The second one crashes before it publishes anything.
fn train(job: Int) {
  if job == 2 { fail Crashed {} }
}

fn main() {
  var ledger = Ledger(budget: 3.0, delta: 1e-5)
  release = Release(rate: 0.005, noise: 1.1, steps: 3000)
  for job in 1..=6 {
    reservation = ledger.reserve(release) catch refusal {
      Console.print(
        "job {job}: refused, since it would take epsilon to {refusal.needed.to_fixed(3)}"
      )
      break
    }

    train(job) catch _ {
      ledger.cancel(take reservation)  // Without this line, the program doesn't compile.
      Console.print("job {job}: crashed, and spent nothing")
      continue
    }

    ledger.commit(take reservation)
    Console.print("job {job}: epsilon is now {ledger.spent.to_fixed(3)}")
  }

  Console.print(
    "{ledger.steps} steps cost {ledger.spent.to_fixed(3)}, where the plain sum is {ledger.plain_sum.to_fixed(3)}"
  )
  Console.print("at a delta of 1e-8, they cost {renyi.epsilon(ledger.entries, 1e-8).to_fixed(3)}")
}
