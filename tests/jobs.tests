// Several jobs share one ledger, and run at the same time.

import renyi { Ledger, Release }
import tasks
import ./helpers { long_run }

shared port Shared = Ledger {
  reserve,
  commit,
  commit_steps,
  cancel,
  needed_for,
  reserve_as,
  park,
  resume,
  reserve_all,
  commit_all,
  cancel_all,
}

// Returns whether the job published its release.
fn run_job(release: Release, works: Bool) -> Bool {
  reservation = Shared.reserve(release) catch _ { return false }
  _ = tasks.sleep(1s)
  if works { Shared.commit(take reservation) } else { Shared.cancel(take reservation) }
  works
}

test "jobs that run at once can't share the same room in the budget"
    with Shared = Ledger(2.0, 1e-5) {
  release = long_run()  // Three of these fit.
  simulate(only: [], () => {
    // These fail, and have to give back all that they held.
    expect tasks.map_index(4, _ => run_job(release, works: false)).all(published => not published)
    expect tasks.map_index(5, _ => run_job(release, works: true)).count(published => published) == 3
  })

  expect Shared.needed_for(release) == renyi.epsilon(List.filled(4, release), 1e-5)
}

// Returns whether this worker got the job, which it holds for a while and then parks.
fn work_on(job: Str, release: Release, is_new: Bool) -> Bool {
  reservation = (if is_new {
    Shared.reserve_as(job, release)
  } else {
    Shared.resume(job)
  }) catch _ {
    return false
  }

  _ = tasks.sleep(1h)
  Shared.park(take reservation)
  true
}

test "of the workers that ask for a job at once, only one gets its reservation"
    with Shared = Ledger(2.0, 1e-5) {
  release = long_run()
  simulate(only: [], () => {
    for is_new in [true, false, false] {
      expect tasks.map_index(3, _ => work_on("jan", release, is_new)).count(got => got) == 1
    }
  })

  expect Shared.needed_for(release) == renyi.epsilon([release, release], 1e-5)
}

// Returns whether the job's count was taken. If not, it publishes only the steps that it planned.
fn run_over(release: Release, steps: Int) -> Bool {
  reservation = Shared.reserve(release) catch _ { panic("the plans all fit") }
  _ = tasks.sleep(1h)
  match Shared.commit_steps(take reservation, steps) {
    :committed => true
    :refused(job, _) => {
      Shared.commit(take job)
      false
    }
  }
}

test "of the jobs that run over at once, only one gets the last of the room"
    with Shared = Ledger(2.0, 1e-5) {
  release = long_run()  // Three of these leave room for about 3,400 more steps.
  simulate(only: [], () => {
    expect tasks.map_index(3, _ => run_over(release, 12_000)).count(taken => taken) == 1
  })

  expect Shared.needed_for(release) == renyi.epsilon([long_run(42_000)], 1e-5)
}

// Returns whether the job published its list.
fn run_list(releases: [Release], works: Bool) -> Bool {
  list = Shared.reserve_all(releases) catch _ { return false }
  _ = tasks.sleep(1h)
  if works { Shared.commit_all(take list) } else { Shared.cancel_all(take list) }
  works
}

test "lists that are reserved at once are each granted whole or not at all"
    with Shared = Ledger(2.0, 1e-5) {
  half = long_run(5000)  // Six of these fit.
  simulate(only: [], () => {
    expect tasks.map_index(3, _ => run_list([half, half], works: false)).all(done => not done)
    expect tasks.map_index(3, _ => run_list(List.filled(4, half), works: true)).count(done => done)
      == 1
  })

  expect Shared.needed_for(half) == renyi.epsilon(List.filled(5, half), 1e-5)
}
