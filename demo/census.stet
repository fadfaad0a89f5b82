// README.md's example of jobs that run at once, and outlive their program. It writes census.ledger.

import io
import renyi { Ledger, Release }
import semaphore
import tasks

const file: Path = "census.ledger"

shared port Census = Ledger { reserve_as, park, parked, resume, commit, commit_steps, save }
shared port Storing = semaphore.Semaphore

// Stores take turns, and each asks for the text only once it has its turn.
fn store() {
  semaphore.with_permit(Storing, () => io.save(file, Census.save()))
}

fn launch(job: Str) { Console.print("launching {job}") }  // Your job goes here.

fn start(job: Str) {
  Census.park(Census.reserve_as(job, Release(rate: 0.005, noise: 1.1, steps: 3000)))
  store()  // If this fails, the job doesn't run.
  launch(job)
}

fn finish(job: Str) {
  Census.commit(Census.resume(job))
  store()
}

fn first_run(jobs: [Str]) {
  with Census = Ledger(budget: 3.0, delta: 1e-5, name: "census") {
    _ = tasks.map(jobs, job => start(job) catch e { Log.line("{job} didn't start: {e}") })
  }
}

fn after_restart() {
  with Census = Ledger.restore(io.read_text(file), name: "census") {
    // Cancel a job instead only if you know that it published nothing.
    for job in Census.parked() { finish(job) }
  }
}

fn main() {
  with Storing = semaphore.Semaphore.new(1) {
    if io.exists(file) { after_restart() } else { first_run(["jan", "feb"]) }
  }
}

fn steps_run_by(_job: Str) -> Int { 300 }  // Your job's log goes here.

fn finish_partway(job: Str) {
  match Census.commit_steps(Census.resume(job), steps_run_by(job)) {
    :committed => store()
    :refused(reservation, reason) => {
      Census.park(take reservation)  // Without this line, the program doesn't compile.
      Log.line("{job} is still pending: {reason}")
    }
  }
}
