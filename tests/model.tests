// Runs generated calls on a ledger and on two plain lists, and compares them after each one.

import renyi { BadCount, Ledger, ListReservation, Name, OverBudget, Release, Reservation }
import ./helpers { Ending, commit_counted, delta, finish, finish_all, refuse_count, valid }

// With so few kinds, equal releases are often pending at once.
table Kind       | rate: F64 | noise: F64 | steps: Int {
  training       | 0.01      | 4.0        | 2000
  short_training | 0.01      | 4.0        | 300
  census         | 1.0       | 8.0        | 1
  sparse         | 1e-9      | 1.5        | 1
  reckless       | 0.5       | 0.5        | 1
}

fn Kind.release(self) -> Release { valid(@rate, @noise, @steps) }

// A number picks one of the open reservations.
type Call = reserve(Kind) | commit(u8) | cancel(u8)
type Calls = List<Call> where it.size <= 24

const budget = 1.0

fn pick(edit open: List<Reservation>, number: u8) -> Reservation? {
  if open.is_empty() { none } else { open.remove(Int(number) % open.size) }
}

test "the ledger agrees with plain lists" (calls: Calls) {
  var ledger = Ledger(budget, delta), open = List<Reservation>(), committed = List<Release>()
  for call in calls {
    spent_before = ledger.spent
    match call {
      :reserve(kind) => {
        release = kind.release()
        needed = renyi.epsilon(committed + ledger.pending + [release], delta)
        expect ledger.needed_for(release) == max(needed, ledger.spent)
        fits =
          renyi.epsilon(committed + open.map(each => each.release) + [release], delta) <= budget
        count = open.size
        open.push(ledger.reserve(release)) catch _ {}
        expect open.size == if fits { count + 1 } else { count }
      }
      :commit(number) => if pick(edit open, number) is some(reservation) {
        committed.push(reservation.release)
        ledger.commit(take reservation)
      }
      :cancel(number) => if pick(edit open, number) is some(reservation) {
        ledger.cancel(take reservation)
      }
    }

    expect ledger.entries == committed and ledger.pending == open.map(each => each.release)
    expect ledger.steps == committed.sum(release => release.steps)
    expect spent_before <= ledger.spent <= min(budget, ledger.plain_sum)
    expect ledger.spent.is_near(renyi.epsilon(committed, delta), 1e-14)
    expect ledger.plain_sum == renyi.plain_sum(committed, delta)
  }

  for reservation in take open { ledger.cancel(take reservation) }
  expect ledger.pending.is_empty()
}

// With so few names, they often clash.
table Label | name: Str? {
  unnamed   | none
  empty     | ""
  jan       | "jan"
  feb       | "feb"
  mar       | "mar"
}

// A job's count is its planned steps times `factor`, plus `extra`.
table Run    | factor: Int | extra: Int {
  nothing    | 0           | 0
  one_step   | 0           | 1
  nearly_all | 1           | -1
  as_planned | 1           | 0
  one_more   | 1           | 1
  triple     | 3           | 0
  far_over   | 100         | 0
}

type Kinds = List<Kind> where it.size <= 3

type Step =
  | reserve(Label, Kind)
  | finish(u8, Ending)
  | count(u8, Run)
  | resume(Label)
  | reserve_all(Kinds)
  | finish_all(u8, Bool)
  | restart

type Steps = List<Step> where it.size <= 24

data Job { name: Name?, release: Release, is_parked: Bool = false, list: Int? = none }

// Each list is known by the number of the step that reserved it. `lists` has the unfinished ones.
type Model { entries: List<Job> = [], pending: List<Job> = [], lists: List<Int> = [] }

// Returns whether it was granted.
fn Model.reserve(edit self, name: Str?, release: Release) -> Bool {
  jobs = @entries + @pending
  if name == "" or (name is not none and jobs.any(job => job.name == name)) { return false }
  if renyi.epsilon(jobs.map(job => job.release) + [release], delta) > budget { return false }
  @pending.push(Job { name, release })
  true
}

// Returns whether it was granted.
fn Model.reserve_all(edit self, releases: [Release], list: Int) -> Bool {
  held = (@entries + @pending).map(job => job.release)
  if not releases.is_empty() and renyi.epsilon(held + releases, delta) > budget { return false }
  @pending += releases.map(release => Job { name: none, release, list })
  @lists.push(list)
  true
}

fn Model.finish_all(edit self, place: Int, commits: Bool) {
  list = @lists.remove(place)
  if commits { @entries += @pending.filter(job => job.list == list) }
  @pending.retain(job => job.list != list)
}

// Returns the positions of the pending jobs that have their own reservation out.
fn Model.out(self) -> List<Int> {
  List
    .filled_by(@pending.size, at => at)
    .filter(at => not @pending[at].is_parked and @pending[at].list is none)
}

fn Model.finish(edit self, at: Int, ending: Ending) {
  match ending {
    :commit => @entries.push(@pending.remove(at))
    :cut_short => {
      Job { name, release, .. } = @pending.remove(at)
      @entries.push(Job {
        name,
        release: valid(release.rate, release.noise, (release.steps + 9) / 10),
      })
    }
    :cancel => _ = @pending.remove(at)
    :park => @pending[at].is_parked = true
  }
}

// Returns why it was refused, if it was.
fn Model.commit_steps(edit self, at: Int, steps: Int) -> BadCount? {
  if steps < 1 { return BadCount.below_one }
  (name, planned) = (@pending[at].name, @pending[at].release)
  ran = valid(planned.rate, planned.noise, steps)
  var after = copy self
  after.finish(at, :cancel)
  needed = renyi.epsilon((after.entries + after.pending).map(job => job.release) + [ran], delta)
  if needed > budget { return BadCount.over_budget(OverBudget { needed, budget }) }
  after.entries.push(Job { name, release: ran })
  self = after
  none
}

// Returns the job's release, if it was parked.
fn Model.resume(edit self, name: Str) -> Release? {
  edit job = try @pending.first_where(each => each.name == name and each.is_parked)
  job.is_parked = false
  job.release
}

fn Model.restart(edit self) {
  @entries += @pending.filter(job => job.name is none)
  @pending.retain(job => job.name is not none)
  for edit job in @pending { job.is_parked = true }
  @lists.clear()
}

fn Model.expect_to_match(self, ledger: Ledger) {
  committed = @entries.map(job => job.release)
  expect ledger.entries == committed and ledger.entry_names == @entries.map(job => job.name)
  expect ledger.pending == @pending.map(job => job.release)
  expect ledger.pending_names == @pending.map(job => job.name)
  expect ledger.parked() == @pending.filter(job => job.is_parked).filter_map(job => job.name)
  expect ledger.steps == committed.sum(release => release.steps)
  expect ledger.spent.is_near(renyi.epsilon(committed, delta), 1e-14)
  expect ledger.plain_sum == renyi.plain_sum(committed, delta)
}

// `open` is kept in the order reserved, so a reservation's job is known by its place alone.
test "the ledger agrees with plain lists of jobs, across parking and restarts" (steps: Steps) {
  set_time_limit(120s)
  var ledger = Ledger(budget, delta, name: "census"), open = List<Reservation>(), model = Model {}
  var lists = List<ListReservation>()
  for turn, step in steps {
    (spent_before, text_before, count) = (ledger.spent, ledger.save(), open.size)
    match step {
      :reserve(label, kind) => {
        release = kind.release()
        open.push(
          if label.name is some(name) {
            ledger.reserve_as(name, release)
          } else {
            ledger.reserve(release)
          }
        ) catch _ {
          expect ledger.save() == text_before
        }

        expect (open.size > count) == model.reserve(label.name, release)
      }
      :finish(number, chosen) => if pick(edit open, number) is some(reservation) {
        ending = if reservation.name is none and chosen == :park { Ending.commit } else { chosen }
        model.finish(model.out()[Int(number) % count], ending)
        finish(edit ledger, take reservation, ending)
      }
      :count(number, run) => if pick(edit open, number) is some(reservation) {
        ran = reservation.release.steps * run.factor + run.extra
        if model.commit_steps(model.out()[Int(number) % count], ran) is some(expected) {
          (job, reason) = refuse_count(edit ledger, take reservation, ran)
          open.insert(Int(number) % count, job)
          expect reason == expected
        } else {
          commit_counted(edit ledger, take reservation, ran)
        }
      }
      :resume(label) => {
        name = label.name else "unknown"
        release = model.resume(name)
        place = model.out().find_where(at => model.pending[at].name == name) else 0
        open.insert(place, ledger.resume(name)) catch _ {}
        expect release == if open.size > count { some(open[place].release) } else { none }
        expect ledger.save() == text_before
      }
      :reserve_all(kinds) => {
        releases = kinds.map(kind => kind.release())
        lists.push(ledger.reserve_all(releases)) catch _ { expect ledger.save() == text_before }
        expect (lists.size > model.lists.size) == model.reserve_all(releases, list: turn)
      }
      :finish_all(number, commits) => if not lists.is_empty() {
        place = Int(number) % lists.size
        model.finish_all(place, commits)
        finish_all(edit ledger, lists.remove(place), commits)
      }
      :restart => {
        // The reservations die with the program, after it has saved.
        while open.pop() is some(reservation) { ledger.cancel(take reservation) }
        while lists.pop() is some(list) { ledger.cancel_all(take list) }
        ledger = Ledger.restore(text_before, "census") catch _ { panic("it was refused") }
        model.restart()
      }
    }

    model.expect_to_match(ledger)
    expect spent_before <= ledger.spent <= min(budget, ledger.plain_sum)
    names_in_use = open.filter_map(each => each.name)
      + ledger.parked()
      + ledger.entry_names.filter_map(name => name)
    expect Set.of(names_in_use).size == names_in_use.size
  }

  for reservation in take open { ledger.cancel(take reservation) }
  for list in take lists { ledger.cancel_all(take list) }
}
