import renyi { OverBudget }
import sim
import system { FakeDisk, FakeStdout }
import tasks
import ../tests/helpers { record_as, training }

with Fs, Disk, FileInfo, FileControl = FakeDisk.new(), Console = FakeStdout.new()
with Storing = semaphore.Semaphore.new(1)

fn stored() -> Ledger { Ledger.restore(io.read_text(file), name: "census") }

test "two jobs that start at once are both stored, whichever store is the slower" {
  simulate(only: [:slow], () => first_run(["jan", "feb"]))
  expect stored().parked().sorted() == ["feb", "jan"]

  after_restart()
  var ledger = stored()
  expect ledger.spent.to_fixed(6) == "1.963570"
  for job in ["mar", "apr"] { record_as(edit ledger, job, training()) }
  expect record_as(edit ledger, "may", training()) fails OverBudget { needed, .. }
    and needed.to_fixed(6) == "3.210158"
}

test "a job that died partway is stored with the steps that it ran" {
  first_run(["jan"])
  with Census = stored() { finish_partway("jan") }
  expect stored().spent.to_fixed(2) == "0.79" and stored().entry_names == ["jan"]
}

// One more than the budget has room for.
type Month = jan | feb | mar | apr | may

// What one task does, after a delay of that many milliseconds.
type Errand = start(Month, u8) | start_and_finish(Month, u8)
type Errands = List<Errand> where it.size <= 5

fn run(errand: Errand) {
  (:start(month, delay) | :start_and_finish(month, delay)) = errand
  _ = tasks.sleep(1ms * Int(delay))
  start(month.name)
  if errand is :start_and_finish(_, _) { finish(month.name) }
}

fn has_every_launched_job() -> Bool {
  text = Fs.files.get("census.ledger")?.utf8_lossy() else ""
  Month.all.all(
    month => not Console.out.contains("launching {month.name}")
      or text.contains("name \"{month.name}\"")
  )
}

test "from when a job launches, the stored text has it, whatever else runs or fails" (
  errands: Errands,
) with Census = Ledger(3.0, 1e-5, name: "census") {
  set_time_limit(120s)
  always(has_every_launched_job, () => {
    simulate(() => {
      _ = tasks.map(errands, errand => tasks.isolated(() => run(errand)) catch _ {})
    })

    Disk.restart(Sim.below(9))  // The power fails.
  })
}

const readme: Str = embed "../README.md"
const example: Str = embed "census.stet"

test "README.md shows this example, word for word" {
  for part in example.split_text("\n\n").list()[1..] {
    expect readme.contains(part.replace("import renyi", "import privacy/renyi"))
  }
}
