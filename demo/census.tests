import renyi { OverBudget }
import system { FakeDisk }
import ../tests/helpers { record_as, training }

with Fs, Disk, FileInfo, FileControl = FakeDisk.new()

fn stored() -> Ledger { Ledger.restore(io.read_text(file), name: "census") }

test "two jobs that start at once are both stored, whichever store is the slower" {
  simulate(only: [:slow], () => first_run(["jan", "feb"]))
  expect stored().parked().sorted() == ["feb", "jan"]

  after_restart()
  var ledger = stored()
  expect ledger.spent.to_fixed(6) == "1.963570"
  for job in ["mar", "apr"] { record_as(edit ledger, job, training()) }
  expect record_as(edit ledger, "may", training()) fails OverBudget { needed, .. }
    and needed.to_fixed(6) == "3.210158"
}
