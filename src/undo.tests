// These tests undo a run on a fake disk, which fails, loses power and is shared.
import clock { FakeRandom }
import system { FakeLog, FakeStdout }
import ./locks { FolderInUse }
import ./sample_runs { changes_since, files_before_run, run_with_every_change }
import ./samples { disk_with }
import ./snapshots { Entries }

with Fs, Disk, FileInfo, FileControl = disk_with(files_before_run),
  Random = FakeRandom.new(),
  Log = FakeLog.new(),
  Stdout = FakeStdout {}

// Returns what the folder should hold after an undo, which includes some later work.
fn run_and_work_on() -> Entries {
  var expected = run_with_every_change()
  for path in ["same", "noted/later"] {
    io.Folder.open_to_edit("data").save(path, "later")
    expected[path] = scan.snapshot("data").entries[path]
  }

  expected
}

fn expect_a_second_undo_finishes(expected: Entries) {
  expect run("data", "saved") is :undone(_) and changes_since(expected) == []
}

test "a refusal prints nothing and changes nothing" {
  _ = run_with_every_change()
  io.save("data/moved/later", "")
  before = scan.snapshot("data")
  expect run("data", "saved") is :refused(["moved/later"])
  expect scan.snapshot("data") == before and Stdout.out.is_empty()
}

const most_disk_calls = 1300

test "whichever disk call fails, the verdict is true, and a second undo finishes the job" {
  set_time_limit(240s)
  expected = run_and_work_on()
  before = scan.snapshot("data")
  failing_call = each(0..=most_disk_calls)
  Fs.failing_calls = [failing_call]
  outcome: UndoOutcome? = run("data", "saved") catch _ { none }
  if failing_call == most_disk_calls { expect not Fs.failing_calls.is_empty() }

  Fs.failing_calls = []
  wrong = changes_since(expected).filter(path => not path.contains(".rehearse-"))
  match outcome {
    none => expect scan.snapshot("data") == before
    some(:refused(_)) => expect false
    some(:undone(_)) => expect changes_since(expected) == []
    some(:unfinished(_, not_back, troubles)) => expect not_back == wrong and troubles != []
    some(:unchecked(pending, _)) => expect wrong.all(path => pending.has(path))
  }

  expect_a_second_undo_finishes(expected)
}

const most_changes = 110

test "whenever the power fails, a second undo finishes the job, and an OK lasts" {
  set_time_limit(240s)
  expected = run_and_work_on()
  changes_made = each(0..=most_changes)
  Disk.power_loss_after = changes_made
  outcome: UndoOutcome? = run("data", "saved") catch _ { none }
  if changes_made == most_changes { expect outcome is some(:undone(_)) }

  Disk.restart(each(0..4))
  if outcome is some(:undone(_)) { expect changes_since(expected) == [] }
  expect_a_second_undo_finishes(expected)
}

test "a full disk is reported by the paths that aren't back" {
  expected = run_and_work_on()
  Fs.max_file_size = 3
  expect report.of_undo(run("data", "saved")).ends_with("""
    FAILED. The undo didn't finish. Run it again to finish it.
    ! a isn't back
    ! b isn't back
    ! logs/c isn't back
    ! noted/e isn't back
    ! old/d isn't back
    ! twin isn't back

    """)

  Fs.max_file_size = 1000
  expect_a_second_undo_finishes(expected)
}

test "of several undos at once, each either finishes or finds the folder locked" {
  expected = run_and_work_on()
  verdicts = tasks.map_index(3, _ => {
    report.of_undo(run("data", "saved")) catch FolderInUse(_) { "in use" }
  })

  expect verdicts.count(text => text.starts_with("The undo made")) == 1
  expect verdicts.all(text => text == "in use" or text.ends_with("has been undone.\n"))
  expect changes_since(expected) == []
}
