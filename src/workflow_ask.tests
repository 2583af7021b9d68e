// Tries whole runs with --ask.
import io
import system
import tasks
import ./locks { FolderInUse }
import ./workflow {
  Job, Move, expect_refusal, job_with_backup, most_disk_calls, real_runs, run_script, sample_job,
  verdict,
}

with workflow

fn job_that_asks(input: Str) -> Job {
  Stdin.input = input.bytes
  Job { ..job_with_backup(), ask: true }
}

fn questions() -> Int { Stdout.out.utf8_lossy().count("Go ahead") }

test "without --ask, nothing is asked or read" {
  expect run_script(Job { ..job_that_asks("no\n"), ask: false }, [], []) is :matched
  expect questions() == 0 and Stdin.read never called
}

test "after a yes, the real run follows, with its backup" {
  expect run_script(job_that_asks("yes\n"), [:remove("a")], [:remove("a")]) is :matched
  expect Stdout.out.utf8() == """
    == Rehearsal
    The rehearsal made 0 additions, 0 edits, 0 renames, 1 deletion:
      a: deleted file
    Go ahead with the real run? Type yes or no.
    == Real run, if nothing has changed meanwhile

    """
  expect real_runs() == 1 and io.exists("saved/before/a")
}

test "any other answer is a refusal, which leaves no backup" {
  job = job_that_asks(each("no\n", "\n", "", "yes please\nyes\n"))
  expect_refusal(job, [], "! the answer was not yes")
  expect Stdout.out.ends_with("changed nothing.\nGo ahead with the real run? Type yes or no.\n")
  expect questions() == 1 and not io.exists("saved")
}

test "nothing is asked about a rehearsal that's refused" {
  moves: List<Move> = each(
    [:end(:exited(1))],
    [:remove("a"), :remove("b")],
    [:link("out", "../x")],
    [:write_elsewhere("data/a")],
    [:write_elsewhere("tidy.sh")],
  )
  expect run_script(job_that_asks("yes\n"), moves, []) is :refused(_)
  expect questions() == 0 and Stdin.read never called and real_runs() == 0
}

// Returns the job's verdict, if `meanwhile` is called while it waits for its answer.
fn verdict_after_wait<E>(answer: Str, meanwhile: fn() fails E) -> Text {
  job = job_that_asks("")
  Stdin.after(2h, answer)
  (told, _) = tasks.all(
    () => verdict(job, []),
    () => {
      _ = tasks.sleep(1h)
      expect questions() == 1 and not io.exists("saved") and io.list_names("/tmp") == []
      meanwhile()
    },
  )

  told
}

test "a change during the wait is refused and listed, whatever the answer" {
  (answer, first_reason) = each(("yes\n", ""), ("no\n", "! the answer was not yes\n"))
  (path, reason) =
    each(("data/a", "a has changed in the original"), ("tidy.sh", "the script has changed"))
  told = verdict_after_wait(answer, () => io.open_to_write(system.any_path(path)).add("more"))
  expect told
    == "REFUSED. The real run was not started.\n{first_reason}! {reason} since the rehearsal began\n"
  expect real_runs() == 0 and not io.exists("saved")
}

test "a second run is kept out during the wait" {
  other = Job { ..sample_job(), rehearse_only: true }
  told = verdict_after_wait("yes\n", () => { expect verdict(other, []) fails FolderInUse {} })
  expect told.starts_with("OK.") and real_runs() == 1
}

test "an answer that can't be read is a failure, with no real run" {
  Stdin.read.answer_next(each(:failed(:other), :canceled))
  expect run_script(job_that_asks("yes\n"), [], []) fails io.Error { path: "standard input", .. }
  expect real_runs() == 0 and not io.exists("saved")
}

test "whichever disk call fails, no real run follows a no" {
  set_time_limit(120s)
  job = job_that_asks("no\n")
  failing_call = each(0..=most_disk_calls)
  Fs.failing_calls = [failing_call]
  _ = verdict(job, []) catch _ { "" }
  if failing_call == most_disk_calls { expect not Fs.failing_calls.is_empty() }

  Fs.failing_calls = []
  expect real_runs() == 0 and not io.exists("saved")
}
