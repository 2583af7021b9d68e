// These tests run the real main on a simulated machine. The scripts in test/ use real processes.
import file_details
import sim
import server/scenarios { CommandResult, read_file, run_command, start_command, write_file }

fn with_tool(scene: fn()) {
  scenarios.run(main, autostart: false, files: [("data/a", "a"), ("plain.sh", "")], scene)
}

test "a mistake in the command line exits with 2" with scenarios {
  with_tool(() => {
    for (line, complaint) in [
      ("data", "too few"),
      ("data plain.sh --max-edits -1", "--max-edits"),
      ("data plain.sh --max-edits 1 --max-edits 9", "twice"),
      ("data plain.sh --scope ../x", "relative path"),
      ("data plain.sh --rehearse", "unknown option"),
      ("data plain.sh --undo saved", "no script and no other option"),
      ("data --undo=saved --max-edits 0", "no script and no other option"),
      ("data --undo saved --scope .", "no script and no other option"),
      ("data --undo saved --rehearse-only", "no script and no other option"),
      ("data --undo saved --ask", "no script and no other option"),
      ("data plain.sh --ask --rehearse-only", "--ask can't go with --rehearse-only"),
      ("data --backup other --undo saved", "no script and no other option"),
      ("data --undo saved --undo saved", "twice"),
      ("--undo saved", "too few"),
      ("data --undo data", "isn't a backup. Nothing was undone."),
      ("data plain.sh -- --undo saved", "has to be executable"),
    ] {
      result = run_command(line)
      expect result.exit_code == 2 and result.stderr.contains(complaint)
    }

    expect run_command("--help").stdout.contains("--max-deletions")
    expect run_command("--help").stdout.contains("--ask")
  })
}

test "a folder or a script that can't be used exits with 2" with scenarios {
  with_tool(() => {
    expect run_command("nowhere plain.sh") == CommandResult {
      exit_code: 2,
      stderr: "rehearse: \"nowhere\": no such file or folder. The real run was not started.\n",
    }

    result = run_command("data plain.sh")
    expect result.exit_code == 2 and result.stderr.contains("has to be executable")
  })
}

// Stands in for any script, by printing the file that it was started from.
fn print_own_text(program: Str) -> u8 {
  io.write_stdout(io.read(system.any_path(program))) catch _ { return 1 }
  0
}

test "a script in the folder that gains two dots at any moment isn't rehearsed with them"
    with scenarios {
  files = [("data/job", "#!/bin/sh\n".bytes)]
  scenarios.run(main, autostart: false, files: files, other_programs: print_own_text, () => {
    scenarios.main_host().edit_disk(disk => { disk.fixed_mode = 0o755 })
    operation = each(1..=200)
    (result, edit_made) = sim.pause_at_file_operation(
      operation,
      1m,
      () => run_command("data data/job --rehearse-only"),
      _ => write_file("data/job", "#!/bin/sh\nrm ../x\n"),
    )

    expect not result.stdout.contains("rm ../x")
    if result.exit_code == 1 and not result.stdout.contains("has changed") {
      expect result.stdout.contains("! line 2 of the script has ..")
    }

    if operation == 200 {
      expect edit_made is none and result.exit_code == 0 and result.stdout.contains("#!/bin/sh")
    }
  })
}

test "a script in the folder that gains the folder's path at any moment isn't rehearsed with it"
    with scenarios {
  files = [("data/job", "#!/bin/sh\n".bytes)]
  scenarios.run(main, autostart: false, files: files, other_programs: print_own_text, () => {
    scenarios.main_host().edit_disk(disk => { disk.fixed_mode = 0o755 })
    operation = each(1..=200)
    (result, edit_made) = sim.pause_at_file_operation(
      operation,
      1m,
      () => run_command("data data/job --rehearse-only"),
      _ => write_file("data/job", "#!/bin/sh\nrm /here/data/x\n"),
    )

    expect not result.stdout.contains("rm /here/data/x")
    if operation == 1 {
      expect result.stdout.contains("! the script names /here/data,")
    }

    if operation == 200 { expect edit_made is none and result.exit_code == 0 }
  })
}

// Returns how many of the two runs start the old script, if it's replaced at this file operation.
fn runs_of_old_script(operation: Int) -> Int? {
  write_file("job", "old\n")
  (result, _) = sim.pause_at_file_operation(
    operation,
    1m,
    () => run_command("data job"),
    _ => write_file("job", "new\n"),
  )

  if result.exit_code == 0 { result.stdout.count("old\n") } else { none }
}

// Returns at how many file operations a new script goes unrehearsed into the real run. They come
// after those at which it's refused, and before those at which it's too late to be started.
fn unguarded_moments(file_count: Int) -> Int {
  for number in 0..file_count { write_file("data/{number}", "") }

  operations = List.filled_by(1000, index => index + 1)
  first_unseen = operations.partition_point(at => runs_of_old_script(at) is none | some(0))
  first_too_late = operations.partition_point(at => runs_of_old_script(at) != 2)
  expect first_too_late < operations.size and runs_of_old_script(first_unseen) is none
  first_too_late - first_unseen
}

test "a larger folder gives the script no more time to change unseen" with scenarios {
  scenarios.run(
    main,
    autostart: false,
    files: [("data/0", "")],
    other_programs: print_own_text,
    () => {
      scenarios.main_host().edit_disk(disk => { disk.fixed_mode = 0o755 })
      expect unguarded_moments(1) == unguarded_moments(3)
    },
  )
}

// Stands in for a script that only changes anything in the real run, which takes a second.
fn tidy_for_real(program: Str) -> u8 {
  if program != "/here/job" { return 0 }
  {
    data = io.Folder.open_to_edit("/here/data")
    data.save("edited", "by the script")
    data.make_folders("made")
    data.save("made/added", "by the script")
    data.remove("deleted")
  } catch e {
    return io.report(1, "{e}")
  }

  _ = tasks.sleep(1s)
  0
}

// Ways for another program to put the word "late" in the folder. `path` is where it ends up.
table LateWork   | path: Str {
  to_untouched   | "logs/same"
  to_edited      | "edited"
  to_added       | "made/added"
  to_deleted     | "deleted"
  to_new         | "logs/new"
  to_new_in_made | "made/new"
  with_old_date  | "edited"
  moved_file     | "logs/same"
  moved_folder   | "made/inbox/deep/mail"
  swapped_folder | "logs/same"
}

fn LateWork.carry_out(self) {
  path = system.any_path("data/{@path}")
  match self {
    :with_old_date => {
      was = file_details.metadata(path, follow: false) else panic("the script has edited it")
      io.open_to_write(path).write_at(0, "late")
      file_details.set_times(path, was.modified, was.accessed)
    }
    :moved_file => io.rename("spare/same", path)
    :moved_folder => io.rename("inbox", "data/made/inbox")
    :swapped_folder => {
      io.rename("data/logs", "old logs")
      io.rename("spare", "data/logs")
    }
    else => io.open_to_write(path).write_at(0, "late")
  }
}

const most_operations_after_run = 120

test "whatever is written after the script has ended, and whenever, an undo doesn't lose it"
    with scenarios {
  set_time_limit(240s)
  files = ["job", "data/edited", "data/deleted", "data/logs/same"].map(path => (path, "old".bytes))
    + ["spare/same", "inbox/deep/mail"].map(path => (path, "late".bytes))
  scenarios.run(main, autostart: false, files: files, other_programs: tidy_for_real, () => {
    scenarios.main_host().edit_disk(disk => { disk.fixed_mode = 0o755 })
    running = start_command("data job --backup kept")
    expect scenarios.becomes_true(1s, () => read_file("data/deleted") is none)
    _ = tasks.sleep(500ms)

    (work, operation) = (each(LateWork.all), each(1..=most_operations_after_run))
    (_, done) = sim.pause_at_file_operation(
      operation,
      1m,
      () => running.wait_for_exit(1h),
      _ => {
        _ = tasks.sleep(1s)
        work.carry_out() catch e { panic("{e}") }
      },
    )

    if operation == most_operations_after_run { expect done is none }
    undo = run_command("data --undo kept")
    if done is none {
      expect undo.exit_code == 0 and read_file("data/deleted") == "old"
    } else {
      expect read_file("data/{work.path}") is some(text) and text.starts_with("late")
      expect undo.exit_code == 0 or undo.stdout.contains("! {work.path} has changed")
    }
  })
}
