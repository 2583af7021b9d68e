// Runs the script. The rehearsal and the real run differ only in the two paths.
import exec

// How long the script's background processes may outlast it, as one that's writing its log might.
const leftover_grace = 2s

// How long an interrupted script has to clean up.
const stop_grace = 10s

pub type Ending =
  | succeeded
  | exited(code: Int)
  | killed(signal: Int)
  | left_processes
  | interrupted
  | broke(reason: Text)

pub port Launcher {
  // Returns once the script and every process that it started have ended.
  run(program: Str, arguments: [Text], folder: Path) keeps within forever -> ended(Ending)
}

pub fn run(program: Str, arguments: [Text], folder: Path) -> Ending {
  claim before Launcher.run(started, given, place) {
    started == program and given == arguments and place == folder
  }

  claim Launcher.run.calls.size == 1
  claim (result is :succeeded) == (Launcher.run returned :ended(:succeeded))

  match Launcher.run(program, arguments, folder) {
    :ended(ending) => ending
    :timed_out | :canceled => :interrupted
    :malformed => :broke("its result was lost")
  }
}

pub data Processes {}

pub Processes is Launcher {
  fn run(self, program: Str, arguments: [Text], folder: Path) -> Launcher.run {
    // One process is started, as asked, and only its exit code 0 is a success.
    claim before exec.run(command, options) {
      identical(command, exec.any_program(program, arguments))
        and identical(options.folder, some(folder.any_links()))
    }

    claim exec.run.calls.size == 1
    claim (result is :ended(:succeeded))
      == any exec.run returned finished { finished.status is :exited(0) }

    // The script gets no input, since two runs couldn't both read it.
    options = exec.Start {
      output: :inherit,
      error: :inherit,
      folder: folder.any_links(),
      group: :tree(leftover_grace),
      settings: [exec.unset("OLDPWD")],  // Or `cd -` could lead from the copy to the original.
    }

    stop = exec.StopOptions { grace: stop_grace }
    finished = exec.run(exec.any_program(program, arguments), options, stop: stop) catch e {
      return :ended(match e.reason {
        :canceled => :interrupted
        :output_incomplete => :left_processes
        else => :broke("{e.reason}")
      })
    }

    :ended(match finished.status {
      :exited(0) => :succeeded
      :exited(code) => :exited(code)
      :killed(signal) => :killed(signal)
      else => panic("a run that succeeds has exited or been killed")
    })
  }
}
