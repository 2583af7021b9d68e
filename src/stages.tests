import clock { FakeRandom }
import system { FakeEnv, FakeLog }
import unix { FakeProcess }
import ./samples { disk_with }
import ./scan
import ./scripts

with Fs, Disk, FileInfo, FileControl = disk_with(["data/logs/a", "data/own.sh", "bin/tidy.sh"]),
  Env = FakeEnv { vars: Map(), arguments: [] },
  Process = FakeProcess.new(),
  Random = FakeRandom.new(),
  Log = FakeLog.new()

data Broken {}

fn on_stage<E>(script: Path, work: fn(Stage) fails E | io.Error) {
  file_details.chmod(file_details.resolve_link(script), 0o755)
  with_stage("data", scan.snapshot("data"), scripts.load(script), work)
}

test "the folder and the script keep their places relative to each other" {
  script: Path = each("data/own.sh", "bin/tidy.sh")
  on_stage(script, stage => {
    root = io.real_path(stage.root)
    expect io.real_path(stage.folder) == "{root}/here/data"
    expect stage.program == "{root}/here/{script.display()}"
    expect io.read(system.any_path(stage.program)) == io.read(script)
    expect scan.snapshot(stage.folder).entries == scan.snapshot("data").entries
    expect file_details.metadata(stage.root, follow: false)?.mode == 0o700
  })
}

test "a link to the script keeps its name, and leads to the script's copy" {
  (target, link) =
    (each("here/data/own.sh", "here/bin/tidy.sh", "top.sh"), each("here/list", "list"))
  io.save("/top.sh", "top")
  file_details.make_symlink(system.any_path("/{target}"), system.any_path("/{link}"))
  on_stage(system.any_path("/{link}"), stage => {
    root = io.real_path(stage.root)
    expect stage.program == "{root}/{link}"
    expect io.real_path(system.any_path(stage.program)) == "{root}/{target}"
    expect stage.read_program() == io.read(system.any_path("/{target}"))
    expect stage.stray_changes() == []
  })
}

test "a change beside the copy is a stray, even if it's taken back" {
  on_stage("bin/tidy.sh", stage => {
    io.save("{stage.root}/here/data/new", "")
    expect stage.stray_changes() == []
    io.save("{stage.root}/here/beside", "")
    expect stage.stray_changes() == ["/here", "/here/beside"]
    io.remove("{stage.root}/here/beside")
    expect stage.stray_changes() == ["/here"]
  })
}

type Tweak = mode | user | group | time | attribute | mode_as_it_was

test "any kind of change to anything around the copy is a stray" {
  path = each("here", "here/bin", "here/bin/tidy.sh")
  on_stage("bin/tidy.sh", stage => {
    _ = tasks.sleep(1s)
    top = io.Folder.open_to_edit(stage.root)
    match each(Tweak.all) {
      :mode => file_details.set_metadata(top, path, mode: 0o777)
      :user => file_details.set_metadata(top, path, user: 7)
      :group => file_details.set_metadata(top, path, group: 7)
      :time => file_details.set_metadata(top, path, modified: FileTime.from_seconds(5))
      :attribute => {
        :ok(handle) = Disk.open(top.handle.below(path), :manage, :default) else panic("it's there")
        expect FileControl.set_attribute(handle, "user.note", "x") == :done
      }
      :mode_as_it_was => {
        file_details.set_metadata(top, path, mode: file_details.metadata_in(top, path)?.mode)
      }
    }

    expect stage.stray_changes() == ["/{path}"]
  })
}

test "the stage is removed, even with locked folders or after a failure" {
  does_fail = each(false, true)
  file_details.chmod("data/logs", 0o555)
  on_stage("bin/tidy.sh", stage => {
    file_details.chmod("{stage.root}/here/data", 0)
    if does_fail { fail Broken {} }
  }) catch Broken(_) {}

  expect io.list_names("/tmp") == []
}

test "the stage can't be inside the folder" {
  check_apart_from("data")
  Env.vars["TMPDIR"] = "/here/data/logs"
  expect check_apart_from("data") fails TempFolderInside {}
}
