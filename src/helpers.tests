// What the tests share: ways to make a tree, to change it and look at it, and to write a result.
import file_details
import io
import system { any_path }
import unix { FileControl, FileInfo }
import server/scenarios { CommandResult, run_command }
import ./main

pub type DiskEdit =
  | link(at: Text, text: Text)
  | hard_link(at: Text, to: Text)
  | folder(at: Text)
  | pipe(at: Text)
  | move(from: Text, to: Text)
  | close(folder: Text)  // takes away all permissions

// Edits the fake disk that the test itself provides.
pub fn apply(change: DiskEdit) {
  match change {
    :link(at, text) => file_details.make_symlink(any_path(text), any_path(at))
    :hard_link(at, to) => file_details.make_hard_link(any_path(to), any_path(at))
    :folder(at) => expect Fs.mkdir(:path(any_path(at)), :default) is :done
    :pipe(at) => file_details.make_pipe(any_path(at), 0o600)
    :move(from, to) => expect Fs.rename(:path(any_path(from)), :path(any_path(to))) is :done
    :close(folder) => file_details.chmod(any_path(folder), 0)
  }
}

// Runs a test's commands on a simulated machine, which the helpers below this one work on. A file
// is given as `PATH=CONTENTS`, or as `PATH` if it's empty, and a link as its path and its text.
pub fn with_tree<R>(files: [Str] = [], links: [(Str, Str)] = [], scene: fn() -> R) -> R {
  with_program(main.main, files, links, scene)
}

// Does the same for a main that's wrapped in providers of the test's own.
pub fn with_program<R>(
  program: concurrent fn() -> u8,
  files: [Str],
  links: [(Str, Str)] = [],
  scene: fn() -> R,
) -> R {
  contents = files.map(file => (file.cut('=').0, (file.cut('=').1 else "").bytes))
  var result: R? = none
  scenarios.run(program, autostart: false, files: contents, () => {
    for (at, text) in links { link(at, text) }
    result = some(scene())
  })

  result else panic("the scene has run")
}

pub fn edit_tree(change: DiskEdit) {
  scenarios.main_host().edit_disk(disk => {
    with Fs, Disk, FileInfo, FileControl = edit disk { apply(change) }
  })
}

pub fn link(at: Str, text: Str) { edit_tree(:link(at, text)) }
pub fn hard_link(at: Str, to: Str) { edit_tree(:hard_link(at, to)) }
pub fn move(from: Str, to: Str) { edit_tree(:move(from, to)) }

pub fn write(path: Str, contents: Str = "new") {
  scenarios.main_host().edit_disk(disk => disk.write_file(path, contents))
}

// Makes one call on the disk fail, after this many more have worked.
pub fn fail_call(after: Int) {
  scenarios.main_host().edit_disk(disk => { disk.failing_calls = [after] })
}

// Returns true once the call that `fail_call` chose has been made.
pub fn has_call_failed() -> Bool {
  scenarios.main_host().edit_disk(disk => disk.failing_calls.is_empty())
}

// Disturbs each of a command's calls on the disk in turn. `run` is told how many calls to let by,
// and returns how the command ended and whether it got any further. So the last run is an
// undisturbed one.
pub fn at_each_call(run: fn(Int) -> (CommandResult, Bool)) -> List<CommandResult> {
  var results = List<CommandResult>()
  loop {
    (result, was_disturbed) = run(results.size)
    results.push(result)
    if not was_disturbed { return results }
  }
}

// Returns how a command ends with each of its calls on the disk failing in turn, and last with
// none.
pub fn results_with_failure(arguments: Text) -> List<CommandResult> {
  at_each_call(calls => {
    fail_call(calls)
    result = run_command(arguments)
    (result, has_call_failed())
  })
}

// Returns none if the path leads to nothing, or into a cycle of links.
pub fn inode(path: Str, follow: Bool) -> Int? {
  scenarios.main_host().edit_disk(disk => {
    with Fs, Disk, FileInfo = edit disk {
      file_details.metadata(any_path(path), follow)?.inode catch io.Error { reason: :invalid, .. } {
        none
      }
    }
  })
}

// A space stands for the tab, and a semicolon for the line's end.
pub fn printed(lines: Str, stderr: Str = "", exit_code: u8 = 0) -> CommandResult {
  CommandResult { exit_code, stdout: lines.replace("; ", "\n").replace(" ", "\t") + "\n", stderr }
}

// Returns the paths that have a `can't read`.
pub fn reported_in(result: CommandResult) -> List<Str> {
  result.stderr.lines().filter_map(line => (try line.strip_prefix("can't read: ")).cut(':').0)
}
