// Runs the whole program while another one changes the tree, before each call on the disk in turn.
import sim
import system
import server/scenarios { CommandResult, run_command }
import ./main

// Does what two saves in a row do on a real disk. The first file is replaced by a new one, and the
// inode that this frees goes to the file that replaces the second. The fake never reuses an inode.
fn pass_inode(from: Str, to: Str) {
  scenarios.main_host().edit_disk(disk => {
    with Fs = edit disk {
      expect Fs.rename(:path(system.any_path(from)), :path(system.any_path(to))) is :done
    }

    disk.write_file(from, "new")
  })
}

test "a file that gets another's inode during the walk is listed or reported" with scenarios {
  files = ["r/a/first", "r/b/second"].map(path => (path, "".bytes))
  scenarios.run(main.main, autostart: false, files: files, () => {
    operation = each(1..=30)
    (result, change) = sim.pause_at_file_operation(
      operation,
      1m,
      () => run_command("-j 1 r"),
      _ => pass_inode("r/b/second", "r/a/first"),
    )

    if operation == 30 { expect change is none }  // So every call has had its turn.
    if result.exit_code == 0 {
      expect result == CommandResult { stdout: "r\nr/a\nr/a/first\nr/b\nr/b/second\n" }
      return
    }

    expect result == CommandResult {
      exit_code: 1,
      stdout: "r\nr/a\nr/a/first\nr/b\n",
      stderr: "can't read: r/b/second: it was taken for r/a/first, and one of them has changed\n",
    }
  })
}
