// These tests run the real main on a simulated machine.
import system { FakeStdout }
import unix { FakeStderr }
import server/scenarios { CommandResult, run_command, start_command }
import ./helpers { reported_in, results_with_failure, with_program, with_tree }
import ./many_disks { ManyDisks }

test "links are listed themselves, unless they're followed" with scenarios {
  with_tree(["r/a/file", "out/other"], [("r/b", "a/file"), ("r/out", "../out")], () => {
    expect run_command("r") == CommandResult { stdout: "r\nr/a\nr/a/file\nr/b\nr/out\n" }
    expect run_command("--follow r")
      == CommandResult { stdout: "r\nr/a\nr/b\nr/out\nr/out/other\n" }
    expect run_command("-L -d 1 -j 7 r/") == CommandResult { stdout: "r\nr/a\nr/b\nr/out\n" }
  })
}

test "a start may be a link, a file, a repeat or inside another" with scenarios {
  with_tree(["r/a/file"], [("link", "r/a")], () => {
    expect run_command("link") == CommandResult { stdout: "link\nlink/file\n" }
    expect run_command("r/a/file") == CommandResult { stdout: "r/a/file\n" }
    expect run_command("r/a r r") == CommandResult { stdout: "r\nr/a\nr/a/file\n" }
  })
}

// Runs a test's commands where `home` holds a link to a folder, and `work` a link to a file.
fn with_home(scene: fn()) {
  links = [("home/data", "../disk"), ("work/pic", "../disk/photo")]
  with_tree(["home/note", "disk/photo", "work/todo"], links, scene)
}

test "a link that's both a start and a name in another start is printed once" with scenarios {
  with_home(() => {
    whole = "home\nhome/data\nhome/data/photo\nhome/note\n"
    for arguments in ["home home/data", "home/data home", "-d 1 home home/data"] {
      expect run_command(arguments) == CommandResult { stdout: whole }
    }

    expect run_command("-0 home home/data") == CommandResult { stdout: whole.replace("\n", "\0") }
    expect run_command("work work/pic") == CommandResult { stdout: "work\nwork/pic\nwork/todo\n" }
  })
}

test "a link and what it leads to are both printed if their paths differ" with scenarios {
  with_home(() => {
    expect run_command("home home/data disk")
      == CommandResult { stdout: "disk\ndisk/photo\nhome\nhome/data\nhome/note\n" }
    expect run_command("home ./home/data")
      == CommandResult { stdout: "./home/data\n./home/data/photo\nhome\nhome/data\nhome/note\n" }
  })
}

test "a start inside another is printed once, however it's spelled" with scenarios {
  with_tree(["home/note", "home/data/photo"], () => {
    whole = "home\nhome/data\nhome/data/photo\nhome/note\n"
    for arguments in ["home home/data", "home/note home home/note", "./home/data home"] {
      expect run_command(arguments) == CommandResult { stdout: whole }
    }

    expect run_command("-0 home/data/ home home//data")
      == CommandResult { stdout: whole.replace("\n", "\0") }
  })
}

test "a start inside another is walked past the other's depth limit and patterns" with scenarios {
  with_tree(["home/note", "home/data/photo", "home/data/old/scan", "home/docs/cv"], () => {
    expect run_command("-d 1 home home/data") == CommandResult {
      stdout: "home\nhome/data\nhome/data/old\nhome/data/photo\nhome/docs\nhome/note\n",
    }

    expect run_command("-s 'd*' home home/data") == CommandResult {
      stdout: "home\nhome/data\nhome/data/old\nhome/data/old/scan\nhome/data/photo\nhome/note\n",
    }
  })
}

test "links that lead nowhere are reported, and the run succeeds" with scenarios {
  with_tree(["r/file"], [("r/a", "b"), ("r/b", "a"), ("r/c", "gone")], () => {
    expect run_command("-L r") == CommandResult {
      stdout: "r\nr/file\n",
      stderr: "link cycle: r/a -> b\nlink cycle: r/b -> a\nbroken link: r/c -> gone\n",
    }
  })
}

test "a loop is reported, and the run succeeds" with scenarios {
  with_tree(["r/a/file"], [("r/a/up", "..")], () => {
    expect run_command("-L r")
      == CommandResult { stdout: "r\nr/a\nr/a/file\n", stderr: "loop: r/a/up -> r\n" }
  })
}

fn main_on_many_disks() -> u8 {
  with Fs, Disk, FileInfo = ManyDisks {} { main() }
}

test "the same inode on another disk is another object, and no loop" with scenarios {
  files = ["r/a/file", "r/b/file", "out/deep/file"]
  links = [("r/a/to-b", "../b"), ("r/b/out", "../../out"), ("out/back", "../r/b")]
  with_program(main_on_many_disks, files, links, () => {
    near = "r\nr/a\nr/a/file\nr/b\nr/b/file\nr/b/out\n"
    expect run_command("-L -d 2 r") == CommandResult { stdout: near }
    expect run_command("-L r") == CommandResult {
      stdout: "{near}r/b/out/deep\nr/b/out/deep/file\n",
      stderr: "loop: r/b/out/back -> r/b\n",
    }
  })
}

test "the rest is listed after a missing start, and the run exits with 1" with scenarios {
  with_tree(["r/file"], () => {
    expect run_command("gone r gone") == CommandResult {
      exit_code: 1,
      stdout: "r\nr/file\n",
      stderr: "can't read: gone: no such file or folder\n",
    }
  })
}

test "what's skipped isn't entered or reported, but may be listed by another name" with scenarios {
  with_tree(
    ["r/.git/head", "r/.git/log", "r/a/x.o", "r/a/y", "r/b/y"],
    [("r/head", ".git/head"), ("r/z.o", "gone")],
    () => {
      expect run_command("-L -s .git --skip '*.o' -s r/a/y -s r r")
        == CommandResult { stdout: "r\nr/a\nr/b\nr/b/y\nr/head\n" }
    },
  )
}

test "a pattern for an absolute path doesn't skip a relative one, or the reverse" with scenarios {
  with_tree(["/srv/cache/page", "srv/cache/notes"], () => {
    expect run_command("-s /srv/cache /srv srv")
      == CommandResult { stdout: "/srv\nsrv\nsrv/cache\nsrv/cache/notes\n" }
    expect run_command("-s ./srv/cache /srv ./srv")
      == CommandResult { stdout: "./srv\n/srv\n/srv/cache\n/srv/cache/page\n" }
    expect run_command("-s '**/srv/cache' /srv srv") == CommandResult { stdout: "/srv\nsrv\n" }
  })
}

test "a run of slashes in a pattern counts as one" with scenarios {
  files = ["home/note", "home/cache/big", "home/docs/cv", "home/docs/cache/x"]
  with_tree(files + ["work/cache/big", "work/plan"], () => {
    docs = "home/docs\nhome/docs/cache\nhome/docs/cache/x\nhome/docs/cv\n"
    kept = "home\n{docs}home/note\n"
    expect run_command("-s home//cache home/") == CommandResult { stdout: kept }
    expect run_command("-s .//home///cache ./home/")
      == CommandResult { stdout: kept.replace("home", "./home") }
    expect run_command("-s '**//cache' home")
      == CommandResult { stdout: "home\nhome/docs\nhome/docs/cv\nhome/note\n" }
    expect run_command(`-s '{home/,work}/cache' home work`)
      == CommandResult { stdout: "{kept}work\nwork/plan\n" }
    expect run_command("-s 'home//*' home home//cache/")
      == CommandResult { stdout: "home\nhome/cache\nhome/cache/big\n" }

    // One is still only for the top level, and the other only for absolute paths.
    expect run_command("-s .//cache -s //home/docs home")
      == CommandResult { stdout: "home\nhome/cache\nhome/cache/big\n{docs}home/note\n" }

    refused = run_command("-s home/cache// home")
    expect refused.exit_code == 2 and refused.stdout == "" and refused.stderr.contains("slash")
  })
}

test "an escaped slash acts as a plain one, even if it's the first" with scenarios {
  with_tree(["home/note", "home/cache/big", "home/docs/cache/x", "/srv/cache/page"], () => {
    expect run_command(`-s '.\/home/cache' home`) == CommandResult {
      stdout: "home\nhome/docs\nhome/docs/cache\nhome/docs/cache/x\nhome/note\n",
    }

    expect run_command(`-s '\/home/note' -s '.\/\/home\/docs\/cache' ./home`) == CommandResult {
      stdout: "./home\n./home/cache\n./home/cache/big\n./home/docs\n./home/note\n",
    }

    for pattern in [`\/srv/cache`, `**\/cache`] {
      expect run_command("-s '{pattern}' /srv") == CommandResult { stdout: "/srv\n" }
    }
  })
}

test "a pattern with a slash sees only the paths that are found" with scenarios {
  files = ["site/releases/v2/cache/page", "site/releases/v2/index"]
  with_tree(files, [("site/current", "releases/v2")], () => {
    cache = "site/current/cache\nsite/current/cache/page\n"
    expect run_command("--follow -s site/releases/v2/cache site")
      == CommandResult { stdout: "site\nsite/current\n{cache}site/current/index\nsite/releases\n" }
    expect run_command("--follow -s site/current/cache site")
      == CommandResult { stdout: "site\nsite/current\nsite/current/index\nsite/releases\n" }
  })
}

test "in a folder listed at the depth limit, patterns see the path that reads it" with scenarios {
  with_tree(
    ["r/file", "x/y/a", "x/y/b", "z/z/file"],
    [("r/link", "../x/y"), ("z/z/z", "../../x/y")],
    () => {
      expect run_command("-L -d 1 -s r/link/a r x/y")
        == CommandResult { stdout: "r\nr/file\nr/link\nx/y/a\nx/y/b\n" }
      expect run_command("-L -d 1 -s x/y/a r x/y z/z/z")
        == CommandResult { stdout: "r\nr/file\nr/link\nx/y/b\n" }
    },
  )
}

test "under a depth limit, another start can bring a pattern into play" with scenarios {
  with_tree(
    ["r/file", "x/y/c/d", "z/z/file"],
    [("r/link", "../x/y"), ("z/z/z", "../../x/y")],
    () => {
      near = "r\nr/file\nr/link\nr/link/c\n"
      expect run_command("-L -d 2 -s x/y/c r z/z/z")
        == CommandResult { stdout: "{near}z/z/z/c/d\n" }
      expect run_command("-L -d 2 -s x/y/c r z/z/z x/y") == CommandResult { stdout: near }
    },
  )
}

test "a tie goes to the first of the paths that are found" with scenarios {
  with_tree(["r/lib/x"], [("r/lib-old", "lib")], () => {
    expect run_command("-L r r/lib-old") == CommandResult { stdout: "r\nr/lib\nr/lib/x\n" }

    // Under a limit the second start has more depth to spare, so its paths are found too.
    expect run_command("-L -d 5 r r/lib-old") == CommandResult { stdout: "r\nr/lib\nr/lib-old/x\n" }
  })
}

test "a second route to a folder is skipped by its own path, and repeats no report" with scenarios {
  with_tree(["r/file", "x/y/a/b", "x/y/c/d"], [("r/link", "../x/y"), ("x/y/bad", "gone")], () => {
    expect run_command("-L -d 2 -s x/y/c r x/y") == CommandResult {
      stdout: "r\nr/file\nr/link\nr/link/a\nr/link/c\nx/y/a/b\n",
      stderr: "broken link: r/link/bad -> gone\n",
    }
  })
}

test "a route may pass through more links than the system follows at once" with scenarios {
  files = List.filled_by(51, i => "d{i}/file")
  links = List.filled_by(50, i => ("d{i}/n", "../d{i + 1}"))
  with_tree(files.map(path => path[..]), links.map(link => (link.0[..], link.1[..])), () => {
    expected = List.filled_by(51, i => "d0{"/n".repeat(i)}").map(path => "{path}\n{path}/file\n")
    expect run_command("-L d0") == CommandResult { stdout: expected.join("") }
  })
}

test "a chain of links that's too long to follow isn't called a cycle" with scenarios {
  chain = List.filled_by(39, i => ("out/{i}", "{i + 1}"))
  links = chain.map(link => (link.0[..], link.1[..])) + [("r/x", "../out/0"), ("link", "r")]
  with_tree(["r/file", "out/39/photo"], links, () => {
    expect run_command("-L r") == CommandResult { stdout: "r\nr/file\nr/x\nr/x/photo\n" }

    // The start is the 41st link.
    expect run_command("-L link") == CommandResult {
      exit_code: 1,
      stdout: "link\nlink/file\n",
      stderr: "can't read: link/x: the path or the operation is invalid\n",
    }
  })
}

test "a name with a newline stays one item" with scenarios {
  with_tree(["r/a\nb"], () => {
    expect run_command("r") == CommandResult { stdout: "r\n\"r/a\\nb\"\n" }
    expect run_command("-0 r") == CommandResult { stdout: "r\0r/a\nb\0" }
  })
}

test "a pattern may have ranges and braces, and only a control character is quoted" with scenarios {
  with_tree(
    ["src/a1.o", "src/b2.tmp/x", "src/d1.o", "src/a.o", "src/B\u{1b}\\", `src/z\`, "src/é"],
    () => {
      listed = ["src", `"src/B\033\\"`, "src/a.o", "src/d1.o", `src/z\`, "src/é"]
      expect run_command(`--skip '[a-c]?.{o,tmp}' src`)
        == CommandResult { stdout: listed.join("\n") + "\n" }
    },
  )
}

test "a wrong command line exits with 2" with scenarios {
  with_tree(["r/file"], () => {
    for arguments in ["", "-d -1 r", "-d x r", "-j 0 r", "-j 256 r", "--what r", "-s build/ r"] {
      result = run_command(arguments)
      expect result.exit_code == 2 and result.stdout == ""
    }

    expect run_command("-j 0 r").stderr.contains("255")
  })
}

test "a reader that goes away ends the tool with 141" with scenarios {
  with_tree(["r/file"], () => {
    process = start_command(each("r", "-m r"))
    process.close_output()
    expect process.wait_for_exit(1m) == 141
  })
}

fn main_losing_the_list() -> u8 {
  with Stdout, Console = FakeStdout { lost: true } { main() }
}

fn main_losing_the_report() -> u8 {
  with Stderr = FakeStderr { fails: true } { main() }
}

test "a list that can't be written exits with 3, even if it had a gap" with scenarios {
  with_program(main_losing_the_list, ["r/file"], () => {
    for arguments in ["r", "-0 r", "r gone", "-m r", "-m -0 r", "-m r gone"] {
      result = run_command(arguments)
      expect result.exit_code == 3
      expect result.stderr.starts_with("treewalk: the list is incomplete: ")
    }
  })
}

test "a report that can't be written exits with 3, unless it's empty" with scenarios {
  with_program(main_losing_the_report, ["r/file"], () => {
    expect run_command("r gone") == CommandResult { exit_code: 3, stdout: "r\nr/file\n" }
    expect run_command("r") == CommandResult { stdout: "r\nr/file\n" }
    expect run_command("-m r/file gone")
      == CommandResult { exit_code: 3, stdout: "unreadable\tgone\t-\nfile\tr/file\t0\n" }
  })
}

test "whichever call on the disk fails, the list is whole or the run says what it missed"
    with scenarios {
  with_tree(["r/a/file", "r/b", "out/other"], [("r/out", "../out")], () => {
    whole: List<Text> = ["r", "r/a", "r/a/file", "r/b", "r/out", "r/out/other"]
    results = results_with_failure("-L -j 2 r")
    expect results[0].exit_code == 1 and results.last()?.exit_code == 0
    for result in results {
      if result.exit_code == 0 {
        expect result == CommandResult { stdout: whole.join("\n") + "\n" }
        continue
      }

      expect result.exit_code == 1 and result.stderr.lines().size == 1
      [missed] = reported_in(result) else panic("no complaint")
      listed = result.stdout.lines()
      expect listed.all(path => whole.has(path))
      expect whole.all(path => listed.has(path) or path.starts_with(missed))
    }
  })
}
