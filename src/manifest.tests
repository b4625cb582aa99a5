// Runs the real main with `-m` on a simulated machine.
import system
import unix { FileInfo }
import server/scenarios { CommandResult, run_command }
import ./helpers {
  edit_tree, hard_link, link, printed, reported_in, results_with_failure, with_program, with_tree,
}
import ./main

fn with_home(scene: fn()) {
  files = [
    "home/note=hello",
    "home/data/photo",
    "home/data/old/scan=é\n",
    "home/data-old=xy",
    "home/docs/cv=c",
  ]

  with_tree(files, scene)
}

test "each folder says whether it was read, and each file its size" with scenarios {
  with_home(() => {
    expect run_command("-m home") == printed(
      "folder home read; folder home/data read; file home/data-old 2; folder home/data/old read; "
        + "file home/data/old/scan 3; file home/data/photo 0; folder home/docs read; "
        + "file home/docs/cv 1; file home/note 5"
    )

    expect run_command("--manifest -d 1 -s '*-old' home/") == printed(
      "folder home read; folder home/data limit; folder home/docs limit; file home/note 5"
    )
  })
}

test "every start has one line, even one that's missing" with scenarios {
  with_home(() => {
    expect run_command("-m -s 'd*' ./home home home// ./home/note")
      == printed("same ./home home; same ./home/note home/note; folder home read; file home/note 5")
    expect run_command("-m home/docs gone/ gone") == printed(
      "unreadable gone -; folder home/docs read; file home/docs/cv 1",
      "can't read: gone: no such file or folder\n",
      1,
    )
  })
}

test "at depth 0 only the starts have lines, with the most readers too" with scenarios {
  with_home(() => {
    expect run_command("-m --max-depth 0 --readers 255 home home/note")
      == printed("folder home limit; file home/note 5")
  })
}

test "under a depth limit, names go by the path that their folder is read by" with scenarios {
  with_home(() => {
    expect run_command("-m -d 1 home ./home/data") == printed(
      "same ./home/data home/data; folder ./home/data/old limit; file ./home/data/photo 0; "
        + "folder home read; folder home/data read; file home/data-old 2; folder home/docs limit; "
        + "file home/note 5"
    )

    expect run_command("-m -d 2 -s docs home ./home/data") == printed(
      "same ./home/data home/data; file ./home/data/old/scan 3; folder home read; "
        + "folder home/data read; file home/data-old 2; folder home/data/old read; "
        + "file home/data/photo 0; file home/note 5"
    )
  })
}

test "a path and a detail are each quoted, unless fields end in NUL" with scenarios {
  with_tree(["\"q/a\tb=1", "\"q/n\nl/x=22"], () => {
    expect run_command(`-m '"q' './"q'`) == printed(
      `folder "\"q" read; file "\"q/a\tb" 1; folder "\"q/n\nl" read; file "\"q/n\nl/x" 2; `
        + `same ./"q "\"q"`
    )

    expect run_command(`-m -0 '"q' './"q'`) == CommandResult {
      stdout: "folder\0\"q\0read\0file\0\"q/a\tb\01\0folder\0\"q/n\nl\0read\0"
        + "file\0\"q/n\nl/x\02\0same\0./\"q\0\"q\0",
    }

    link("\"q/l", "a\tb\n")
    expect run_command(`-m -s 'a*' -s 'n*' '"q'`)
      == printed(`folder "\"q" read; link "\"q/l" "a\tb\n"`)
  })
}

test "hard links, links and pipes each have a line" with scenarios {
  with_tree(["r/a/x=abc"], () => {
    hard_link("r/y", "r/a/x")
    link("r/l", "a")
    link("r/bad", "gone")
    edit_tree(:pipe("r/p"))

    top = "folder r read; folder r/a read"
    expect run_command("-m r")
      == printed("{top}; same r/a/x r/y; link r/bad gone; link r/l a; special r/p -; file r/y 3")

    expect run_command("-m -s y r")
      == printed("{top}; file r/a/x 3; link r/bad gone; link r/l a; special r/p -")
    expect run_command("-m -L r") == printed(
      "{top}; same r/a/x r/y; broken r/bad gone; same r/l r/a; special r/p -; file r/y 3",
      "broken link: r/bad -> gone\n",
    )
  })
}

test "a link that closes a loop is the same as its folder, and a cycle has its text"
    with scenarios {
  with_tree(["site/releases/v2/app=1"], () => {
    link("site/current", "releases/v2")
    link("site/releases/v2/up", "../..")
    link("site/c", "c")

    expect run_command("-m -L site") == printed(
      "folder site read; cycle site/c c; folder site/current read; file site/current/app 1; "
        + "same site/current/up site; folder site/releases read; same site/releases/v2 site/current",
      run_command("-L site").stderr,
    )
  })
}

test "a path that stands for a link and its target has the target's line" with scenarios {
  with_tree(["disk/photo=1"], () => {
    edit_tree(:folder("home"))
    link("home/data", "../disk")
    through = "folder home read; folder home/data read; file home/data/photo 1"
    disk = "folder disk read; file disk/photo 1; folder home read"
    expect run_command("-m home home/data") == printed(through)
    expect run_command("-m home home/data disk") == printed("{disk}; link home/data ../disk")

    // The link's other names can't be restored from that line.
    hard_link("home/x", "home/data")
    hard_link("home/y", "home/data")
    expect run_command("-m home home/data")
      == printed("{through}; link home/x ../disk; link home/y ../disk")

    // Here the start is listed for neither.
    expect run_command("-m home home/y disk")
      == printed("{disk}; link home/data ../disk; same home/x home/data; same home/y home/data")
  })
}

test "a start that's a broken link has the first row that fits" with scenarios {
  with_tree(["r/file"], () => {
    link("r/bad", "gone")
    missing = "can't read: r/bad: no such file or folder\n"
    expect run_command("-m r/bad") == printed("unreadable r/bad -", missing, 1)
    expect run_command("-m r r/bad")
      == printed("folder r read; link r/bad gone; file r/file 0", missing, 1)
    expect run_command("-m -L r r/bad") == printed(
      "folder r read; broken r/bad gone; file r/file 0",
      "{missing}broken link: r/bad -> gone\n",
      1,
    )
  })
}

test "a folder that can't be opened has failed" with scenarios {
  with_tree(["r/shut/file"], () => {
    edit_tree(:close("r/shut"))
    expect run_command("-m r")
      == printed("folder r read; folder r/shut failed", run_command("r").stderr, 1)
  })
}

// The fake disk's failures never hit a link's text. This refuses it for names that have "shut".
data ShutLinks {}

ShutLinks is FileInfo {
  fn read_link_in(self, folder: system.OpenFile, name: [u8]) -> FileInfo.read_link_in {
    if name.contains("shut") { :failed(:denied) } else { FileInfo.read_link_in(folder, name) }
  }

  forward stat, stat_of, id_of, open_parent, read_folder, read_names, disk_space, get_attribute
  forward read_attributes, check_access, has_writer_in, real_path_of, take_cause, forget_causes
  forward are_new_files_private
}

fn main_with_shut_links() -> u8 {
  with FileInfo = ShutLinks {} { main.main() }
}

fn with_shut_links(scene: fn()) { with_program(main_with_shut_links, ["r/lib/file"], scene) }

fn denied(path: Str) -> Text { "can't read: {path}: {system.FsError.denied}\n" }

test "a link whose text can't be read is unreadable, and no name is the same as it" with scenarios {
  with_shut_links(() => {
    link("r/shut", "gone")
    expect run_command("-s lib r") == CommandResult { stdout: "r\nr/shut\n" }
    expect run_command("-m -s lib r")
      == printed("folder r read; unreadable r/shut -", denied("r/shut"), 1)

    hard_link("r/x", "r/shut")
    hard_link("r/y-shut", "r/shut")
    expect run_command("-m -s lib r") == printed(
      "folder r read; unreadable r/shut -; link r/x gone; unreadable r/y-shut -",
      denied("r/shut") + denied("r/y-shut"),
      1,
    )
  })
}

test "such a link keeps its listed path, even if its folder is read by another" with scenarios {
  with_shut_links(() => {
    link("r/lib/shut", "gone")
    link("r/lib-old", "lib")
    expect run_command("-m -d 5 -s file r r/lib-old") == printed(
      "folder r read; folder r/lib read; link r/lib-old lib; unreadable r/lib-old/shut -; "
        + "unreadable r/lib/shut -",
      denied("r/lib-old/shut") + denied("r/lib/shut"),
      1,
    )
  })
}

test "a link's text isn't missed if its path's line is for what it leads to" with scenarios {
  with_shut_links(() => {
    link("r/a-shut", "lib")
    expect run_command("-m r r/a-shut")
      == printed("folder r read; folder r/a-shut read; file r/a-shut/file 0; same r/lib r/a-shut")
  })
}

test "whichever call on the disk fails, the manifest is whole or shows the one gap" with scenarios {
  with_tree(["r/a/file=1", "out/other=22"], () => {
    link("r/out", "../out")
    link("r/bad", "gone")
    arguments = each("-m -j 2 r", "-m -L -j 2 r")
    whole = run_command(arguments)
    results = results_with_failure(arguments)
    expect results[0] != whole and results.last() == whole
    for result in results.filter(result => result != whole) {
      reported = reported_in(result)
      expect result.exit_code == 1 and reported.size == 1
      missed = reported[0]
      lines = result.stdout.lines()
      expect lines.filter(line => not whole.stdout.lines().has(line)) is [gap]
        and (gap == "unreadable\t{missed}\t-" or gap == "folder\t{missed}\tfailed")
      expect whole.stdout.lines().all(line => lines.has(line) or line.contains("\t{missed}"))
    }
  })
}
