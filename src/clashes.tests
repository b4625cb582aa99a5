import server/scenarios { run_command }
import ./helpers { hard_link, link, printed, with_tree }
import ./listing { Target }
import ./route { Route }
import ./visited { ObjectId }

expect place_of("./a/b/../c/.") == "a/c".bytes
expect place_of("a/../../../b") == "../../b".bytes
expect place_of("/a/..") == place_of(".")

// Returns how each start is printed. Each is given with its inode, or with 0 if it's missing.
fn printed_starts(starts: [(Str, Int)], list: Str) -> Text {
  found = starts.map(((path, inode)) => {
    target: Target = if inode == 0 {
      :problem(:unreadable(:missing))
    } else {
      :folder(ObjectId { device: 1, inode }, none)
    }

    (Route.start(path), target)
  })

  trim = plan_trim(Survey.new(found, _ => none), list.words().map(path => copy path.bytes))
  starts.map(start => trim.apply(start.0).utf8_lossy()).join(" ")
}

test "two objects with one last name stay whole, and the other starts don't" {
  expect printed_starts([("a/x", 1), ("b/x", 2), ("c/y", 3)], "a/x b/x c/y") == "a/x b/x y"
  expect printed_starts([("a/x", 1), ("x", 2)], "a/x x") == "a/x x"
  expect printed_starts([("a/x", 0), ("b/x", 0)], "") == "a/x b/x"

  // A start below another isn't trimmed to its own name.
  expect printed_starts([("a/x", 1), ("a/x/x", 2)], "a/x a/x/x") == "x x/x"
}

test "a start that's in the list gets the name before one that isn't" {
  expect printed_starts([("a/x", 0), ("b/x", 2)], "b/x") == "a/x x"
  expect printed_starts([("a/x", 1), ("b/x", 2), ("c", 1)], "b/x c") == "a/x x c"

  // A start of one name has no other path to fall back on.
  expect printed_starts([("x", 0), ("b/x", 2)], "b/x") == "x b/x"
}

test "spellings of one object are trimmed to one path, unless the list would lose one" {
  expect printed_starts([("a/x", 0), ("a/x", 0)], "") == "x x"
  starts = [("a/x", 1), ("./a/x", 1), ("./a/x/link", 2)]
  expect printed_starts(starts, "a/x a/x/link") == "x x x/link"
  expect printed_starts(starts, "./a/x/link a/x a/x/link") == "a/x ./a/x ./a/x/link"
}

test "no start is trimmed into one that stays whole" {
  expect printed_starts([("a/x", 1), ("b/x", 2), ("c/a", 3), ("d/c", 4)], "a/x b/x c/a d/c")
    == "a/x b/x c/a d/c"
  expect printed_starts([("o/z", 1), ("z/e/.", 2)], "o/z z/e/.") == "z z/e/."
  expect printed_starts([("o/z", 1), ("z/e/.", 2), ("o/z/e/.", 3)], "o/z o/z/e z/e/.")
    == "o/z z/e/. o/z/e/."
}

// The tests from here on run the real main on a simulated machine.
test "a start stays whole if trimming would put two objects in one place" with scenarios {
  files = ["old/home/note=before", "home/note=mine", "home/sub/s=s"]
  with_tree(files + ["snap/etc/hosts=h"], () => {
    expect run_command("-t -m old/home home/.") == printed(
      "folder home/. read; file home/./note 4; folder home/./sub read; file home/./sub/s 1; "
        + "folder old/home read; file old/home/note 6"
    )

    expect run_command("-t home/sub/.. old/home") == printed(
      "home/sub/..; home/sub/../note; home/sub/../sub; home/sub/../sub/s; old/home; old/home/note"
    )

    expect run_command("-t ./home/. old/home snap/etc") == printed(
      "./home/.; ./home/./note; ./home/./sub; ./home/./sub/s; etc; etc/hosts; old/home; "
        + "old/home/note"
    )
  })
}

// The simulated machine has a folder `data` of its own.
test "it's a clash with `.` only if that has the same name in it" with scenarios {
  with_tree(["/old/home/note=before", "home/note=mine"], () => {
    expect run_command("-t -s data . ../old/home")
      == printed(".; ../old/home; ../old/home/note; ./home; ./home/note")
    expect run_command("-t -s data -s home . ../old/home") == printed(".; home; home/note")
  })
}

test "a start stays whole if it would be in the way of another" with scenarios {
  files = ["home/sub/s", "old/home/note", "file/home", "other/x"]
  with_tree(files, () => {
    rest = "home/sub/.; home/sub/./s"

    // A folder can hold both, but a file or a link can't.
    expect run_command("-t old/home home/sub/.") == printed("home; home/note; {rest}")
    expect run_command("-t file/home home/sub/.") == printed("file/home; {rest}")
    link("other/home", "../old")
    expect run_command("-t -d 0 old other/home home/sub/.") == printed("home/sub/.; old")
    expect run_command("-t -m -d 0 old other/home home/sub/.")
      == printed("folder home/sub/. limit; folder old limit; same other/home old")
  })
}

test "a name that isn't in the list is a clash too, with or without -m" with scenarios {
  with_tree(["/old/home/note", "a"], () => {
    if each(true, false) { hard_link("home", "a") } else { link("home", "gone") }
    expect run_command("-t -L -s data . /old/home").stdout == ".\n./a\n/old/home\n/old/home/note\n"
  })
}

test "an absolute path has its place below the restore's folder" with scenarios {
  with_tree(["/srv/a", "/old/srv/a"], () => {
    expect run_command("-t /srv/. /old/srv") == printed("/old/srv; /old/srv/a; /srv/.; /srv/./a")
  })
}

test "one object may have one place under two paths" with scenarios {
  with_tree(["home/note"], () => {
    expect run_command("-t -m /here/home home/.")
      == printed("folder home read; same home/. home; file home/note 0")
  })
}

test "a folder is in the way if its files are restored through another name" with scenarios {
  with_tree(["old/home/sub/x", "home/sub/x/y"], () => {
    rest = "home/sub/x/.; home/sub/x/./y"
    expect run_command("-t -d 1 old/home home/sub/x/.") == printed("home; home/sub; {rest}")
    expect run_command("-t -d 1 old/home ./old/home/sub home/sub/x/.")
      == printed("{rest}; old/home; old/home/sub; sub/x")
  })
}

test "a start that stays whole can clash in its turn" with scenarios {
  with_tree(["a/x/f", "x/f", "b/a/x/f"], () => {
    expect run_command("-t -d 0 ./a/x b/a x/.") == printed("./a/x; a; x/.")
    expect run_command("-t -d 1 ./a/x b/a x/.") == printed("./a/x; ./a/x/f; b/a; b/a/x; x/.; x/./f")
  })
}

test "folders with one last name are never merged, and spellings of one folder are" with scenarios {
  with_tree(["a/home/x=1", "b/home/x=22", "zone/etc"], () => {
    expect run_command("-t a/home b/home zone/etc")
      == printed("a/home; a/home/x; b/home; b/home/x; etc")
    expect run_command("-t -m a/home b/home") == run_command("-m a/home b/home")
    expect run_command("-t -m gone/home a/home") == printed(
      "unreadable gone/home -; folder home read; file home/x 1",
      "can't read: gone/home: no such file or folder\n",
      1,
    )

    link("latest", "a")
    expect run_command("-t -m latest/home ./a/home a/home latest/home/x")
      == printed("folder home read; file home/x 1")
  })
}

test "a start stays whole if its name is the first of one that stays whole" with scenarios {
  files = ["a/home/x=1", "b/home/x=22", "c/a/y=y", "zone/etc/hosts=h"]
  with_tree(files, () => {
    expect run_command("-t a/home b/home c/a zone/etc")
      == printed("a/home; a/home/x; b/home; b/home/x; c/a; c/a/y; etc; etc/hosts")
  })
}

test "two spellings of one start share its lines" with scenarios {
  with_tree(["snap/home/note=hello", "snap/home/data/photo=p"], () => {
    expect run_command("-t -m ./snap/home snap/home") == printed(
      "folder home read; folder home/data read; file home/data/photo 1; file home/note 5"
    )
  })
}

test "a missing start gives way, even if it's given first" with scenarios {
  with_tree(["snap/home/note=hello"], () => {
    expect run_command("-t -m gone/home snap/home") == printed(
      "unreadable gone/home -; folder home read; file home/note 5",
      "can't read: gone/home: no such file or folder\n",
      1,
    )
  })
}

test "of two starts on the way to others, only the file stays whole" with scenarios {
  files = ["old/home=f", "old/work/plan=p", "home/sub/s=s", "work/sub/t=t"]
  with_tree(files, () => {
    expect run_command("-t old/home old/work home/sub/. work/sub/.")
      == printed("home/sub/.; home/sub/./s; old/home; work; work/plan; work/sub/.; work/sub/./t")
  })
}
