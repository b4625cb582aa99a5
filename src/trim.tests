import server/scenarios { CommandResult, run_command }
import ./helpers { hard_link, link, printed, with_tree }

fn trimmed(starts: [Str], path: Str) -> Text {
  Trim.new(starts.map(start => copy start.bytes)).apply(path).utf8_lossy()
}

test "a path is trimmed to the last name of its start" {
  expect trimmed(["snap/monday/home"], "snap/monday/home") == "home"
  expect trimmed(["snap/monday/home"], "snap/monday/home/home/note") == "home/home/note"
  expect trimmed(["home"], "home/note") == "home/note"
  expect trimmed(["/home"], "/home/note") == "home/note"
  expect trimmed(["../..."], "../.../note") == ".../note"
}

test "the shortest start counts, name for name" {
  expect trimmed(["a/b/c", "a/b"], "a/b/c/d") == "b/c/d"
  expect trimmed(["a/b", "a/b-old/c"], "a/b-old/c/d") == "c/d"
  expect trimmed(["a", "/a/b"], "/a/b/c") == "b/c"
  expect trimmed(["a", "./a/b"], "./a/b/c") == "b/c"
  expect trimmed(["/", "", "a/b"], "a/b/c") == "b/c"
  expect trimmed(["a/b", "a/b/.."], "a/b/../c") == "a/b/../c"
  expect trimmed(["a/b", "a/b/../c", "a/b/../c/d"], "a/b/../c/d") == "c/d"
  expect trimmed(["/", "/../a"], "/../a/..b") == "a/..b"
}

test "nothing is trimmed for the top, or for a start that ends in dots" {
  start = each("/", ".", "..", "a/.", "/a/..")
  below = if start == "/" { "/b" } else { "{start}/b" }
  expect trimmed([start], start) == start
  expect trimmed([start, below], "{below}/c") == "{below}/c"
}

// The tests from here on run the real main on a simulated machine.
fn with_snapshot(scene: fn()) {
  files = [
    "snap/monday/home/note=hello",
    "snap/monday/home/data/photo",
    "snap/monday/home/cache/x=1",
    "zone/etc/hosts=ab",
  ]

  with_tree(files, scene)
}

test "the list is trimmed, and then sorted" with scenarios {
  with_snapshot(() => {
    expect run_command("-t snap/monday/home/ zone//etc") == printed(
      "etc; etc/hosts; home; home/cache; home/cache/x; home/data; home/data/photo; home/note"
    )

    expect run_command("-t -d 1 snap/monday/home/data snap/monday/home")
      == printed("home; home/cache; home/data; home/data/photo; home/note")
    expect run_command("-t zone/etc/. snap/monday/home/note")
      == printed("note; zone/etc/.; zone/etc/./hosts")
  })
}

test "patterns, and the choice of each object's path, go by whole paths" with scenarios {
  with_snapshot(() => {
    expect run_command("-t -0 -s snap/monday/home/cache -s home/data snap/monday/home")
      == CommandResult { stdout: "home\0home/data\0home/data/photo\0home/note\0" }
    expect run_command("-t -m -s cache ./snap/monday/home snap/monday/home/note") == printed(
      "folder home read; folder home/data read; file home/data/photo 0; same home/note note; "
        + "file note 5"
    )

    hard_link("zone/etc/note", "snap/monday/home/note")
    expect run_command("-t snap/monday/home/note zone/etc") == printed("etc; etc/hosts; etc/note")
  })
}

test "the manifest is trimmed, but not the report" with scenarios {
  with_snapshot(() => {
    expect run_command("--trim -m -d 1 snap/monday/home") == printed(
      "folder home read; folder home/cache limit; folder home/data limit; file home/note 5"
    )

    expect run_command("-t -m snap/gone zone/etc") == printed(
      "folder etc read; file etc/hosts 2; unreadable gone -",
      "can't read: snap/gone: no such file or folder\n",
      1,
    )
  })
}

test "a path is quoted as it stands after trimming" with scenarios {
  with_tree(["snap/\"q/a=1", "t\tb/plain/c=22"], () => {
    expect run_command("-t 'snap/\"q' 't\tb/plain'") == printed(`"\"q"; "\"q/a"; plain; plain/c`)
  })
}

test "a same line's detail is trimmed, but never a link's text" with scenarios {
  with_tree(["snap/site/releases/v2/app=1"], () => {
    link("snap/site/current", "releases/v2")
    link("snap/site/bad", "snap/site/gone")
    expect run_command("-t -m snap/site") == printed(
      "folder site read; link site/bad snap/site/gone; link site/current releases/v2; "
        + "folder site/releases read; folder site/releases/v2 read; file site/releases/v2/app 1"
    )

    expect run_command("-t -m -L snap/site") == printed(
      "folder site read; broken site/bad snap/site/gone; folder site/current read; "
        + "file site/current/app 1; folder site/releases read; same site/releases/v2 site/current",
      "broken link: snap/site/bad -> snap/site/gone\n",
    )
  })
}

test "a start doesn't count for a path that has `..` after it" with scenarios {
  with_tree(["snap/home/data/photo=p", "mnt/disk/d=dd", "snap/etc/hosts=h"], () => {
    home = "home; home/data; home/data/photo"
    expect run_command("-t snap/home snap/home/../../mnt/disk") == printed("disk; disk/d; {home}")
    expect run_command("-t snap/home snap/home/../../mnt/disk/.")
      == printed("{home}; snap/home/../../mnt/disk/.; snap/home/../../mnt/disk/./d")
    expect run_command("-t -m snap/home/../etc snap/home") == printed(
      "folder etc read; file etc/hosts 1; folder home read; folder home/data read; "
        + "file home/data/photo 1"
    )
  })
}

test "a file's only line may be below a same line" with scenarios {
  with_tree(["snap/home/data/photo=photo"], () => {
    expect run_command("-t -m -d 1 snap/home ./snap/home/data")
      == printed("same data home/data; file data/photo 5; folder home read; folder home/data read")
  })
}
