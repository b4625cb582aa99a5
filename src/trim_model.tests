// Compares `-t` with trimming the output of a run without it, on generated tangles.
import server/scenarios { CommandResult, run_command }
import ./helpers { inode }
import ./model { End, Run }

table Spelling | before: Str | after: Str {
  plain        | ""          | ""
  from_here    | "./"        | ""
  absolute     | "/here/"    | ""
  dot          | ""          | "/."
  dots         | ""          | "/.."
}

// The starts with where each leads, and what's printed for them without `-t`.
data Whole { starts: List<(Text, End)>, list: CommandResult, manifest: CommandResult }

fn Whole.shortest_start(self, path: Str) -> (Text, End) {
  @starts
      .filter(
        start => "{path}/".strip_prefix("{start.0}/") is some(rest)
          and not rest.split('/').has("..")
      )
      .min_by(start => start.0.size)
    else panic("a path has no start")
}

fn Whole.trimmed(self, path: Str, kept_whole: [Text]) -> Text {
  start = @shortest_start(path).0
  names = start.split('/').list()
  if kept_whole.has(start) or names.last() == "." or names.last() == ".." { return path }
  path.split('/').list()[names.size - 1..].join("/")
}

fn place(path: Str) -> List<Text> {
  var names = List<Text>()
  for name in path.split('/') {
    if name == ".." { _ = names.pop() } else if name != "." { names.push(name) }
  }

  names
}

// What a restore puts somewhere: a line, a start, or a folder that a start's path passes through.
data Thing {
  whole: Text,
  printed: Text,
  inode: Int?,
  is_way: Bool = false,
  is_folder: Bool = false,
}

fn Whole.things(self, kept_whole: [Text]) -> List<Thing> {
  rows = Map.of(
    @manifest.stdout.lines().map(line => line.split('\t').list()),
    row => (Text(row[1]), row),
  )
  var things = List<Thing>()
  for whole, row in rows {
    if row[0] == "unreadable" { continue }
    listed = if row[0] == "same" { rows[row[2]] } else { row }
    printed = @trimmed(whole, kept_whole)
    things.push(Thing {
      whole,
      printed,
      inode: inode(whole, follow: listed[0] is "folder" | "file"),
      is_folder: listed[0] == "folder" and place(@trimmed(listed[1], kept_whole)) == place(printed),
    })
  }

  for (start, _) in @starts {
    printed = @trimmed(start, kept_whole)
    object = inode(start, follow: true) else continue
    is_folder = things.any(thing => thing.whole == start and thing.is_folder)
    things.push(Thing { whole: start, printed, inode: object, is_folder })
    for at, byte in printed.bytes {
      if byte != '/' or at == 0 { continue }
      (whole, rest) = (start[..start.size - printed.size + at], printed[at..])
      reached = if rest.split('/').has("..") { none } else { inode(whole, follow: true) }
      things.push(Thing { whole, printed: printed[..at], inode: reached, is_way: true })
    }
  }

  things
}

// Returns true if trimming would bring two objects to one place.
fn Whole.has_clash(self, kept_whole: [Text]) -> Bool {
  things = @things(kept_whole)
  things.any(one => things.any(other => {
    place(one.printed) == place(other.printed)
      and place(one.whole) != place(other.whole)
      and one.inode != other.inode
      and not (one.is_way and (other.is_way or other.is_folder))
      and not (other.is_way and one.is_folder)
  }))
}

// Returns the list and the manifest, or none if lines about different things would share a path.
fn Whole.expected(self, kept_whole: [Text]) -> (CommandResult, CommandResult)? {
  list = @list.stdout.lines()
  paths = list.map(path => @trimmed(path, kept_whole))
  if Set.of(paths).size < list.size or @has_clash(kept_whole) { return none }

  // Where spellings of one start share a path, the first row that fits it counts.
  kinds: List<Text> = ["folder", "file", "special", "link", "same", "broken", "cycle", "unreadable"]
  rows = @manifest.stdout.lines()
    .map(line => line.split('\t').list())
    .sorted_by(
      row => (
        not list.has(row[1]),
        kinds.find(row[0]) else panic("no such kind"),
        @starts.any(start => start.0 == row[1]),
      )
    )

  var lines = Map<Text, (End, Text)>()
  for row in rows {
    path = @trimmed(row[1], kept_whole)
    detail: Text = if row[0] == "same" { @trimmed(row[2], kept_whole) } else { row[2] }
    end = @shortest_start(row[1]).1
    if lines.get(path) is some((other, _)) and (other != end or end is not :object(_)) {
      return none
    }

    _ = lines.get_or_insert(path, (end, "{row[0]}\t{path}\t{detail}\n"))
  }

  (
    CommandResult { ..@list, stdout: paths.sorted().map(path => "{path}\n").join("") },
    CommandResult {
      ..@manifest,
      stdout: lines.keys().sorted().map(path => lines[path].1).join(""),
    },
  )
}

// Returns every set of the starts whose last name is also in another's path.
fn Whole.sets_that_may_clash(self) -> List<List<Text>> {
  var sets: List<List<Text>> = [[]]
  paths = @starts.map(start => start.0)
  for path in paths {
    name = path.split('/').last() else ""
    if paths.any(other => other != path and other.split('/').has(name)) {
      sets.append(sets.map(set => set + [path]))
    }
  }

  sets
}

test "all is trimmed unless that would clash, and then some starts stay whole" (
  run: Run,
  spellings: [Spelling; 3],
) with scenarios {
  var starts = List<(Text, End)>()
  for at, (path, end) in run.starts() {
    starts.push(("{spellings[at].before}{path}{spellings[at].after}", end))
  }

  arguments = "{starts.map(start => start.0).join(" ")} {run.options()}"
  run.with_tangle(() => {
    whole = Whole { starts, list: run_command(arguments), manifest: run_command("-m {arguments}") }
    printed = (run_command("-t {arguments}"), run_command("-t -m {arguments}"))
    if whole.expected([]) is some(expected) {
      expect printed == expected
    } else {
      expect whole.sets_that_may_clash().any(kept_whole => whole.expected(kept_whole) == printed)
    }
  })
}
