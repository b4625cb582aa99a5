// treewalk [OPTIONS] FOLDER...
//
// Prints the paths or the manifest on standard output, and the report of what it found wrong on
// standard error.
import cli
import cores
import io
import system
import unix { Stderr }
import server/mailbox
import ./disk/reader { Reader }
import ./disk/second_look { look_again, was_judged }
import ./findings { Finding, leaves_gap }
import ./listing { Job, Listing }
import ./manifest { Line }
import ./outcome { Outcome }
import ./output
import ./path_text { names }
import ./registry { Registry }
import ./route { Route }
import ./skip { Skip }
import ./survey { Survey }
import ./walk { ReaderCount }

// Lists each file and folder once, by its shortest path, and reports loops and broken links.
data Options {
  folders: Folders,       // where to start
  follow: Bool,           // follow symbolic links
  max_depth: Depth?,      // list nothing more than N levels below a starting folder
  skip: List<Text>,       // leave out a name that matches, or a whole path if PATTERN has a slash
  readers: ReaderCount?,  // read N folders at once (default: one for each core)
  null: Bool,             // end each path or field with a NUL byte, and quote none
  manifest: Bool,         // print every name with its kind and a detail, in place of the list
  trim: Bool,             // print each path from the last name of its starting folder on
}

type Folders = List<cli.File> where it.size > 0
type Depth = Size

Options is cli.Cli {
  folders as "FOLDER",
  follow as "-L --follow",
  max_depth as "-d --max-depth N",
  skip as "-s --skip PATTERN",
  readers as "-j --readers N",
  null as "-0 --null",
  manifest as "-m --manifest",
  trim as "-t --trim"
}

// A folder is only read for the job that its reader was last given, and only once for that job.
claim before Reader.read(_, job) inside walk.read_until_done {
  last mailbox.call<Frozen<Listing>?, Job?>(_, _, _) returned reply and identical(reply, some(job))
}

claim before Reader.read(_, _) inside walk.read_until_done {
  Reader.read.calls.size + 1 == mailbox.call.calls.size
}

claim never uses io.Folder.list_names except [Reader.read]

const exit_incomplete: u8 = 1
const exit_output_lost: u8 = 3

fn walk_folders(options: Options, skip: Skip) -> Outcome {
  // Routes begin only at the folders that the user gave.
  claim before Route.start(given) {
    any folder in options.folders { given == system.raw_name_bytes(folder.text()) }
  }

  // None of them is passed over.
  claim if succeeds {
    every folder in options.folders {
      any Registry.start_at(_, route, _) returned _ {
        route.origin == system.raw_name_bytes(folder.text())
      }
    }
  }

  // Nor is one forgotten later: it's considered for this list, or is in this report.
  claim if succeeds {
    every Registry.start_at(_, route, target) returned _ { result.has_noted(route, target) }
  }

  // Every doubt gets a second look, and is reported if that finds a problem.
  claim if succeeds {
    every doubt in result.doubts { was_judged(doubt, result.findings) }
  }

  claim if succeeds { (result.manifest is not none) == options.manifest }
  claim if succeeds { (result.trim is not none) == options.trim }

  // No path has more names after those of its starting folder than the user's limit.
  claim if succeeds and options.max_depth is some(limit) {
    every path in result.paths {
      any _, route in result.visited.best {
        route.path == path and names(path).size <= names(route.origin).size + limit
      }
    }
  }

  starts = options.folders.map(folder => {
    route = Route.start(system.raw_name_bytes(folder.text()))
    found = reader.look_up_start(route.path, options.manifest)
    (route, found)
  })

  prove starts.size == options.folders.size
  prove every at in 0..starts.size {
    starts[at].0.origin == system.raw_name_bytes(options.folders[at].text())
  }

  survey = if options.trim {
    some(Survey.new(starts, path => reader.look_up_start(path).object()))
  } else {
    none
  }

  var registry = Registry.new(options.max_depth, skip, options.manifest, survey)
  for at, (route, found) in starts {
    invariant every folder in options.folders[..at] {
      any Registry.start_at(_, started, _) returned _ {
        started.origin == system.raw_name_bytes(folder.text())
      }
    }

    invariant every Registry.start_at(_, started, target) returned _ {
      registry.has_noted(started, target)
    }

    registry.start_at(route, found)
  }

  disk = Reader { follows_links: options.follow, skip, tells_kinds: options.manifest }
  var outcome = walk.run(
    registry,
    options.readers else min(cores.count(), walk.max_readers),
    job => disk.read(job),
  )

  (reported, gone) = look_again(outcome.doubts, options.follow)
  outcome.settle(reported, gone)
  prove every Registry.start_at(_, route, target) returned _ { outcome.has_noted(route, target) }
  if options.trim { outcome.plan_trim() }
  outcome
}

spec fn list_text(paths: [List<u8>], ends_with_nul: Bool) -> [u8] {
  paths.flat_map(path => if ends_with_nul {
    path + [0]
  } else {
    output.quote_if_needed(path) + ['\n']
  })
}

fn print_paths(paths: [List<u8>], ends_with_nul: Bool) {
  claim if succeeds { io.printed() == list_text(paths, ends_with_nul) }

  io.with_stdout(add => {
    for path in paths {
      add(if ends_with_nul { path } else { output.quote_if_needed(path) })
      add(if ends_with_nul { "\0" } else { "\n" })
    }
  })
}

fn print_manifest(lines: [Line], ends_with_nul: Bool) {
  claim if succeeds {
    io.printed() == lines.flat_map(line => output.manifest_line(line, ends_with_nul))
  }

  io.with_stdout(add => for line in lines { add(output.manifest_line(line, ends_with_nul)) })
}

// Returns false if a line couldn't be written.
fn print_report(findings: [Finding]) -> Bool {
  claim result == not Stderr.write returned :failed(_)
  claim if result { Stderr.write.calls.size == findings.size }
  claim before Stderr.write(line) {
    findings.get(Stderr.write.calls.size) is some(next) and line == output.report_line(next)
  }

  for finding in findings {
    if Stderr.write(output.report_line(finding)) is :failed(_) { return false }
  }

  true
}

spec fn was_output_lost() -> Bool {
  print_paths failed _ or print_manifest failed _ or print_report returned false
}

spec fn has_gap(outcome: Outcome) -> Bool {
  any finding in outcome.findings {
    finding.problem is :unreadable(_) | :replaced | :taken_for(_)
  }
}

fn main() -> u8 {
  // The list or the manifest, and the report, are the walk's, and each is printed once.
  claim before print_paths(paths, _) {
    last walk_folders returned outcome
      and outcome.manifest is none
      and paths
        == if outcome.trim is some(trim) {
          trim.apply_to_list(outcome.paths)
        } else {
          outcome.paths
        }
  }

  claim before print_manifest(lines, _) {
    last walk_folders returned outcome
      and outcome.manifest is some(made)
      and lines
        == if outcome.trim is some(trim) { made.trimmed(trim).lines() } else { made.lines() }
  }

  claim before print_report(findings) {
    last walk_folders returned outcome and findings == outcome.findings
  }

  claim if succeeds and walk_folders returned _ {
    print_paths.calls.size + print_manifest.calls.size == 1
  }

  claim if succeeds and (print_paths returned _ or print_manifest returned _) {
    print_report.calls.size == 1
  }

  // After a walk, 3 means that output was lost, and 1 that something couldn't be read.
  claim every walk_folders(_, _) returned outcome {
    if succeeds {
      result == if was_output_lost() { 3 } else if has_gap(outcome) { 1 } else { 0 }
    }
  }

  options = cli.read<Options>("treewalk") catch e { return cli.report(e) }
  skip = Skip.new(options.skip) catch e {
    return cli.report(cli.invalid("treewalk", "--skip {e.pattern}: {e.cause}"))
  }

  outcome = walk_folders(options, skip)
  {
    match outcome.manifest {
      some(made) if outcome.trim is some(trim) =>
        print_manifest(made.trimmed(trim).lines(), options.null)
      some(made) => print_manifest(made.lines(), options.null)
      none if outcome.trim is some(trim) =>
        print_paths(trim.apply_to_list(outcome.paths), options.null)
      none => print_paths(outcome.paths, options.null)
    }
  } catch e {
    return io.report(exit_output_lost, "treewalk: the list is incomplete: {e}")
  }

  if not print_report(outcome.findings) { return exit_output_lost }

  if outcome.findings.any(finding => leaves_gap(finding.problem)) { exit_incomplete } else { 0 }
}
