// Runs a walk: one task owns the registry, and readers on threads of their own report to it.
import cores
import tasks
import server/mailbox
import ./listing { Job, Listing }
import ./outcome { Outcome }
import ./registry { Registry }
import ./visited { ObjectId }

// `cores.each` starts at most 256 threads, and the registry has one.
pub const max_readers = 255

pub type ReaderCount = Int where 1 <= it <= max_readers

// A reader hands in its last listing, if it has one. The reply is its next job, or none at the end.
locked port Reports = mailbox.Mailbox<Frozen<Listing>?, Job?>

// Walks on from the registry's starting folders, and calls `read` once for each folder.
pub fn run(
  take registry: Registry,
  readers: ReaderCount,
  read: concurrent fn(Job) -> Listing,
) -> Outcome {
  claim if succeeds { is_outcome_of(result, old registry) }

  with Reports = mailbox.new() {
    // Calls on the disk block a thread, so core 0, where the registry's task runs, has no reader.
    (_, outcome) = tasks.all(
      () => cores.each(readers + 1, core => if core > 0 { read_until_done(read) }),
      () => serve(registry, readers),
    )
    outcome
  }
}

// Returns true if the walk kept the registry's limit, and what it had already found.
spec fn is_outcome_of(outcome: Outcome, registry: Registry) -> Bool {
  outcome.visited.max_depth == registry.visited.max_depth
    and (outcome.manifest is none) == (registry.sightings is none)
    and outcome.trim is none
    and registry.visited.offers.is_prefix_of(outcome.visited.offers)
    and every finding in registry.findings { outcome.findings.has(finding) }
}

fn read_until_done(read: fn(Job) -> Listing) {
  var job = mailbox.call(Reports, none)
  while job is some(next) { job = mailbox.call(Reports, Frozen.of(read(next))) }
}

fn serve(take registry: Registry, readers: ReaderCount) -> Outcome {
  claim if succeeds { is_outcome_of(result, old registry) }

  // Every listing that comes in is recorded.
  claim after mailbox.receive<Frozen<Listing>?, Job?>(_) returned received {
    if received is some((_, some(sent))) {
      any Registry.record(_, listing) returned _ { identical(listing, sent.value) }
    }
  }

  // What was recorded is still there at the end.
  claim if succeeds {
    every Registry.record(_, listing) returned _ {
      (every entry in listing.entries {
        result.has_noted(listing.job.route.child(entry.name), entry.target)
      })
        and if listing.problem is some(problem) {
          result.has_noted(listing.job.route, :problem(problem))
        }
    }
  }

  // A reader is only given a folder that the registry has claimed, and none is given twice.
  claim before Reports.reply(_, reply) {
    if reply is some(job) {
      last Registry.next_job returned some(next) and identical(next, job)
    }
  }

  claim before Reports.reply(_, reply) {
    if reply is some(job) {
      every Reports.reply(_, earlier) returned _ { earlier?.id != job.id }
    }
  }

  var idle = List<mailbox.Ticket>()
  while idle.size < readers {
    invariant replies_are_among(registry.given)
    invariant holds_all_recorded(registry)
    invariant (old registry).visited.offers.is_prefix_of(registry.visited.offers)
    invariant (old registry).findings.is_prefix_of(registry.findings)
    invariant (registry.sightings is none) == ((old registry).sightings is none)

    (ticket, report) = mailbox.receive(Reports) else fail NoAnswer {}
    idle.push(ticket)
    if report is some(listing) { registry.record(listing.value) }
    while not idle.is_empty() and registry.next_job() is some(job) {
      Reports.reply(idle.remove(idle.size - 1), job)
    }
  }

  // Every reader is idle and none could be given a job, so there's nothing left to read.
  for ticket in idle { Reports.reply(ticket, none) }
  registry.outcome()
}

spec fn holds_all_recorded(registry: Registry) -> Bool {
  every Registry.record(_, listing) returned _ {
    (every entry in listing.entries {
      registry.has_noted(listing.job.route.child(entry.name), entry.target)
    })
      and if listing.problem is some(problem) {
        registry.has_noted(listing.job.route, :problem(problem))
      }
  }
}

spec fn replies_are_among(folders: [ObjectId]) -> Bool {
  every Reports.reply(_, reply) returned _ {
    if reply is some(job) { folders.has(job.id) }
  }
}
