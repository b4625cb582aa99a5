// Looks again, after the walk, at each name that was taken for another.
//
// Two names that were seen with one inode may not be one object when the walk ends. A link can be
// repointed, a file can be renamed, and a disk gives a freed inode to the next new file. Change
// times don't show all of those, so only another look at the disk can tell.
import file_details
import ../findings { Finding, Problem }
import ../route { Route }
import ../visited { Doubt, ObjectId }
import ./real_paths { RealPaths }

// Returns what's to be reported of the doubts, and the paths of those that are gone.
pub fn look_again(doubts: [Doubt], follows_links: Bool) -> (List<Finding>, List<List<u8>>) {
  claim every doubt in doubts { was_judged(doubt, result.0) }
  claim every path in result.1 { was_found_gone(path) }

  var reported = List<Finding>(), gone = List<List<u8>>(), look = SecondLook { follows_links }
  for doubt in doubts {
    match look.judge(doubt) {
      :same_object => {}
      :gone => gone.push(doubt.route.path)
      :problem(problem) => reported.push(Finding { path: doubt.route.path, problem })
    }
  }

  (reported, gone)
}

pub spec fn was_judged(doubt: Doubt, findings: [Finding]) -> Bool {
  any SecondLook.judge(_, judged) returned verdict {
    identical(judged, doubt)
      and if verdict is :problem(problem) {
        findings.has(Finding { path: doubt.route.path, problem })
      }
  }
}

spec fn was_found_gone(path: [u8]) -> Bool {
  any SecondLook.judge(_, judged) returned :gone { judged.route.path == path }
}

type SecondLook { follows_links: Bool, real_paths: RealPaths = RealPaths.new() }

type Verdict = same_object | gone | problem(Problem)

// Looks at a doubt's two names again. A link is still there when what it led to has gone.
fn SecondLook.judge(edit self, doubt: Doubt) -> Verdict {
  // A failure on the disk is never taken to mean that they're one object, or that the name is gone.
  claim every file_details.metadata(_, _) failed e {
    e.reason is :invalid or result == :problem(:unreadable(e.reason))
  }

  {
    // A file can be saved between two looks, and pass its inode on, so the first look is repeated.
    if @id_now(doubt.route) is some(id)
        and @id_now(doubt.taken_for) == id
        and @id_now(doubt.route) == id {
      return :same_object
    }

    if @real_paths.look_up(doubt.route.path, follow: false) is none { return :gone }
    :problem(:taken_for(doubt.taken_for.path))
  } catch e {
    :problem(:unreadable(e.reason))
  }
}

fn SecondLook.id_now(edit self, route: Route) -> ObjectId? {
  @real_paths.look_up(route.path, follow: @follows_links or route.depth == 0)
}
