// What a finished walk has to print.
import ./clashes
import ./findings { Finding, in_order }
import ./listing { Target }
import ./manifest { Manifest }
import ./route { Route }
import ./sightings { Sightings }
import ./survey { Survey }
import ./trim { Trim }
import ./visited { Doubt, Visited }

// The paths and the findings are sorted by path.
pub type Outcome {
  pub readonly paths: List<List<u8>>,
  pub readonly findings: List<Finding>,
  pub readonly doubts: List<Doubt>,          // for the caller to look at again
  pub readonly manifest: Manifest?,          // if the registry was asked for one
  survey: Survey?,                           // for `plan_trim`
  pub readonly trim: Trim? = none,           // how to print the paths, if not whole
  pub readonly visited: ProofOnly<Visited>,  // as it was at the end
}
  // The list has each object's best path and no others, in order.
  claim every _, route in @visited.best { @paths.has(route.path) }
  claim every path in @paths {
    any _, route in @visited.best { route.path == path }
  }
  claim every i in 1..@paths.size { @paths[i - 1] < @paths[i] }

  // No path is in the list twice.
  claim every i in 0..@paths.size {
    every j in 0..i { @paths[j] != @paths[i] }
  }

  // No path gives way to another without a doubt.
  claim @visited.is_covered_by(@doubts)

  // The manifest's listed paths are those of the list.
  claim if @manifest is some(made) {
    (every path in @paths { made.listed.has(path) })
      and every path, _ in made.listed { @paths.has(path) }
  }

  // Nor is any path in the trimmed list twice.
  claim if @trim is some(planned) { planned.keeps_apart(@paths) }

// Returns true if what a route leads to was considered for the list, or else is in the report.
pub spec fn Outcome.has_noted(self, route: Route, target: Target) -> Bool {
  match target {
    :file(id, _) | :folder(id, _) => @visited.offers.has((id, route))
    :problem(problem) => @findings.has(Finding { path: route.path, problem })
  }
}

// `more_doubts` are any besides those of the visited set.
pub fn Outcome.new(
  visited: Visited,
  findings: [Finding],
  more_doubts: [Doubt],
  sightings: Sightings?,
  take survey: Survey?,
) -> Outcome {
  claim every finding in findings { result.findings.has(finding) }
  claim identical(result.visited, visited)
  claim (result.manifest is none) == (sightings is none) and result.trim is none

  if edit survey is some(noted) { noted.note_listed_paths(visited) }
  Outcome {
    paths: visited.paths(),
    findings: in_order(findings),
    doubts: visited.doubts() + more_doubts,
    manifest: sightings.map(seen => Manifest.new(seen, visited)),
    survey,
    visited: proof_only(visited),
  }
}

fn Outcome.add_findings(edit self, more: [Finding]) {
  claim every finding in old @findings { @findings.has(finding) }
  claim every finding in more { @findings.has(finding) }
  claim every finding in @findings { (old @findings).has(finding) or more.has(finding) }
  claim @paths == old @paths and identical(@visited, old @visited)
  claim identical(@manifest, old @manifest) and identical(@trim, old @trim)
  claim identical(@doubts, old @doubts)

  @findings = in_order(@findings + more)
}

// Corrects the report and the manifest after a second look at the doubts. It also reports what only
// the manifest couldn't read, such as a link's text.
pub fn Outcome.settle(edit self, reported: [Finding], gone: [List<u8>]) {
  claim every finding in reported { @findings.has(finding) }
  claim every finding in old @findings { @findings.has(finding) }
  claim @paths == old @paths and identical(@visited, old @visited)
  claim (@manifest is none) == (old @manifest is none) and identical(@trim, old @trim)
  claim identical(@doubts, old @doubts)
  claim if @manifest is none {
    every finding in @findings { (old @findings).has(finding) or reported.has(finding) }
  }

  // Each `unreadable` line has its reason in the report.
  claim if @manifest is some(settled) {
    every finding in settled.findings() { @findings.has(finding) }
  }

  @add_findings(reported)
  edit made = @manifest else return
  made.settle(reported, gone)
  known = Set.of(@findings)
  more = made.findings().filter(finding => not known.has(finding))
  @add_findings(more)
}

// Decides how the list and the manifest are to be trimmed. Their own paths stay whole.
pub fn Outcome.plan_trim(edit self) {
  @trim = clashes.plan_trim(@survey else panic("a walk that's to be trimmed has a survey"), @paths)
}
