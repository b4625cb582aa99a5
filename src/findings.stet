// What the report can say of a path.
import system { FsError }

pub type Problem =
  | folder_loop(listed_as: List<u8>)  // leads to a listed folder, and from there back to itself
  | broken_link(target: List<u8>)
  | link_cycle(target: List<u8>)  // links that only lead to each other
  | unreadable(FsError)
  | replaced                         // another object took a folder's place before it was read
  | taken_for(other_path: List<u8>)  // had the inode of that path, which needn't be a listed one

pub data Finding { path: List<u8>, problem: Problem }

// Returns true if something may be missing from the list because of this problem.
pub table leaves_gap(problem: Problem) -> Bool {
  :folder_loop(_) or :broken_link(_) or :link_cycle(_) => false
  :unreadable(_) or :replaced or :taken_for(_)         => true
}

// Sorts by path.
pub fn in_order(findings: [Finding]) -> List<Finding> {
  claim every finding in findings { result.has(finding) }
  claim every finding in result { findings.has(finding) }

  var sorted = findings.sorted_by(finding => finding.path[..])
  sorted.dedup()  // A starting folder may have been given twice.
  sorted
}
