// Two names that were seen with one inode may not be one object when the walk ends. A link can be
// repointed, a file can be renamed, and a disk gives a freed inode to the next new file. Change
// times don't show all of those, so only another look at the disk can tell.
import ./findings { Problem }
import ./route { Route }

// A route that was left out of the list, because it seemed to lead to the same object as
// another: the one by which that's listed, or by which what it holds was found.
pub data Doubt { route: Route, taken_for: Route }

// What another look at a doubt's route shows.
pub type Verdict = same_object | gone | problem(Problem)
