import system { FakeDisk }
import unix { FileControl, FileInfo }

with Fs, Disk, FileInfo, FileControl = FakeDisk.new()

test "two names aren't one object if an inode passes between them while they're judged" {
  for path in ["t/f", "t/.f"] { Fs.files[path] = [] }

  // At the first look, `f` still has the inode that then goes to the next draft.
  FileInfo.stat.answer_next(:ok(file_details.metadata("t/.f", false) else panic("no draft")))
  doubt = Doubt { route: Route.start("t/f"), taken_for: Route.start("t/.f") }
  var look = SecondLook { follows_links: false }
  expect look.judge(doubt) == :problem(:taken_for("t/.f".bytes))
}
