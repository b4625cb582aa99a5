import system { FakeDisk }
import unix { FileControl, FileInfo }
import ../helpers { apply }

with Fs, Disk, FileInfo, FileControl = FakeDisk.new()

// One step of a path. Each leads from any folder of the ring to the next, or stays where it is.
table Step    | text: Text      | moves: Bool {
  relative    | "relative"      | true
  absolute    | "absolute"      | true
  through_two | "two"           | true
  long_name   | "x".repeat(200) | true
  stay        | "stay"          | false
}

const ring_size = 3

fn make_ring() {
  for at in 0..ring_size {
    next = (at + 1) % ring_size
    Fs.files["ring/{at}/file"] = []
    for (name, text) in [
      (Step.relative.text, "../{next}"),
      (Step.absolute.text, "/here/ring/./{next}/"),
      (Step.through_two.text, "stay/relative"),
      (Step.long_name.text, "../../../../here/ring/{next}"),
      (Step.stay.text, "."),
      ("link", "file"),
      ("broken", "gone"),
    ] {
      apply(:link("ring/{at}/{name}", text))
    }
  }
}

type Laps = Int where 1 <= it <= 45

test "a path is looked up however long it is, and however many links it passes through" (
  steps: [Step; 3],
  laps: Laps,
  is_absolute: Bool,
) {
  make_ring()
  start = if is_absolute { "/here/ring/0" } else { "ring/0" }
  far = start + steps.map(step => "/{step.text}").list().join("").repeat(laps)
  near = "ring/{steps.count(step => step.moves) * laps % ring_size}"
  var real_paths = RealPaths.new()
  for name in ["file", "link", "broken", "relative", "gone", "gone/file", "file/file"] {
    for follow in [false, true] {
      expect real_paths.look_up("{far}/{name}", follow) == id_at("{near}/{name}", follow)
    }
  }
}

test "a cycle at the end of such a path is a failure" {
  make_ring()
  apply(:link("ring/0/cycle", "cycle"))
  var real_paths = RealPaths.new()
  expect real_paths.look_up("ring/0{"/stay".repeat(50)}/cycle", follow: true) fails io.Error {
    reason: :invalid,
    ..,
  }
}
