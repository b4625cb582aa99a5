// The patterns for paths that the walk leaves alone.
import glob
import system

pub type Skip { patterns: List<glob.Pattern> }

pub data BadPattern { pattern: Text, cause: glob.Error }

pub fn Skip.new_empty() -> Skip { Skip { patterns: [] } }

pub fn Skip.new(patterns: [Text]) -> Skip {
  options = glob.Options { max_pattern_bytes: system.no_limit }
  Skip {
    patterns: patterns.map(pattern => {
      glob.Pattern.read(pattern, options) catch cause { fail BadPattern { pattern, cause } }
    }),
  }
}

// A pattern with no slash is matched against the last name, and any other against the whole path.
pub fn Skip.matches(self, path: [u8]) -> Bool {
  if @patterns.is_empty() { return false }
  text = system.decode_file_name(path)
  @patterns.any(pattern => pattern.matches(text))
}

test "a pattern matches a name anywhere, or with a slash the whole path" {
  skip = Skip.new([`*.{o,tmp}`, "r/a/cache", "**/build/x", "./top"])
  for path in [
    "r/a/b.o", "r/.tmp", "r/a/cache", "./r/a/cache", "/r/b/build/x", "./top", "../r/b.o",
  ] {
    expect skip.matches(path)
  }

  for path in ["r/b.ok", "r/b/cache", "s/r/a/cache", "r/build", "./r/top"] {
    expect not skip.matches(path)
  }
}

expect Skip.new(["*.o"]).matches([0xff, '.', 'o'])
expect Skip.new(["build/"]) fails BadPattern { pattern: "build/", .. }
