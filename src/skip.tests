test "a pattern matches a name anywhere, or with a slash the whole path" {
  skip = Skip.new([`*.{o,tmp}`, "r/a/cache", "**/build/x", "./top"])
  for path in [
    "r/a/b.o", "r/.tmp", "r/a/cache", "./r/a/cache", "/r/b/build/x", "./top", "../r/b.o",
  ] {
    expect skip.matches(path)
  }

  for path in ["r/b.ok", "r/b/cache", "s/r/a/cache", "r/build", "./r/top"] {
    expect not skip.matches(path)
  }
}

expect Skip.new(["*.o"]).matches([0xff, '.', 'o'])
expect Skip.new([`a\\/b`]).matches(`a\/b`)  // Here it's the backslash that's escaped.
expect Skip.new([`a\\\/b`]).matches(`a\/b`)
expect Skip.new(["build/"]) fails BadPattern { pattern: "build/", .. }
expect Skip.new([`{!*,#*}`]).matches("r/!old")
expect Skip.new([`{a/b,build/}`]) fails BadPattern { pattern: `{a/b,build/}`, .. }

test "spare slashes don't take a pattern past the limit on expanding its braces" {
  expect Skip.new(["r{"/".repeat(2000)}{`{a,b}`.repeat(10)}"]).matches("r/{"a".repeat(10)}")
}

// The rest compares patterns with a plain matcher, which goes through a path a name at a time.

table Root   | text: Str {
  none_given | ""
  here       | "./"
  top        | "/"
}

table Word | text: Str {
  a        | "a"
  b        | "b"
  above    | ".."
}

// The ways to write one of a pattern's slashes.
table Slash     | text: Str {
  single        | "/"
  doubled       | "//"
  tripled       | "///"
  escaped       | `\/`
  one_escaped   | `/\/`
  first_escaped | `\//`
  both_escaped  | `\/\/`
  one_in_braces | `{/,}/`
  from_braces   | `{\/,\//}`
  around_braces | `/{,}/`
}

type Part = word(Word) | one_name | any_names

// One to three items after a root.
data Spelling<T: Copy> { root: Root, before: (T?, T?), last: T }

fn Spelling.items(self) -> List<T> { [@before.0, @before.1, some(@last)].filter_map(item => item) }

fn path_text(path: Spelling<Word>) -> Text {
  path.root.text + path.items().map(word => word.text).join("/")
}

fn pattern_text(pattern: Spelling<Part>, slashes: [Slash; 3]) -> Text {
  var text = pattern.root.text.replace("/", slashes[0].text)
  for at, part in pattern.items() {
    if at > 0 { text.add(slashes[at].text) }
    text.add(match part {
      :word(word) => word.text
      :one_name => "*"
      :any_names => "**"
    })
  }

  text
}

fn fits(parts: [Part], words: [Word]) -> Bool {
  match parts.first() else return words.is_empty() {
    :word(word) => words.first() == word and fits(parts[1..], words[1..])
    :one_name => not words.is_empty() and fits(parts[1..], words[1..])
    // At the end it stands for what a folder holds, and so not for the folder itself.
    :any_names => (parts.size > 1 and fits(parts[1..], words))
      or (not words.is_empty() and (parts.size == 1 or fits(parts, words[1..])))
  }
}

fn should_skip(pattern: Spelling<Part>, path: Spelling<Word>) -> Bool {
  parts = pattern.items()
  if pattern.root is :none_given and parts.size == 1 { return fits(parts, [path.last]) }

  // `a/b` and `./a/b` are the same place, but `/a/b` is another.
  begins_anywhere = pattern.root is :none_given and parts[0] is :any_names
  (begins_anywhere or (pattern.root is :top) == (path.root is :top)) and fits(parts, path.items())
}

test "just the paths that a pattern spells are skipped, in braces or not" (
  first: Spelling<Part>,
  second: Spelling<Part>,
  slashes: [Slash; 3],
  paths: List<Spelling<Word>>,
) {
  patterns = [first, second].map(pattern => pattern_text(pattern, slashes))
  separate = Skip.new(patterns)
  in_braces = Skip.new(["\{{patterns.join(",")}\}"])
  for path in paths {
    expected = should_skip(first, path) or should_skip(second, path)
    expect separate.matches(path_text(path)) == expected
    expect in_braces.matches(path_text(path)) == expected
  }
}

test "a pattern that ends in a slash is refused, however that's written" (
  pattern: Spelling<Part>,
  slashes: [Slash; 3],
  end: Slash,
) {
  expect Skip.new([pattern_text(pattern, slashes) + end.text]) fails BadPattern {
    cause: glob.Error { kind: :trailing_slash, .. },
    ..,
  }
}
