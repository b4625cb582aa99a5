// Compares patterns with a plain matcher, which goes through a path a name at a time.

table Root   | text: Str {
  none_given | ""
  here       | "./"
  top        | "/"
}

table Word | text: Str {
  a        | "a"
  b        | "b"
  above    | ".."
}

type Part = word(Word) | one_name | any_names

// One to three items after a root.
data Spelling<T: Copy> { root: Root, before: (T?, T?), last: T }

fn Spelling.items(self) -> List<T> { [@before.0, @before.1, some(@last)].filter_map(item => item) }

fn path_text(path: Spelling<Word>) -> Text {
  path.root.text + path.items().map(word => word.text).join("/")
}

fn pattern_text(pattern: Spelling<Part>) -> Text {
  pattern.root.text
    + pattern.items()
      .map(part => match part {
        :word(word) => word.text
        :one_name => "*"
        :any_names => "**"
      })
      .join("/")
}

fn fits(parts: [Part], words: [Word]) -> Bool {
  match parts.first() else return words.is_empty() {
    :word(word) => words.first() == word and fits(parts[1..], words[1..])
    :one_name => not words.is_empty() and fits(parts[1..], words[1..])
    // At the end it stands for what a folder holds, and so not for the folder itself.
    :any_names => (parts.size > 1 and fits(parts[1..], words))
      or (not words.is_empty() and (parts.size == 1 or fits(parts, words[1..])))
  }
}

fn should_skip(pattern: Spelling<Part>, path: Spelling<Word>) -> Bool {
  parts = pattern.items()
  if pattern.root is :none_given and parts.size == 1 { return fits(parts, [path.last]) }

  // `a/b` and `./a/b` are the same place, but `/a/b` is another.
  begins_anywhere = pattern.root is :none_given and parts[0] is :any_names
  (begins_anywhere or (pattern.root is :top) == (path.root is :top)) and fits(parts, path.items())
}

test "just the paths that a pattern spells are skipped, in braces or not" (
  first: Spelling<Part>,
  second: Spelling<Part>,
  paths: List<Spelling<Word>>,
) {
  separate = Skip.new([pattern_text(first), pattern_text(second)])
  in_braces = Skip.new(["\{{pattern_text(first)},{pattern_text(second)}\}"])
  for path in paths {
    expected = should_skip(first, path) or should_skip(second, path)
    expect separate.matches(path_text(path)) == expected
    expect in_braces.matches(path_text(path)) == expected
  }
}
