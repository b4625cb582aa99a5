// The patterns for paths that the walk leaves alone.
import glob
import system

// A `glob.Pattern` ignores a leading slash, so each one is kept for the kind of path that it
// spells.
pub type Skip { for_absolute: List<glob.Pattern> = [], for_relative: List<glob.Pattern> = [] }

pub data BadPattern { pattern: Text, cause: glob.Error }

pub fn Skip.new_empty() -> Skip { Skip {} }

pub fn Skip.new(patterns: [Text]) -> Skip {
  var skip = Skip {}
  for pattern in patterns {
    // Spare slashes mustn't count toward how far braces may expand, and braces can make more.
    for choice in choices(with_single_slashes(pattern)) { skip.add(with_single_slashes(choice)) }
  }

  skip
}

// Writes each run of slashes, escaped or not, as one plain slash.
fn with_single_slashes(pattern: Str) -> Text {
  var text = "", is_escaped = false
  for char in pattern.chars {
    if char == '/' and is_escaped { _ = text.pop() }
    if char != '/' or not text.ends_with("/") { text.push_char(char) }
    is_escaped = char == '\\' and not is_escaped
  }

  text
}

fn parse(pattern: Str) -> glob.Pattern {
  options = glob.Options { max_pattern_bytes: system.no_limit }
  glob.Pattern.read(pattern, options) catch cause { fail BadPattern { pattern, cause } }
}

// Braces may hold both kinds of path, as in `{/a/b,c/d}`.
fn choices(pattern: Text) -> List<Text> {
  if not pattern.has('/') { return [pattern] }
  _ = parse(pattern)
  glob.expand_braces(pattern, system.no_limit) else panic("a valid pattern's braces expand")
}

fn Skip.add(edit self, pattern: Str) {
  parsed = parse(pattern)
  (first, rest) = pattern.cut('/')
  begins_anywhere = rest is none or (first.size >= 2 and first.bytes.all(byte => byte == '*'))
  if begins_anywhere or first.is_empty() { @for_absolute.push(parsed) }
  if begins_anywhere or not first.is_empty() { @for_relative.push(parsed) }
}

// A pattern with no slash is matched against the last name, and any other against the whole path.
pub fn Skip.matches(self, path: [u8]) -> Bool {
  patterns = if path.starts_with("/") { @for_absolute[..] } else { @for_relative[..] }
  if patterns.is_empty() { return false }
  text = system.decode_file_name(path)
  patterns.any(pattern => pattern.matches(text))
}
