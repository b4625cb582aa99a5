// How paths, the manifest's lines and findings are written.
import ./findings { Finding }
import ./manifest { Line, Row }

// Returns a path for a line of its own. If a name could break the line or steer a terminal, the
// path is quoted as in C. So is one that begins with a quote, so that the two can't be confused.
pub fn quote_if_needed(path: [u8]) -> List<u8> {
  // No name can add a line to the list.
  claim not result.has('\n')

  // Nor can it hold any other control character of ASCII.
  claim every byte in result { byte >= 0x20 and byte != 0x7f }

  // The path can be read back, so different paths are never printed as the same line.
  claim unquoted(result) == path

  if not path.starts_with("\"") and not path.any(byte => is_control(byte)) { return path }
  var quoted: List<u8> = ['"']
  for at, byte in path {
    invariant quoted == ['"'] + path[..at].flat_map(done => escaped(done))

    match byte {
      '"' | '\\' => quoted.extend(['\\', byte])
      '\n' => quoted.extend(`\n`)
      '\t' => quoted.extend(`\t`)
      _ if is_control(byte) =>
        quoted.extend(['\\', '0' + byte / 64, '0' + byte / 8 % 8, '0' + byte % 8])
      else => quoted.push(byte)
    }
  }

  proof reads_back(path)
  quoted.push('"')
  quoted
}

fn is_control(byte: u8) -> Bool { byte < ' ' or byte == 0x7f }

// What a script does to get a path from its line.
spec fn unquoted(line: [u8]) -> [u8] {
  if line.size >= 2 and line[0] == '"' { unescaped(line[1..line.size - 1]) } else { line }
}

spec fn unescaped(text: [u8]) -> [u8] {
  first = text.first() else return []
  if first != '\\' or text.size < 2 { return [first] + unescaped(text[1..]) }
  if text[1] is '0'..='3' and text.size >= 4 {
    code = (text[1] - '0') * 64 + (text[2] - '0') * 8 + (text[3] - '0')
    return [u8.wrap(code)] + unescaped(text[4..])
  }

  [if text[1] == 'n' { '\n' } else if text[1] == 't' { '\t' } else { text[1] }]
    + unescaped(text[2..])
}

// What one byte becomes between the quotes.
spec fn escaped(byte: u8) -> [u8] {
  match byte {
    '"' | '\\' => ['\\', byte]
    '\n' => ['\\', 'n']
    '\t' => ['\\', 't']
    0..=0x1f | 0x7f => ['\\', u8('0' + byte / 64), u8('0' + byte / 8 % 8), u8('0' + byte % 8)]
    else => [byte]
  }
}

proof fn reads_back(path: [u8]) {
  claim unescaped(path.flat_map(byte => escaped(byte))) == path

  if path.first() is some(first) {
    reads_back(path[1..])
    prove path == [first] + path[1..]
  }
}

// Returns a line of the manifest, with its ending.
pub fn manifest_line(line: Line, ends_with_nul: Bool) -> List<u8> {
  // No name or link's text can add a field or a line.
  claim if not ends_with_nul {
    result.count(byte => byte == '\t') == 2 and result.count(byte => byte == '\n') == 1
  }

  (kind, detail) = kind_and_detail(line.row)
  if ends_with_nul { return concat([kind, "\0", line.path, "\0", detail, "\0"]) }
  concat([kind, "\t", quote_if_needed(line.path), "\t", quote_if_needed(detail), "\n"])
}

fn kind_and_detail(row: Row) -> (Str, List<u8>) {
  match row {
    :folder(reading) => ("folder", reading.name.bytes)
    :file(size) => ("file", "{size}".into_bytes())
    :special => ("special", "-".bytes)
    :link(text) => ("link", text)
    :same(listed_as) => ("same", listed_as)
    :broken(text) => ("broken", text)
    :cycle(text) => ("cycle", text)
    :unreadable(_) => ("unreadable", "-".bytes)
  }
}

// Returns a finding's line in the report, with its newline.
pub fn report_line(finding: Finding) -> List<u8> {
  path = quote_if_needed(finding.path)
  match finding.problem {
    :folder_loop(folder) => concat(["loop: ", path, " -> ", quote_if_needed(folder), "\n"])
    :broken_link(target) => concat(["broken link: ", path, " -> ", quote_if_needed(target), "\n"])
    :link_cycle(target) => concat(["link cycle: ", path, " -> ", quote_if_needed(target), "\n"])
    :unreadable(reason) => concat(["can't read: ", path, ": {reason}\n"])
    :replaced => concat(["can't read: ", path, ": it was replaced during the walk\n"])
    :taken_for(other) => {
      reason =
        concat(["it was taken for ", quote_if_needed(other), ", and one of them has changed"])
      concat(["can't read: ", path, ": ", reason, "\n"])
    }
  }
}

expect quote_if_needed(`a b/é\"`) == `a b/é\"`.bytes
expect quote_if_needed("a\n\t\u{1b}\u{7f}\\\"") == `"a\n\t\033\177\\\""`.bytes
expect quote_if_needed(`"a`) == `"\"a"`.bytes

expect report_line(Finding { path: "r/a\nb".bytes, problem: :replaced })
  == "can't read: \"r/a\\nb\": it was replaced during the walk\n".bytes

test "different paths are never printed as the same line" {
  var paths: List<List<u8>> = [[]]
  for _ in 0..5 {
    paths = paths.flat_map(path => "\"\\n\n0\0".bytes.map(byte => path + [byte]))
    paths.push([])
  }

  expect Set.of(paths.map(path => quote_if_needed(path))).size == paths.size
}
