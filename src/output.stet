// How paths and findings are written.
import ./registry { Finding }

// Returns a path for a line of its own. If a name could break the line or steer a terminal, the
// path is quoted as in C. So is one that begins with a quote, so that the two can't be confused.
pub fn quote_if_needed(path: [u8]) -> List<u8> {
  // No name can add a line to the list.
  claim not result.has('\n')

  if not path.starts_with("\"") and not path.any(byte => is_control(byte)) { return path }
  var quoted: List<u8> = ['"']
  for byte in path {
    match byte {
      '"' | '\\' => quoted.extend(['\\', byte])
      '\n' => quoted.extend(`\n`)
      '\t' => quoted.extend(`\t`)
      _ if is_control(byte) =>
        quoted.extend(['\\', '0' + byte / 64, '0' + byte / 8 % 8, '0' + byte % 8])
      else => quoted.push(byte)
    }
  }

  quoted.push('"')
  quoted
}

fn is_control(byte: u8) -> Bool { byte < ' ' or byte == 0x7f }

// Returns a finding's line in the report, with its newline.
pub fn report_line(finding: Finding) -> List<u8> {
  path = quote_if_needed(finding.path)
  match finding.problem {
    :folder_loop(folder) => concat(["loop: ", path, " -> ", quote_if_needed(folder), "\n"])
    :broken_link(target) => concat(["broken link: ", path, " -> ", quote_if_needed(target), "\n"])
    :link_cycle(target) => concat(["link cycle: ", path, " -> ", quote_if_needed(target), "\n"])
    :unreadable(reason) => concat(["can't read: ", path, ": {reason}\n"])
    :replaced => concat(["can't read: ", path, ": it was replaced during the walk\n"])
  }
}

expect quote_if_needed(`a b/é\"`) == `a b/é\"`.bytes
expect quote_if_needed("a\n\t\u{1b}\u{7f}\\\"") == `"a\n\t\033\177\\\""`.bytes
expect quote_if_needed(`"a`) == `"\"a"`.bytes

test "different paths are never printed as the same line" {
  var paths: List<List<u8>> = [[]]
  for _ in 0..5 {
    paths = paths.flat_map(path => "\"\\n\n0\0".bytes.map(byte => path + [byte]))
    paths.push([])
  }

  expect Set.of(paths.map(path => quote_if_needed(path))).size == paths.size
}
