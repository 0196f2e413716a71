// Writes a track file again, with its new walls, its par and its racing line. It works on the
// file's bytes, since a comment needn't be UTF-8.
import ./report { turns }
import ./rules { Sled }
import ./track { Track, is_off_course, is_wall, wall_symbol }

const par_prefix = "; Par:"
const line_prefix = "; Racing line:"

// Passes the new file to `add`, a piece at a time. `file` is the one that the track was read from.
pub fn write<E>(file: [u8], track: Track, racing_line: [Sled], add: fn([u8]) fails E) {
  for y, line in lines_of(file) {
    if line.starts_with(par_prefix) or line.starts_with(line_prefix) { continue }
    if y < track.height and not track.row(y).starts_with(line) {
      add(with_walls(line, track.row(y)))
    } else {
      add(line)
    }

    add("\n")
  }

  add("{par_prefix} {turns(racing_line.size - 1)}\n")
  add("{line_prefix} {racing_line.map(sled => sled.at.label()).join(" ")}\n")
}

// A file that's been converted twice can have two byte order marks, and lines that end in CR CR LF.
fn lines_of(file: [u8]) -> List<[u8]> {
  var text = file
  while text.strip_prefix("\u{feff}") is some(rest) { text = rest }
  text.lines().map(line => line.trim_end_chars("\r"))
}

// Returns a line of the drawing, with a wall wherever it's off the course and its row of symbols
// has one. There's a symbol for each character, and a letter can take several bytes.
fn with_walls(line: [u8], symbols: [u8]) -> List<u8> {
  // Whatever the symbols are, nothing on the course changes.
  claim result.size == line.size and every i, byte in line {
    result[i] == byte or ((byte is ',' | '-' | ':') and result[i] == '#')
  }

  var walled = copy line, x = 0
  for i, byte in line {
    if is_off_course(byte) and is_wall(symbols[x]) { walled[i] = wall_symbol }
    if begins_char(byte) { x += 1 }
  }

  walled
}

fn begins_char(byte: u8) -> Bool { byte is not 0x80..=0xbf }
