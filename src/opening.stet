// Tells from its first bytes whether a file looks like a tile or an outline.
import ./ascii_grid

// This is more than the longest name in a grid's header.
const word_bytes = 16

pub fn is_like_an_input(start: [u8]) -> Bool {
  text = without_padding(start)
  text.starts_with("\{") or (text.words().first() is some(word) and ascii_grid.is_field(word))
}

// True if the rest of the file can't change what `is_like_an_input` says.
pub fn is_enough(start: [u8]) -> Bool { without_padding(start).size >= word_bytes }

// Text in UTF-16 can't be read as an input, but it may still be someone's only copy of one.
fn without_padding(start: [u8]) -> List<u8> {
  text = match start {
    [0xef, 0xbb, 0xbf, ..] => copy start[3..]
    [0xff, 0xfe, ..] | [0xfe, 0xff, ..] => start[2..].filter(byte => byte != 0)
    else => copy start
  }

  copy text.trim_start()
}

expect is_like_an_input("\u{feff} \r\n\tNoData_Value") and is_like_an_input("\{")
expect is_like_an_input([0xff, 0xfe, ' ', 0, '{', 0]) and is_like_an_input([0xfe, 0xff, 0, '{'])
expect not is_like_an_input(each("", " \n", "ncolsx 2", "ncols=2", "my ncols", "[\{}]", "10.0\n"))
