// Breaks long lines before a terminal does, since it would show the rest of one with no margin.

pub type Width = Int where it == 0 or it >= 20, "must be 0, or at least 20"

const margin = "+ "

// Terminals differ outside printable ASCII, so this is the most that one is likely to use.
table char_columns(char: Char) -> Int {
  ' '..='~' => 1
  '\t'      => 8
  else      => 2
}

pub fn columns(line: Str) -> Int { line.char_list().sum(char_columns) }

// Breaks each line after the last character that fits, and goes on behind a margin. A width of 0
// breaks nothing.
pub fn break_lines(text: Str, width: Width) -> Text {
  claim if width == 0 { result == text } else { fits(result, width) }
  claim has_mark(text) or width == 0 or joined(result) == text.bytes

  if width == 0 { return text }

  var broken = "", used = 0
  for char in text.chars {
    invariant used == last_line_columns(broken) and fits(broken, width)
    invariant has_mark(text) or joined(broken) + _rest.bytes == text.bytes
    invariant has_mark(text) or not ends_in_mark(broken)

    spec before = broken
    used = if char == '\n' { 0 } else { used + char_columns(char) }
    if used > width {
      broken.add("\n{margin}")
      used = margin.size + char_columns(char)
    }

    prove joined(broken) == joined(before)
    proof joining_keeps_char(broken, "{char}")
    broken.push_char(char)
  }

  broken
}

// The columns of the text's last line. A character outside ASCII is counted at its first byte.
spec fn last_line_columns(text: [u8]) -> Int {
  last = text.last() else return 0
  if last == '\n' { return 0 }
  last_line_columns(text[..text.size - 1]) + match last {
    ' '..='~' => 1
    '\t' => 8
    0x80..=0xbf => 0
    else => 2
  }
}

// Whether no line of the text is wider than `width`.
pub spec fn fits(text: [u8], width: Int) -> Bool {
  text.size == 0 or (last_line_columns(text) <= width and fits(text[..text.size - 1], width))
}

// The text with each "+ " line joined to the one before, without that mark.
spec fn joined(text: [u8]) -> [u8] {
  last = text.last() else return []
  if appears_at(text, "\n+ ", text.size - 3) { return joined(text[..text.size - 3]) }
  joined(text[..text.size - 1]) + [last]
}

// Whether a line after the first begins with a plus sign, and so could pass for the rest of one.
spec fn has_mark(text: [u8]) -> Bool {
  any at in 1..text.size { text[at - 1] == '\n' and text[at] == '+' }
}

spec fn ends_in_mark(text: [u8]) -> Bool {
  text.size >= 2 and text[text.size - 2] == '\n' and text[text.size - 1] == '+'
}

proof fn joining_keeps_char(text: [u8], char: [u8]) {
  require char.size == 1 or every byte in char { byte >= 0x80 }
  claim ends_in_mark(text) or joined(text + char) == joined(text) + char

  if char.size > 1 { joining_keeps_char(text, char[..char.size - 1]) }
}
