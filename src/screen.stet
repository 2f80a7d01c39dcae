// Breaks long lines before a terminal does, since it would show the rest of one with no margin.

pub type Width = Int where it == 0 or it >= 20, "must be 0, or at least 20"

const margin = "+ "

// Terminals differ outside printable ASCII, so this is the most that one is likely to use.
table char_columns(char: Char) -> Int {
  ' '..='~' => 1
  '\t'      => 8
  else      => 2
}

pub fn columns(line: Str) -> Int { line.char_list().sum(char_columns) }

// Breaks each line after the last character that fits, and goes on behind a margin. A width of 0
// breaks nothing.
pub fn break_lines(text: Str, width: Width) -> Text {
  if width == 0 { return text }

  var broken = "", used = 0
  for char in text.chars {
    used = if char == '\n' { 0 } else { used + char_columns(char) }
    if used > width {
      broken.add("\n{margin}")
      used = margin.size + char_columns(char)
    }

    broken.push_char(char)
  }

  broken
}
