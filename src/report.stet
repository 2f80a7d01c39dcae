// Writes up a lesson. Everything that a pupil can influence is made safe for a terminal, and their
// output is set behind a margin, so that it can't pass for part of the report.
import printf { replace_control_chars }
import unicode
import ./machine { Lesson, Outcome }
import ./screen { Width }

// A wider name doesn't widen the table, or one pupil could push every row off the screen.
const max_name_columns = 40

// Shows at most `max_bytes` of each program's output.
pub fn render(lesson: Lesson, max_bytes: Size, width: Width) -> Text {
  claim width == 0 or screen.fits(result, width)

  sections = lesson.pupils.map(pupil => section("Pupil {label(pupil.name)}", pupil, max_bytes))
  teacher = lesson.teacher
  has_news = not teacher.output.is_empty() or teacher.ending != :done(none)
  policy = if has_news { section("Teacher", teacher, max_bytes) } else { "" }
  screen.break_lines(sections.join("") + policy + spending(lesson), width)
}

// Pupils name their own files, so a name that could pass for anything else is put in quotes.
fn label(name: Str) -> Text {
  claim result != "Pupil" and not result.is_empty() and result[0] != '(' and result[0] != ' '
  claim result == name or result[0] == '"'

  if is_plain(name) { return name }

  var text = "\""
  for char in name.chars { text.add(spelled(char)) }
  text + "\""
}

// Two spaces would pass for the gap between columns, and "Pupil" for the table's heading.
fn is_plain(name: Str) -> Bool {
  name.bytes.all(
    byte => byte is 'a'..='z' | 'A'..='Z' | '0'..='9' | ' ' | '_' | '-' | '.' | '/' | '\''
  )
    and not name.is_empty()
    and name == name.trim()
    and not name.contains("  ")
    and name != "Pupil"
}

fn spelled(char: Char) -> Text {
  if char is '"' | '\\' { return "\\{char}" }
  is_visible =
    char is ' '..='~' or (unicode.is_letter(char) and not unicode.is_default_ignorable(char))
  if is_visible { "{char}" } else { "\\u\{{Int(char).hex(1)}}" }
}

fn section(title: Str, outcome: Outcome, max_bytes: Size) -> Text {
  var text = "== {title} ==\n"
  shown = outcome.output.first_bytes(max_bytes)
  if not shown.is_empty() {
    for line in shown.trim_suffix("\n").split('\n') {
      text.add(if line.is_empty() { "|\n" } else { "| {printable(line)}\n" })
    }
  }

  left_out = outcome.output.size - shown.size
  if left_out > 0 {
    text.add("... (bytes left out: {left_out.with_commas()}; see --show)\n")
  }

  text + "{printable(verdict(outcome))}\n\n"
}

fn printable(line: Str) -> Text {
  line.split('\t').map(part => replace_control_chars(part)).join("\t")
}

fn verdict(outcome: Outcome) -> Text {
  result = result_of(outcome)
  match outcome.ending {
    :done(none) => result
    :done(some(answer)) => {
      rest = if answer.is_cut { "... (the rest is left out; see --show)" } else { "" }
      "{result}, with the answer {answer.text}{rest}"
    }
    :failed(problem) => if problem.line is some(line) {
      "{result} at line {line}: {problem.message}"
    } else {
      "{result}: {problem.message}"
    }
    :unfinished(_, some(line)) if outcome.account.steps > 0 => "{result} at line {line}"
    :unfinished(_, _) => result
  }
}

fn result_of(outcome: Outcome) -> Str {
  match outcome.ending {
    :done(_) => "done"
    :failed(_) => "failed"
    :unfinished(:memory, _) => "out of memory"
    :unfinished(:steps, _) => if outcome.account.steps == 0 { "never ran" } else { "out of steps" }
  }
}

// The whole lesson's row is the teacher's account, so it includes every pupil's.
fn spending(lesson: Lesson) -> Text {
  rows = spending_rows(lesson)
  names = rows.map(cells => cells[0])
  var name_width = 0
  for name in names {
    if screen.columns(name) > max_name_columns { continue }
    name_width = max(name_width, unicode.display_width(name))
  }

  var text = ""
  others = unicode.format_table(rows.map(cells => copy cells[1..]), [:left, :right, :right])
  for at, line in others.lines() {
    text.add("{unicode.pad_end(names[at], name_width)}  {line}\n")
  }

  text
}

fn spending_rows(lesson: Lesson) -> List<List<Text>> {
  // Each pupil has one row, with their own numbers.
  claim result.size == lesson.pupils.size + 3
  claim every at, pupil in lesson.pupils {
    result[at + 1].size == 4
      and result[at + 1][2] == pupil.account.steps.with_commas()
      and result[at + 1][3] == pupil.account.peak_cells.with_commas()
  }

  // No pupil's row is named like one of the table's own.
  claim every at in 1..=lesson.pupils.size {
    every own in [0, result.size - 2, result.size - 1] { result[at][0] != result[own][0] }
  }

  var rows: List<List<Text>> = [["Pupil", "Result", "Steps", "Peak cells"]]
  for pupil in lesson.pupils { rows.push(row(label(pupil.name), pupil)) }
  rows.push(row("(whole lesson)", lesson.teacher))
  allowed = lesson.allowance
  rows.push(["(allowed)", "", allowed.steps.with_commas(), allowed.cells.with_commas()])
  rows
}

fn row(name: Str, outcome: Outcome) -> List<Text> {
  account = outcome.account
  [name, result_of(outcome), account.steps.with_commas(), account.peak_cells.with_commas()]
}
