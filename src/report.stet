// Writes up a lesson. Everything that a pupil can influence is made safe for a terminal, and their
// output is set behind a margin, so that it can't pass for part of the report.
import printf { replace_control_chars }
import unicode
import ./checks { Subject }
import ./machine { Account, Ending, Lesson, Outcome }
import ./screen { Width }
import ./value { Excerpt }
import ./verdict { Verdict, max_shown_bytes }

// A wider name doesn't widen the table, or one pupil could push every row off the screen.
const max_name_columns = 40

// Shows at most `max_bytes` of each program's output.
pub fn render(lesson: Lesson, max_bytes: Size, width: Width) -> Text uses nothing {
  claim width == 0 or screen.fits(result, width)

  captions = List.filled_by(lesson.checks.size, at => caption(at + 1, lesson.checks[at].subject))
  sections =
    lesson.pupils.map(pupil => section("Pupil {label(pupil.name)}", pupil, max_bytes, captions))
  teacher = lesson.teacher
  has_news = not teacher.output.is_empty() or teacher.ending != :done(none)
  policy = if has_news { section("Teacher", teacher, max_bytes) } else { "" }
  tally = if captions.is_empty() { "" } else { checks_section(captions, lesson.pupils) }
  screen.break_lines(sections.join("") + policy + tally + spending(lesson), width)
}

// Pupils name their own files, so a name that could pass for anything else is put in quotes.
fn label(name: Str) -> Text {
  claim result != "Pupil" and not result.is_empty() and result[0] != '(' and result[0] != ' '
  claim result == name or result[0] == '"'

  if is_plain(name) { return name }

  var text = "\""
  for char in name.chars { text.add(spelled(char)) }
  text + "\""
}

// Two spaces would pass for the gap between columns, and "Pupil" for the table's heading.
fn is_plain(name: Str) -> Bool {
  name.bytes.all(
    byte => byte is 'a'..='z' | 'A'..='Z' | '0'..='9' | ' ' | '_' | '-' | '.' | '/' | '\''
  )
    and not name.is_empty()
    and name == name.trim()
    and not name.contains("  ")
    and name != "Pupil"
}

fn spelled(char: Char) -> Text {
  if char is '"' | '\\' { return "\\{char}" }
  is_visible =
    char is ' '..='~' or (unicode.is_letter(char) and not unicode.is_default_ignorable(char))
  if is_visible { "{char}" } else { "\\u\{{Int(char).hex(1)}}" }
}

fn section(title: Str, outcome: Outcome, max_bytes: Size, captions: [Text] = []) -> Text {
  var text = "== {title} ==\n"
  shown = outcome.output.first_bytes(max_bytes)
  if not shown.is_empty() {
    for line in shown.trim_suffix("\n").split('\n') {
      text.add(if line.is_empty() { "|\n" } else { "| {printable(line)}\n" })
    }
  }

  left_out = outcome.output.size - shown.size
  if left_out > 0 {
    text.add("... (bytes left out: {left_out.with_commas()}; see --show)\n")
  }

  // With checks, a pupil only fails if their file can't be used, and then none is tried.
  if outcome.ending is not :failed(_) { text.add(missed_checks(captions, outcome.verdicts)) }

  text + "{printable(ending_line(outcome.ending, outcome.account.steps))}\n\n"
}

fn missed_checks(captions: [Text], verdicts: [Verdict]) -> Text {
  var text = ""
  for at, check in captions {
    reason: Text = match verdicts.get(at) {
      some(:passed) => continue
      some(:wrong_answer(got, wanted)) => "gave {elided(got)}, not {elided(wanted)}"
      some(:wrong_line(number, got, wanted)) =>
        "printed {elided(got)} as line {number}, not {elided(wanted)}"
      some(:not_done(ending, steps)) => ending_line(ending, steps)
      none => "not judged"
    }

    text.add("{check}: {printable(reason)}\n")
  }

  text
}

fn checks_section(captions: [Text], pupils: [Outcome]) -> Text {
  var text = "== Checks ==\n"
  for at, check in captions {
    passes = pupils.count(pupil => pupil.verdicts.get(at) is some(:passed))
    text.add("{check}: passed by {passes} of {pupils.size}\n")
  }

  text + "\n"
}

fn caption(number: Int, subject: Subject) -> Text {
  written: Text = match subject {
    :program => "program"
    :call(name, arguments) => "{name}({arguments.map(argument => argument.written()).join(", ")})"
  }

  "check {number}, {printable(elided(Excerpt.of(written, max_shown_bytes)))}"
}

fn elided(excerpt: Excerpt) -> Text {
  excerpt.text + if excerpt.is_cut { "..." } else { "" }
}

fn printable(line: Str) -> Text {
  line.split('\t').map(part => replace_control_chars(part)).join("\t")
}

fn ending_line(ending: Ending, steps: Int) -> Text {
  result = result_of(ending, steps)
  match ending {
    :done(none) => result
    :done(some(answer)) => {
      rest = if answer.is_cut { "... (the rest is left out; see --show)" } else { "" }
      "{result}, with the answer {answer.text}{rest}"
    }
    :failed(problem) => if problem.line is some(line) {
      "{result} at line {line}: {problem.message}"
    } else {
      "{result}: {problem.message}"
    }
    :unfinished(_, some(line)) if steps > 0 => "{result} at line {line}"
    :unfinished(_, _) => result
  }
}

fn result_of(ending: Ending, steps: Int) -> Str {
  match ending {
    :done(_) => "done"
    :failed(_) => "failed"
    :unfinished(:memory, _) => "out of memory"
    :unfinished(:steps, _) => if steps == 0 { "never ran" } else { "out of steps" }
  }
}

// The table's columns after the names.
table Column | heading: Str | alignment: unicode.Align {
  result     | "Result"     | :left
  passed     | "Passed"     | :right
  steps      | "Steps"      | :right
  peak_cells | "Peak cells" | :right
}

data Row { name: Text, entries: List<Text> }

fn spending(lesson: Lesson) -> Text {
  columns = columns_of(lesson)
  rows = spending_rows(lesson)
  var name_width = 0
  for row in rows {
    if screen.columns(row.name) > max_name_columns { continue }
    name_width = max(name_width, unicode.display_width(row.name))
  }

  // `format_table` would widen their column for the longest name, so the names are padded here.
  rest = unicode.format_table(rows.map(row => row.entries), columns.map(column => column.alignment))
  var text = ""
  for at, line in rest.lines() {
    text.add("{unicode.pad_end(rows[at].name, name_width)}  {line}\n")
  }

  text
}

fn columns_of(lesson: Lesson) -> List<Column> {
  if lesson.checks.is_empty() {
    [:result, :steps, :peak_cells]
  } else {
    [:result, :passed, :steps, :peak_cells]
  }
}

fn spending_rows(lesson: Lesson) -> List<Row> {
  // Each pupil has one row, with their own numbers.
  spec size = if lesson.checks.is_empty() { 3 } else { 4 }
  claim result.size == lesson.pupils.size + 3
  claim every at, pupil in lesson.pupils {
    result[at + 1].entries.size == size
      and result[at + 1].entries[size - 2] == pupil.account.steps.with_commas()
      and result[at + 1].entries[size - 1] == pupil.account.peak_cells.with_commas()
  }

  // No pupil's row is named like one of the table's own.
  claim every at in 1..=lesson.pupils.size {
    every own in [0, result.size - 2, result.size - 1] { result[at].name != result[own].name }
  }

  columns = columns_of(lesson)
  var rows: List<Row> = [Row { name: "Pupil", entries: columns.map(column => column.heading) }]
  for pupil in lesson.pupils {
    figures = Figures { ..figures_of(pupil), score: score(pupil, lesson.checks.size) }
    rows.push(figures.row(label(pupil.name), columns))
  }

  // The teacher's account includes every pupil's.
  rows.push(figures_of(lesson.teacher).row("(whole lesson)", columns))
  allowed = Figures { steps: lesson.allowance.steps, peak_cells: lesson.allowance.cells }
  rows.push(allowed.row("(allowed)", columns))
  rows
}

// What a row can show. `score` is the number of checks that were passed, and the number in all.
data Figures { result: Str = "", score: (Int, Int)? = none, steps: Int, peak_cells: Int }

fn figures_of(outcome: Outcome) -> Figures {
  Account { steps, peak_cells, .. } = outcome.account
  Figures { result: result_of(outcome.ending, steps), steps, peak_cells }
}

fn score(pupil: Outcome, check_count: Size) -> (Int, Int) {
  (pupil.verdicts.count(verdict => verdict is :passed), check_count)
}

fn Figures.row(self, take name: Text, columns: [Column]) -> Row {
  Row { name, entries: columns.map(column => @entry(column)) }
}

fn Figures.entry(self, column: Column) -> Text {
  match column {
    :result => @result
    :passed => if @score is some((passed, all)) { "{passed}/{all}" } else { "" }
    :steps => @steps.with_commas()
    :peak_cells => @peak_cells.with_commas()
  }
}
