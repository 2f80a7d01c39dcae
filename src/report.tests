import ./checks { Check, Expected }
import ./machine { Account, Problem }
import ./meter { Allowance }
import ./value { Value }
import ./verdict { judge }

fn outcome(name: Str, output: Str, ending: Ending, steps: Int = 1200) -> Outcome {
  Outcome { name, output, ending, account: Account { steps, cells: 1, peak_cells: 40 } }
}

fn lesson_of(pupils: List<Outcome>) -> Lesson {
  teacher = outcome("teacher", "", :done(none), 9000)
  Lesson { allowance: Allowance { steps: 10_000, cells: 500 }, teacher, pupils }
}

test "the report has a section and a row for each pupil" {
  lesson = lesson_of([
    outcome("ani", "a\n\nb\n", :done(Value.of_text("ya").excerpt(99))),
    outcome("budi", "", :unfinished(:steps, 3)),
    outcome("citra", "", :failed(Problem { line: 2, message: "oops" })),
    outcome("dewi", "", :unfinished(:steps, 1), 0),
  ])

  expect render(lesson, 99, 80) == `
    == Pupil ani ==
    | a
    |
    | b
    done, with the answer "ya"

    == Pupil budi ==
    out of steps at line 3

    == Pupil citra ==
    failed at line 2: oops

    == Pupil dewi ==
    never ran

    Pupil           Result         Steps  Peak cells
    ani             done           1,200          40
    budi            out of steps   1,200          40
    citra           failed         1,200          40
    dewi            never ran          0          40
    (whole lesson)  done           9,000          40
    (allowed)                     10,000         500

    `
}

test "long output and answers are cut short, and the report says so" {
  expect section("T", outcome("a", "ab\ncé\n", :done(Value.number(1234567).excerpt(5))), 5) == `
    == T ==
    | ab
    | c
    ... (bytes left out: 3; see --show)
    done, with the answer 12345... (the rest is left out; see --show)


    `
}

test "nothing that a pupil writes can add a line outside the margin, or reach the terminal" (
  noise: Text,
) {
  trick = "{noise}\r\u{1b}[2J\n== Pupil x ==\n"
  ending = each(
    Ending.done(Value.of_text(trick).excerpt(1_000_000)),
    :failed(Problem { line: none, message: trick }),
  )
  text = render(lesson_of([outcome(trick, trick, ending)]), 1_000_000, 0)
  lines = text.lines()
  printed = trick.count("\n")
  expect lines.size == printed + 7 and lines[1..1 + printed].all(line => line.starts_with("|"))
  expect text.bytes.all(byte => byte >= ' ' or byte is '\n' | '\t')
}

test label {
  "ani"                 => "ani"
  "7b/Siti Nur'aini"    => "7b/Siti Nur'aini"
  "André"               => `"André"`
  "\u{430}ni"           => "\"\u{430}ni\""
  "ani "                => `"ani "`
  "ani\u{200b}\u{3164}" => `"ani\u{200b}\u{3164}"`
  "ani  done  1  1"     => `"ani  done  1  1"`
  "ani ==\n"            => `"ani ==\u{a}"`
  `"a\b"`               => `"\"a\\b\""`
  ""                    => `""`
}

test "no name makes a row that reads as one of the table's own, or as a classmate's" (noise: Text) {
  copied = each("(whole lesson)", "(allowed)", "Pupil", "ani")
  name = each(copied, " {copied}", "{copied}  {noise}", "\u{200e}{copied}", "{noise}\n{copied}")
  classmates: List<Outcome> = if name == "ani" { [] } else { [outcome("ani", "", :done(none))] }
  rows = spending(lesson_of(classmates + [outcome(name, "", :done(none))])).lines()
  expect rows.size == classmates.size + 4
  expect rows.count(line => line.trim().starts_with("{copied}  ")) == 1
}

test "different names are never shown alike" (a: Text, b: Text) {
  other = each(b, label(a), "{a} ", "{a}\r")
  expect (label(a) == label(other)) == (a == other)
}

// Runs of these make lines of every length, with characters of every width.
table Stroke | text: Str {
  letter     | "x"
  space      | " "
  tab        | "\t"
  line_break | "\n"
  mark       | "+ "
  accent     | "é"
  ideograph  | "字"
  emoji      | "🙂"
  escape     | "\u{1b}"
}

type Scrawl = List<(Stroke, u8)> where it.size <= 6

fn scrawled(scrawl: Scrawl) -> Text {
  scrawl.map(((stroke, count)) => stroke.text.repeat(count)).join("")
}

fn width_on_screen(chars: [Char]) -> Int {
  2 * chars.size + 6 * chars.count(char => char == '\t') - chars.count(char => char is ' '..='~')
}

type Screen = Int where 20 <= it <= 120

test "whatever a pupil writes, each line fits the screen, is broken late and can be joined again" (
  name: Scrawl,
  words: Scrawl,
  width: Screen,
) {
  text = scrawled(words)
  ending = each(
    Ending.done(Value.of_text(text).excerpt(500)),
    :failed(Problem { line: none, message: text }),
  )
  lesson = lesson_of([outcome(scrawled(name), text, ending)])
  shown = render(lesson, 500, width)
  expect shown.replace("\n+ ", "") == render(lesson, 500, 0)

  lines = shown.split('\n').map(line => line.char_list())
  for at, line in lines {
    expect width_on_screen(line) <= width
    if line.starts_with(['+', ' ']) { expect width_on_screen(lines[at - 1] + [line[2]]) > width }
  }
}

test "no name pushes a classmate's result more than 40 columns along" (name: Scrawl) {
  expect name_cells(["ani", scrawled(name)])[0].size <= 40
}

// Returns the rows of pupils with these names, as far as their results.
fn name_cells(names: [Text]) -> List<Text> {
  text = spending(lesson_of(names.map(name => outcome(name, "", :done(none)))))
  text.lines()[1..1 + names.size].map(line => "{line.cut_text("  done").0}")
}

test "a name widens the table if it has at most 40 columns, with its quotes and escapes" {
  (name, width) = each(
    ("x".repeat(40), 40),
    ("x".repeat(41), 14),
    ("!".repeat(38), 40),
    ("!".repeat(39), 14),
    ("\\".repeat(20), 14),
    ("字".repeat(19), 40),
    ("é".repeat(19), 21),
    ("é".repeat(20), 14),
  )

  expect name_cells(["ani", name]) == ["ani".pad_end(width), label(name)]
}

test "a name that doesn't widen the table still lines up where there's room" {
  accents = "é".repeat(20)
  expect name_cells([accents, "x".repeat(25)])[0] == "\"{accents}\"   "
}

test "with checks, the report has the reasons, a tally and the marks" {
  too_large = Verdict.not_done(:unfinished(:memory, 1), 0)
  pupils: List<Outcome> = [
    Outcome { ..outcome("ani", "abcdef\n", :done(none)), verdicts: [too_large, :passed] },
    Outcome {
      ..outcome("budi", "", :unfinished(:steps, none)),
      verdicts: [:not_done(:unfinished(:steps, 1), 0)],
    },
    outcome("citra", "", :failed(Problem { line: none, message: "oops" }), 0),
  ]
  lesson = Lesson { ..lesson_of(pupils), checks: checks.parse("f( 1_0,[ ] ) == 1\nprogram == 1") }
  expect render(lesson, 3, 80) == `
    == Pupil ani ==
    | abc
    ... (bytes left out: 4; see --show)
    check 1, f(10, []): out of memory
    done

    == Pupil budi ==
    check 1, f(10, []): never ran
    check 2, program: not judged
    out of steps

    == Pupil citra ==
    failed: oops

    == Checks ==
    check 1, f(10, []): passed by 0 of 3
    check 2, program: passed by 1 of 3

    Pupil           Result        Passed   Steps  Peak cells
    ani             done             1/2   1,200          40
    budi            out of steps     0/2   1,200          40
    citra           failed           0/2       0          40
    (whole lesson)  done                   9,000          40
    (allowed)                             10,000         500

    `
}

test "a call is cut as a whole, after 200 bytes" {
  name = "f".repeat(194)
  expect caption(1, :call(name, [:number(1), :number(2)])) == "check 1, {name}(1, 2)"
  expect caption(1, :call(name, [:number(1), :number(23)])) == "check 1, {name}(1, 23..."
}

test "nothing in a check or its reason can add a line, or reach the terminal" (noise: Text) {
  trick = "\r\u{1b}[2J{noise}\n+ == Checks ==\n"
  said = Value.of_text(trick)
  expected = each(Expected.answer(Value.of_list([said])), :prints("a{trick}"))
  check = Check {
    subject: :call("f", [said]),
    expected,
    allowance: Allowance { steps: 1, cells: 1 },
  }

  pupil = Outcome { ..outcome("ani", "", :done(none)), verdicts: [judge(expected, said, trick)] }
  lesson = Lesson { ..lesson_of([pupil]), checks: [check] }
  text = render(lesson, 99, 0)
  expect text.lines().size == 11 and text.bytes.all(byte => byte >= ' ' or byte is '\n' | '\t')
  expect render(lesson, 99, 20).replace("\n+ ", "") == text
}
