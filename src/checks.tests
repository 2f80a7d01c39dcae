test "each check has a line, and the last allowance above it" {
  source = `
    # Faktorial
    factorial( 5 ) == 120  # the usual one

    allow 9 steps, 9 cells
    allow 1_500 steps, 0 cells
    greet("A#", -1,) prints "Halo\nAni"
    program == nothing
    `
  first = Allowance { steps: 100_000, cells: 10_000 }
  later = Allowance { steps: 1500, cells: 0 }
  expect parse(each(source, "\u{feff}" + source.replace("\n", "\r\n"))) == [
    Check {
      subject: :call("factorial", [:number(5)]),
      expected: :answer(:number(120)),
      allowance: first,
    },
    Check {
      subject: :call("greet", [Value.of_text("A#"), :number(-1)]),
      expected: :prints("Halo\nAni"),
      allowance: later,
    },
    Check { subject: :program, expected: :answer(:nothing), allowance: later },
  ]
}

test "a function may be named like one of the file's own words" {
  name = each("allow", "program", "prints")
  expect parse("{name}() == 1")[0].subject == :call(name, [])
}

fn read_back(written: Str) -> Text {
  :answer(answer) = parse("f() == {written}")[0].expected else panic("this check has an answer")
  answer.written()
}

test "a value is read as answers are written, however deep it is" {
  written = each(
    `[]`,
    `[[], [[-1], "a\"\\\n"], true, false, nothing]`,
    "-9223372036854775807",
    "[".repeat(5000) + "]".repeat(5000),
  )

  expect read_back(written) == written
}

test "so is any text" (text: Text) {
  written = Value.of_list([Value.of_text(text)]).written()
  expect read_back(written) == written
}

fn refusal(source: Str) -> Text? {
  _ = parse(source) catch error { return "{error.line}: {error.message}" }
  none
}

test refusal {
  "f(2 + 3) == 5"               => "1: expected ',' or ')', but found '+'"
  "f(g) == 5"                   => "1: expected a value, but found 'g'"
  "f(]) == 5"                   => "1: expected a value, but found ']'"
  "f() == (5)"                  => "1: expected a value, but found '('"
  "f() == --5"                  => "1: expected a number, but found '-'"
  "f() == [1 2]"                => "1: expected ',' or ']', but found '2'"
  "f() == [,]"                  => "1: expected a value, but found ','"
  "f() == [1,\n2]"              => "1: expected a value, but found the end of the line"
  "f() == 1; g() == 2"          => "1: expected the end of the line, but found ';'"
  "f() != 1"                    => "1: expected '==' or 'prints', but found '!='"
  "program"                     => "1: expected '==' or 'prints', but found the end of the line"
  "f() prints 5"                => "1: expected a text, but found '5'"
  "f == 1"                      => "1: expected '(', but found '=='"
  "1 == f()"                    => "1: expected a call, 'program' or 'allow', but found '1'"
  "allow 5 steps"               => "1: expected ',', but found the end of the line"
  "allow 5 cells, 5 steps"      => "1: expected 'steps', but found 'cells'"
  "allow -5 steps, 5 cells"     => "1: expected a number, but found '-'"
  "allow 5 steps, 5 cells each" => "1: expected the end of the line, but found 'each'"
  "# a\n\nf() == \"a"           => "3: this text has no closing quote"
  "f() ==\n@"                   => "1: expected a value, but found the end of the line"
}

test "there may be a hundred checks, whatever else the file has" {
  hundred = "allow 1 steps, 1 cells\nf() == 1\n".repeat(100)
  expect parse(hundred).size == 100
  expect refusal(hundred + "f() == 1") == "201: there are more than 100 checks"
}

const words: List<Text> = ["f", "(", "[", "-", "1", ",", "[", "]", "]", ")", "prints", `"a"`]

test "a check with a slip in it is read as one check, or refused at its own line" {
  var slipped = copy words
  slipped[each(0..words.size)] = words.get(each(0..=words.size)) else ""
  source = "\n{slipped.join(" ")}\nprogram == 1"
  if refusal(source) is some(reason) {
    expect reason.starts_with("2: expected ")
  } else {
    expect parse(source).size == 2
  }
}
