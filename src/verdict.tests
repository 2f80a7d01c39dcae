fn whole(text: Str) -> Excerpt { Excerpt { text, is_cut: false } }

test "an answer has to equal the value, whatever was printed" {
  one = Value.of_list([:number(1)])
  expect judge(:answer(one), Value.of_list([:number(1)]), "noise\n") == :passed

  other = each(Value.number(1), Value.of_text("[1]"), Value.of_list([:truth(true)]), :nothing)
  expect judge(:answer(one), other, "[1]\n") == :wrong_answer(whole(other.written()), whole("[1]"))
}

test "values are cut for showing, but compared in full" {
  long = "é".repeat(150)
  cut = Excerpt { text: "\"" + "é".repeat(99), is_cut: true }
  expect judge(:answer(Value.of_text(long + "a")), Value.of_text(long + "b"), "")
    == :wrong_answer(cut, cut)
  expect judge(:prints(long + "a"), :nothing, long + "b\n") == :wrong_line(1, cut, cut)
  expect not shown(Value.of_text("x".repeat(198))).is_cut
  expect shown(Value.of_text("x".repeat(199))).is_cut
}

table Printed | text: Str {
  blank       | ""
  word        | "a"
  spaced      | "a "
  returned    | "a\r"
  acute       | "é"
  grave       | "è"
  nothing     | "nothing"
}

type Lines = List<Printed> where it.size <= 3

fn written_line(lines: [Printed], at: Int) -> Excerpt {
  whole(if lines.get(at) is some(line) { "\"{line.text}\"" } else { "nothing" })
}

test "output has to match line for line, whatever the answer" (
  same: Lines,
  got: Lines,
  wanted: Lines,
) {
  if (same + wanted).is_empty() { return }  // Even an empty text is printed as a line.

  output = (same + got).map(line => "{line.text}\n").join("")
  verdict = judge(:prints((same + wanted).map(line => line.text).join("\n")), :number(7), output)
  if got == wanted {
    expect verdict == :passed
  } else {
    var at = 0
    while got.get(at) == wanted.get(at) { at += 1 }
    expect verdict
      == :wrong_line(same.size + at + 1, written_line(got, at), written_line(wanted, at))
  }
}
