// Compares what a check did with what the teacher expected.
import ./checks { Expected }
import ./machine { Ending }
import ./value { Excerpt, Value }

// How much of a call or a value is shown. Nobody is charged for a verdict, so it keeps no more.
pub const max_shown_bytes = 200

pub type Verdict =
  | passed
  | wrong_answer(got: Excerpt, wanted: Excerpt)
  | wrong_line(number: Int, got: Excerpt, wanted: Excerpt)
  | not_done(Ending, steps: Int)

// Judges a check that's done.
pub fn judge(expected: Expected, answer: Value, output: Str) -> Verdict {
  claim (result is :passed) == match expected {
    :answer(wanted) => answer.equals(wanted)
    :prints(text) => output.bytes == text.bytes + ['\n']
  }

  match expected {
    :answer(wanted) => if answer.equals(wanted) {
      :passed
    } else {
      :wrong_answer(shown(answer), shown(wanted))
    }
    :prints(text) => {
      wanted = text + "\n"
      if output == wanted { :passed } else { first_wrong_line(output, wanted) }
    }
  }
}

fn shown(value: Value) -> Excerpt { value.excerpt(max_shown_bytes) }

fn first_wrong_line(output: Str, wanted: Str) -> Verdict {
  var number = 1, start = 0
  for at, byte in wanted.bytes {
    if output.get(at) != byte { break }
    if byte == '\n' {
      number += 1
      start = at + 1
    }
  }

  :wrong_line(number, shown(first_line(output[start..])), shown(first_line(wanted[start..])))
}

fn first_line(output: Str) -> Value {
  if output.is_empty() { :nothing } else { Value.of_text(output.cut('\n').0) }
}
