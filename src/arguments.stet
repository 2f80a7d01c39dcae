// Finds an argument that a pupil may have chosen. The shell expands a pattern such as *.gil before
// the command starts, so a file that's named like an option can't be told from one.
import io
import system { Setting }

const end_of_options = "--"

// Returns the first argument that would be taken for an option, but may have come from a pattern.
pub fn first_ambiguous(arguments: [Setting]) -> Text? {
  for at, argument in arguments {
    if argument == end_of_options {
      if hides_option(arguments[at + 1..]) and is_path(argument) { return end_of_options }
      break
    }

    if argument.starts_with("-") and is_path(argument) { return "{argument}" }
  }

  none
}

// Only a name in the working folder can begin such a path. What's below one may be locked away, and
// then it counts, since a pattern can list a folder that can't be searched.
fn is_path(argument: Setting) -> Bool {
  if not (io.exists("./{argument.cut('/').0}") catch _ { false }) { return false }
  io.exists("{argument}") catch error { error.reason is :denied }
}

// `*` also gives a file named `--`, and the teacher's options after it are then taken for files.
// The lesson would only start if those exist too, and then `*` has already given their names.
fn hides_option(operands: [Setting]) -> Bool {
  var given = Set<Text>()
  for operand in operands {
    if operand.starts_with("--") and given.has(operand.cut('/').0) { return true }
    given.add(operand)
  }

  false
}
