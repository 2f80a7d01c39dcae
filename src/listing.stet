// Lists a paused call's variables for its owner, who has to hold the list.
//
// A call pays one cell for a borrowed argument and nothing for a name, but the list holds each in
// full. Without a limit, a small task could run its owner out of storage just by being looked at.
import ./value { Value }

// A name or a value of up to this size is always shown. The stand-in for a larger one is as big.
const small_cells = 3

// With this much over twice the task's stack, an ordinary program's variables are all shown.
const slack_cells = 1000

pub data Binding { name: Value, value: Value }

// Returns a `[name, value]` pair for each variable of a task whose stack takes `held` cells.
pub fn pairs(bindings: [Binding], held: Int) -> Value {
  require held >= 0

  // However large the names and values are, the owner can afford the list.
  claim result.cells() <= 2 + 8 * bindings.size + 2 * held + 1000

  var room = 2 * held + slack_cells, listed = List<Value>()
  for at, binding in bindings {
    invariant room >= 0 and listed.sum(pair => pair.cells()) + room <= 8 * at + 2 * held + 1000

    name = admit(binding.name, edit room)
    value = admit(binding.value, edit room)
    listed.push(Value.of_list([name, value]))
  }

  Value.of_list(listed)
}

fn admit(value: Value, edit room: Int) -> Value {
  claim if value.cells() <= old room { identical(result, value) }

  if value.cells() <= small_cells { return value }
  if value.cells() > room { return Value.of_text("<large>") }
  room -= value.cells()
  value
}
