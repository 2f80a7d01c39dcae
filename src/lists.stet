// Reading lists and texts by position, and changing the lists in a variable.
import ./value { Items, Value, mistake, steps_for_cells }

pub type Change = set | push | pop

// A text has to be scanned to count its characters, but a list knows its length.
pub fn scanning_steps(value: Value) -> Int {
  if value is :text(_) { steps_for_cells(value.cells()) } else { 0 }
}

pub fn length(value: Value) -> Int {
  match value {
    :list(items) => items.size()
    :text(text) => text.value.char_count()
    else => fail value.mismatch("a list or a text")
  }
}

fn checked_index(container: Value, index: Value) -> Int {
  size = length(container)
  at = index.as_number()
  if not 0 <= at < size {
    fail mistake("there is no position {at} in {container.kind()} of length {size}")
  }

  at
}

pub fn item(container: Value, index: Value) -> Value {
  at = checked_index(container, index)
  if container is :text(text) {
    return Value.of_text("{text.value.chars.get(at) else panic("the index was checked")}")
  }

  items_of(container).at(at)
}

// Returns the item at a `for` loop's position, and the position after it. In a text, positions
// count bytes, so that each pass takes constant time.
pub fn next_item(container: Value, position: Int) -> (Value, Int)? {
  match container {
    :list(items) => if position < items.size() { (items.at(position), position + 1) } else { none }
    :text(text) => {
      (char, size) = try text.value.bytes.decode_char(position)
      (Value.of_text("{char}"), position + size)
    }
    else => fail container.mismatch("a list, a text or a range such as 0..10")
  }
}

fn items_of(value: Value) -> read Items {
  :list(items) = value else fail value.mismatch("a list")
  items.value
}

// A change that has been checked, and can't go wrong. It's made in two stages because its storage
// has to be granted in between.
pub type Edit { change: Change, path: List<Int>, operand: Value, pub readonly growth: Int }

// Plans to change the part of `whole` that `indexes` lead to. A pop ignores the operand.
pub fn Change.plan(self, whole: Value, indexes: [Value], operand: Value) -> Edit {
  var part: read Value = whole, path = List<Int>()
  for index in indexes {
    items = items_of(part)
    at = checked_index(part, index)
    path.push(at)
    part = items.at(at)
  }

  growth = match self {
    :set => operand.cells() - part.cells()
    :push => {
      _ = items_of(part)
      operand.cells()
    }
    :pop => {
      items = items_of(part)
      if items.size() == 0 { fail mistake("can't pop from an empty list") }
      -items.at(items.size() - 1).cells()
    }
  }

  Edit { change: self, path, operand, growth }
}

pub fn Edit.apply(self, edit part: Value, depth: Int = 0) {
  if depth < @path.size {
    return edit_items(edit part, items => {
      items.change_at(@path[depth], inner => @apply(edit inner, depth + 1))
    })
  }

  match @change {
    :set => part = @operand
    :push => edit_items(edit part, items => items.push(@operand))
    :pop => edit_items(edit part, items => items.remove_last())
  }
}

fn edit_items(edit value: Value, change: nonblocking fn(edit Items)) {
  :list(items) = edit value else panic("the plan found a list here")
  items.edit_value(change)
}
