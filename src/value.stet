// The language's values, and the storage that each one takes.
//
// A value never changes once something else holds it, and counts in full wherever it's kept, even
// though copies really share their memory. So its size is known without looking inside it, and
// bounds the work of comparing or printing it.
import ./machine { TaskId }
import ./sequence { Sequence }

pub type Value =
  | nothing
  | truth(Bool)
  | number(Int)
  | text(Frozen<Text>)
  | list(Frozen<Items>)
  | function(Int)  // its position among the functions of all the lesson's programs
  | task(TaskId)

const cells_per_step = 4
const bytes_per_cell = 8
const header_cells = 2  // what an empty text or list takes

// A mistake that a running program made. It ends only the computation that made it.
pub data Mistake { message: Text }

pub fn mistake(message: Str) -> Mistake { Mistake { message } }

pub fn cells_for_bytes(count: Size) -> Int { count.ceil_div(bytes_per_cell) }

// Returns the extra steps that an operation takes to go through this many cells.
pub fn steps_for_cells(count: Int) -> Int {
  claim result == count / 4

  count / cells_per_step
}

pub fn Value.of_text(take text: Text) -> Value { :text(Frozen.of(text)) }

pub fn Value.of_list(values: [Value]) -> Value {
  claim result.cells() == 2 + values.sum(value => value.cells())

  var items = Items { values: Sequence.new(), cells: header_cells }
  for value in values { items.push(value) }
  :list(Frozen.of(items))
}

pub fn Value.cells(self) -> Int {
  match self {
    :text(text) => header_cells + cells_for_bytes(text.size)
    :list(items) => items.cells
    :nothing | :truth(_) | :number(_) | :function(_) | :task(_) => 1
  }
}

// Names the kind of value, for a message.
pub fn Value.kind(self) -> Str {
  match self {
    :nothing => "nothing"
    :truth(_) => "a truth value"
    :number(_) => "a number"
    :text(_) => "a text"
    :list(_) => "a list"
    :function(_) => "a function"
    :task(_) => "a task"
  }
}

pub fn Value.mismatch(self, expected: Str) -> Mistake {
  mistake("expected {expected}, but got {@kind()}")
}

pub fn Value.as_number(self) -> Int {
  :number(number) = self else fail @mismatch("a number")
  number
}

pub fn Value.as_truth(self) -> Bool {
  :truth(truth) = self else fail @mismatch("true or false")
  truth
}

// A list's items, and the cells that the whole list takes.
pub type Items { values: Sequence<Value>, pub readonly cells: Int }

pub fn Items.size(self) -> Int { @values.size }

pub fn Items.at(self, index: Int) -> read Value { @values.at(index) }

pub fn Items.push(edit self, value: Value) {
  @cells += value.cells()
  @values.push(value)
}

pub fn Items.remove_last(edit self) {
  @cells -= @at(@size() - 1).cells()
  @values.remove_last()
}

pub fn Items.change_at(edit self, index: Int, change: nonblocking fn(edit Value)) {
  before = @at(index).cells()
  @values.change_at(index, change)
  @cells += @at(index).cells() - before
}

// Goes through a value in the order that it's written. It doesn't recurse, because a program can
// nest lists as deeply as its storage allows.
type Walk { first: Value?, open: List<OpenList> = [] }

data OpenList { items: Frozen<Items>, next: Int = 0 }

type Visit = value(Value) | end_of_list

fn Walk.next(edit self) -> Visit? {
  var value = Value.nothing
  if @first.take() is some(first) {
    value = first
  } else {
    edit list = try @open.last()
    if list.next == list.items.size() {
      @open.pop()
      return :end_of_list
    }

    value = list.items.at(list.next)
    list.next += 1
  }

  if value is :list(items) { @open.push(OpenList { items }) }
  :value(value)
}

pub fn Value.equals(self, other: Value) -> Bool {
  if self is not :list(_) { return self == other }

  var left = Walk { first: self }, right = Walk { first: other }
  loop {
    match (left.next(), right.next()) {
      (none, none) => return true
      (some(:value(:list(_))), some(:value(:list(_)))) => {}
      (a, b) => if a != b { return false }
    }
  }
}

// Returns the value as `print` shows it. A text only has quotes when it's inside a list.
pub fn Value.display(self) -> Text {
  if self is :text(text) { text.value } else { @written() }
}

// The start of a value as it's written.
pub data Excerpt { text: Text, is_cut: Bool }

pub fn Excerpt.of(text: Str, max_bytes: Size) -> Excerpt {
  Excerpt { text: text.first_bytes(max_bytes), is_cut: text.size > max_bytes }
}

// This doesn't go through the rest of the value, so it suits work that no steps pay for.
pub fn Value.excerpt(self, max_bytes: Size) -> Excerpt {
  Excerpt.of(@written(enough: max_bytes), max_bytes)
}

// Returns the value as a program would write it, but stops once it has more than `enough` bytes.
pub fn Value.written(self, enough: Int = Int.max_value()) -> Text {
  var walk = Walk { first: self }, out = "", needs_comma = false
  while out.size <= enough and walk.next() is some(visit) {
    :value(value) = visit else {
      out.add("]")
      needs_comma = true
      continue
    }

    if needs_comma { out.add(", ") }
    needs_comma = value is not :list(_)
    match value {
      :nothing => out.add("nothing")
      :truth(truth) => out.add("{truth}")
      :number(number) => out.add_int(number)
      :text(text) => out.add(quoted(text.value))
      :list(_) => out.add("[")
      :function(_) => out.add("<function>")
      :task(_) => out.add("<task>")  // An id would give away what other programs have started.
    }
  }

  out
}

fn quoted(text: Str) -> Text {
  escaped = text.replace("\\", "\\\\").replace("\"", "\\\"").replace("\n", "\\n")
  "\"{escaped}\""
}
