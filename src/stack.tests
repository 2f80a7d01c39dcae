import ./meter { Allowance }

test "a change that doesn't fit is refused, and says how much it wants" {
  var meter = Meter.new(), stack = Stack.of([])
  meter.enter(Allowance { steps: 0, cells: 6 }, 0)
  list = Value.of_list([:nothing, :nothing, :nothing])
  stack.replace(edit meter, 0, Slot.owned(list))
  stack.replace(edit meter, 0, Slot.borrowed(list))
  expect meter.cells == 6
  expect stack.replace(edit meter, 1, Slot.owned(list)) fails Stalled { wanted: 4 }

  stack.update(edit meter, 1, 0, 1, value => value = :number(7))
  expect stack.top_values(1) == [Value.number(7)] and meter.cells == 1
  stack.drop(edit meter, 1)
  expect meter.cells == 0
}
