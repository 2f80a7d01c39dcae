// Opens a level for each pair of steps and cells, outermost first.
fn nested(allowances: [(Int, Int)]) -> Meter {
  var meter = Meter.new()
  for (steps, cells) in allowances { meter.enter(Allowance { steps, cells }, 0) }
  meter
}

test "a child can't spend more than its owner has" {
  var meter = nested([(10, 0), (Int.max_value(), Int.max_value())])
  expect meter.pay(25) == 10
  expect meter.shortage(0) == Shortage { level: 0, resource: :steps }
  expect meter.leave().steps == 10 and meter.leave().steps == 10
}

test "of the levels that run out of steps together, the outermost pauses" {
  var meter = nested([(11, 0), (10, 0), (50, 0), (10, 0)])
  expect meter.pay(9) == 9 and meter.shortage(0) is none
  expect meter.pay(9) == 1
  expect meter.shortage(0) == Shortage { level: 1, resource: :steps }
}

test "a huge request pauses the outermost of the levels with the least room" {
  var meter = nested([(9, 100), (9, 40), (9, 70), (9, 40)])
  expect not meter.hold(1_000_000)
  expect meter.shortage(1_000_000) == Shortage { level: 1, resource: :memory }
}

test "an owner's peak includes its child's" {
  var meter = nested([(9, 100)])
  expect meter.hold(10)
  meter.enter(Allowance { steps: 5, cells: 50 }, 4)
  expect meter.hold(30) and meter.hold(-20)
  expect meter.leave()
    == Usage { steps: 0, cells: 14, peak_cells: 34, rest: Allowance { steps: 5, cells: 50 } }
  expect meter.leave().peak_cells == 40
}
