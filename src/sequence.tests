// A run of pushes or pops is long enough to add or remove a level of the tree.
type Step = push(u8) | pop(u8) | set(u16)

fn items_of(sequence: Sequence<Int>) -> List<Int> {
  List.filled_by(sequence.size, index => sequence.at(index))
}

test "a sequence agrees with a plain list, and its copies never change" (steps: List<Step>) {
  var sequence = Sequence.new<Int>(), model = List<Int>(), next = 0
  for step in steps {
    before = copy sequence
    model_before = copy model
    match step {
      :push(count) => for _ in 0..count {
        next += 1
        sequence.push(next)
        model.push(next)
      }
      :pop(count) => for _ in 0..min(Int(count), model.size) {
        sequence.remove_last()
        model.pop()
      }
      :set(at) => if model.size > 0 {
        sequence.change_at(Int(at) % model.size, item => item = -item)
        model[Int(at) % model.size] *= -1
      }
    }

    expect items_of(sequence) == model and items_of(before) == model_before
  }
}

test "a sequence grows through five levels and shrinks to nothing" {
  var sequence = Sequence.new<Int>()
  for n in 0..70_000 { sequence.push(n) }
  for n in reverse 0..70_000 {
    expect sequence.at(n) == n and sequence.at(n / 2) == n / 2
    sequence.remove_last()
  }

  expect sequence == Sequence.new<Int>()
}
