// What the operators do to values.
import ./value { Value, mistake, steps_for_cells }

pub table Operator | symbol: Str {
  add              | "+"
  subtract         | "-"
  multiply         | "*"
  divide           | "/"
  remainder        | "%"
  equal            | "=="
  unequal          | "!="
  less             | "<"
  at_most          | "<="
  greater          | ">"
  at_least         | ">="
}

// Returns the steps that `apply` takes beyond its first. Joining lists takes one for each new item.
pub fn Operator.extra_steps(self, left: Value, right: Value) -> Int {
  match (self, right) {
    (:add, :text(_)) => steps_for_cells(left.cells() + right.cells())
    (:add, :list(items)) => items.size()
    else => steps_for_cells(min(left.cells(), right.cells()))
  }
}

pub fn Operator.apply(self, left: Value, right: Value) -> Value {
  if left is :number(a) and right is :number(b) { return @on_numbers(a, b) }

  match (self, left, right) {
    (:equal, _, _) => :truth(left.equals(right))
    (:unequal, _, _) => :truth(not left.equals(right))
    (:add, :text(a), :text(b)) => Value.of_text(a.value + b.value)
    (:add, :list(a), :list(b)) => {
      var joined = copy a.value
      for at in 0..b.size() { joined.push(b.at(at)) }
      :list(Frozen.of(joined))
    }
    (:less, :text(a), :text(b)) => :truth(a.value < b.value)
    (:at_most, :text(a), :text(b)) => :truth(a.value <= b.value)
    (:greater, :text(a), :text(b)) => :truth(a.value > b.value)
    (:at_least, :text(a), :text(b)) => :truth(a.value >= b.value)
    else => fail mistake("can't use {@symbol} on {left.kind()} and {right.kind()}")
  }
}

// Division rounds down, so a remainder has the divisor's sign.
fn Operator.on_numbers(self, a: Int, b: Int) -> Value {
  if self is :divide | :remainder and b == 0 { fail mistake("can't divide by zero") }

  match self {
    :add => number_from(a.checked_add(b))
    :subtract => number_from(a.checked_sub(b))
    :multiply => number_from(a.checked_mul(b))
    :divide => if b == -1 { negate(:number(a)) } else { :number(a.floor_div(b)) }
    :remainder => :number(if b == -1 { 0 } else { a.floor_mod(b) })
    :equal => :truth(a == b)
    :unequal => :truth(a != b)
    :less => :truth(a < b)
    :at_most => :truth(a <= b)
    :greater => :truth(a > b)
    :at_least => :truth(a >= b)
  }
}

fn number_from(result: Int?) -> Value {
  :number(result else fail mistake("the number is too large"))
}

pub fn negate(value: Value) -> Value { number_from(Int(0).checked_sub(value.as_number())) }
