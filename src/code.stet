// Compiled programs. An operation takes its operands from the top of the stack, and is the unit
// that steps are counted in.
import ./lists { Change }
import ./operators { Operator }
import ./value { Value }

pub type Op =
  | constant(Value)
  | load(slot: Int)
  | keep  // charges the top in full, as it becomes a variable
  | store(slot: Int)
  | drop(count: Int)
  | binary(Operator)
  | negate
  | invert
  | short_circuit(Bool, target: Int)  // jumps if the top is this truth value, or else drops it
  | check_truth
  | jump(target: Int, dropped: Int)
  | jump_unless(target: Int)
  | next_number(exit: Int)  // given a position and an end, pushes the position and advances it
  | next_item(exit: Int)    // given a list or a text and a position, pushes the item there
  | make_list(count: Int)
  | index
  | change(Change, slot: Int, indexes: Int)  // takes the indexes, and then an operand
  | length
  | to_text
  | service(Service, arguments: Int)
  | call(arguments: Int)  // the function is below its arguments
  | give_back             // returns from the function
  // A call of a name that's both a builtin's and a variable's is compiled both ways. These two are
  // passed over, and cost nothing, unless the variable at `slot` holds a function.
  | load_callee(slot: Int)
  | call_instead(slot: Int, arguments: Int)  // returns to after the builtin, which comes next
  | refuse(message: Frozen<Text>)            // stands for a builtin that can't take those arguments

pub type ArgumentCount = exactly(Int) | at_least(Int)

pub fn ArgumentCount.least(self) -> Int {
  match self {
    :exactly(count) | :at_least(count) => count
  }
}

// The builtins that only work on values.
pub table Primitive | arguments: ArgumentCount {
  len               | :exactly(1)
  text              | :exactly(1)
  push              | :exactly(2)
  pop               | :exactly(1)
}

// The builtins that the machine carries out.
pub table Service | arguments: ArgumentCount {
  print           | :at_least(0)
  start           | :at_least(1)
  run             | :exactly(3)
  discard         | :exactly(1)
  status          | :exactly(1)
  answer          | :exactly(1)
  problem         | :exactly(1)
  steps           | :exactly(1)
  memory          | :exactly(1)
  line            | :exactly(1)
  variables       | :exactly(1)
  name            | :exactly(1)
  output          | :exactly(1)
  my_steps        | :exactly(0)
  random          | :exactly(1)
}

// `scope` is the newest variable that's in scope, as a position in the function's `variables`.
pub data Instruction { op: Op, line: Int, scope: Int? }

// `outer` is the variable that was the newest in scope before this one.
pub data Variable { name: Frozen<Text>, slot: Int, outer: Int? }

pub data Function { arity: Int = 0, code: List<Instruction> = [], variables: List<Variable> = [] }
