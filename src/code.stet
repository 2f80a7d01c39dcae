// Compiled programs. An operation takes its operands from the top of the stack, and is the unit
// that steps are counted in.
import ./operators { Operator }
import ./value { Value }

pub type Op =
  | constant(Value)
  | load(slot: Int)
  | keep  // charges the top in full, as it becomes a variable
  | store(slot: Int)
  | drop(count: Int)
  | binary(Operator)
  | negate
  | invert
  | short_circuit(Bool, target: Int)  // jumps if the top is this truth value, or else drops it
  | check_truth
  | jump(target: Int, dropped: Int)
  | jump_unless(target: Int)
  | next_number(exit: Int)  // given a position and an end, pushes the position and advances it
  | call(arguments: Int)    // the function is below its arguments
  | give_back               // returns from the function

pub data Instruction { op: Op, line: Int }

pub data Function { arity: Int = 0, code: List<Instruction> = [] }
