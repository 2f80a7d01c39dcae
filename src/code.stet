// Compiled programs. An operation takes its operands from the top of the stack, and is the unit
// that steps are counted in.
import ./operators { Operator }
import ./value { Value }

pub type Op =
  | constant(Value)
  | binary(Operator)
  | negate
  | invert
  | short_circuit(Bool, target: Int)  // jumps if the top is this truth value, or else drops it
  | check_truth
  | give_back  // returns from the function

pub data Instruction { op: Op, line: Int }

pub data Function { arity: Int = 0, code: List<Instruction> = [] }
