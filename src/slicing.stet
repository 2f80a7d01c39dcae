// A proof that pauses change nothing in a computation. The command never calls this code.
part of computation

// How far one try at an operation got, and what it left.
data Tried { progress: Progress, computation: Computation, meter: Meter, steps: Int }

type Progress = went_on | stopped(Stop) | mistaken(Mistake) | stalled

fn tried(take computation: Computation, functions: [Function], take meter: Meter) -> Tried {
  before = meter.clock
  progress: Progress = {
    stop = computation.try_operation(functions, edit meter)
    if stop is some(reason) { :stopped(reason) } else { :went_on }
  } catch failure {
    match failure {
      Mistake(made) => :mistaken(made)
      Stalled(_) => :stalled
    }
  }

  Tried { progress, computation, steps: meter.clock - before, meter }
}

// What the claims take the next operation to cost. This checks `steps_for`, so it mustn't call it.
fn Computation.price(self, functions: [Function]) -> Int {
  op = @instruction(functions).op
  if @passes_over(op) { return 0 }
  1 + match op {
    :binary(operator) => operator.extra_steps(@stack.peek(1), @stack.peek(0))
    :index => lists.scanning_steps(@stack.peek(1))
    :length => lists.scanning_steps(@stack.peek(0))
    :to_text => @stack.peek(0).cells() / 4
    else => 0
  }
}

// Whether the operation is part of a call of a variable, but it's the builtin that will be called.
fn Computation.passes_over(self, op: Op) -> Bool {
  op is :load_callee(slot) | :call_instead(slot, _)
    and @stack.slots[@frame.base + slot].value is not :function(_)
}

// No operation is carried out until its whole price has been paid.
pub proof fn is_paid_for(computation: Computation, functions: [Function], meter: Meter) {
  claim if tried(computation, functions, meter) returns got {
    if got.progress is :went_on | :stopped(:finished) | :mistaken(_) {
      got.steps == (computation.owed else computation.price(functions))
    }
  }
}

// What an operation does depends neither on the meter, nor on how much of it was paid for earlier.
proof fn ends_alike(
  fresh: Computation,
  owed: Int?,
  functions: [Function],
  one: Meter,
  other: Meter,
) {
  require fresh.owed is none
  require owed is none or fresh.instruction(functions).op is not :service(_, _)

  claim if tried(Computation { ..fresh, owed }, functions, one) returns a
      and tried(fresh, functions, other) returns b {
    if a.progress is not :stalled and b.progress is not :stalled {
      identical(a.progress, b.progress) and identical(a.computation, b.computation)
    }
  } by {
    // Without this first split, the proof takes ten times as long.
    cases fresh.passes_over(fresh.instruction(functions).op)
    cases fresh.instruction(functions).op
  }
}

// Runs a computation twice. One run makes each try on a different meter, which may be in any state,
// so it can be paused anywhere, and any number of times in one operation. The other runs on `whole`
// for as long as that needs no pause. After each operation, they have the same variables, position,
// answer or mistake, and have spent the same steps.
pub fn slices_agree(
  start: Computation,
  functions: [Function],
  slices: [Meter],
  take whole: Meter,
) -> ProofOnly<Bool> {
  require not start.is_priced()

  claim result

  var sliced = copy start, unpaused = copy start
  spec var lead = 0  // how many more steps the sliced run has spent
  spec var agree = true
  for slice in slices {
    invariant agree and identical(unpaused, Computation { ..sliced, owed: none })

    // Partway through an operation, the sliced run is ahead by just what it has paid so far.
    invariant if sliced.owed is some(owed) {
      unpaused.instruction(functions).op is not :service(_, _)
        and lead == unpaused.price(functions) - owed
    } else {
      lead == 0
    }

    proof ends_alike(unpaused, sliced.owed, functions, slice, whole)
    got = tried(sliced, functions, slice)
    spec lead += got.steps
    if got.progress is not :stalled {
      expected = tried(unpaused, functions, whole)
      if expected.progress is :stalled { break }

      spec lead -= expected.steps
      spec agree = agree
        and identical(got.progress, expected.progress)
        and identical(got.computation, expected.computation)
        and lead == 0
      if got.progress is not :went_on { break }
      unpaused = expected.computation
      whole = expected.meter
    }

    sliced = got.computation
  }

  proof_only(agree)
}
