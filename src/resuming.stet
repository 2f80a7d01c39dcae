// Proofs that pauses change nothing in a tree of tasks. The command never calls this code.
part of machine

// Pauses whatever has run out, and wakes it again on any allowance that holds it. The same tasks
// are then running, with the same variables, steps and storage, and each descendant has just what
// it had left of its own allowance.
pub fn resumes_as_it_stood(
  edit machine: Machine,
  wanted: Int,
  allowance: Allowance,
) -> ProofOnly<Bool> {
  claim result

  spec before = machine
  shortage = machine.meter.shortage(wanted) else return proof_only(true)
  paused = machine.chain[shortage.level]
  if machine.tasks.at(paused).life is not :unfinished(_) { panic("an ended task leaves the chain") }

  machine.pause(wanted)
  spec aside = machine
  if not machine.wake(paused, allowance) {
    return proof_only(before.meter.held(shortage.level) > allowance.cells)
  }

  prove every at in shortage.level..before.chain.size { machine.chain.get(at) == before.chain[at] }

  proof_only(
    machine.chain == before.chain
      and identical(machine.seats, before.seats)
      and every at in shortage.level..before.chain.size { machine.stands_as(before, at) }
      and every at in shortage.level + 1..before.chain.size {
        machine.meter.steps_left(at) == before.meter.steps_left(at)
          and machine.meter.room(at) == before.meter.room(at)
      }
  )
}

spec fn Machine.stands_as(self, before: Machine, level: Int) -> Bool {
  @chain.get(level) is some(id)
    and before.tasks.get(id) is some(was)
    and @tasks.get(id) is some(task)
    and task.life.stands_as(was.life)
    and task.account.steps + @meter.spent(level) == was.account.steps + before.meter.spent(level)
    and @meter.held(level) == before.meter.held(level)
}
