// Proofs that pauses change nothing in a tree of tasks. The command never calls this code.
part of machine

// Pauses whatever has run out, and wakes it again on any allowance that holds it. The same tasks
// are then running, with the same variables, steps and storage, and each descendant has just what
// it had left of its own allowance.
pub fn resumes_as_it_stood(
  edit machine: Machine,
  wanted: Int,
  allowance: Allowance,
) -> ProofOnly<Bool> {
  claim result

  spec before = machine
  shortage = machine.meter.shortage(wanted) else return proof_only(true)
  paused = machine.chain[shortage.level]
  if machine.tasks.at(paused).life.has_ended() { panic("an ended task leaves the chain") }

  machine.pause(wanted)
  if not machine.wake(paused, allowance) {
    return proof_only(before.meter.held(shortage.level) > allowance.cells)
  }

  prove every at in shortage.level..before.chain.size { machine.chain.get(at) == before.chain[at] }

  proof_only(
    machine.chain == before.chain
      and identical(machine.seats, before.seats)
      and every at in shortage.level..before.chain.size { machine.stands_as(before, at) }
      and every at in shortage.level + 1..before.chain.size {
        machine.meter.steps_left(at) == before.meter.steps_left(at)
          and machine.meter.room(at) == before.meter.room(at)
      }
  )
}

// Whether the task at `level` has the variables, steps and storage that it had in `before`.
spec fn Machine.stands_as(self, before: Machine, level: Int) -> Bool {
  @chain.get(level) is some(id)
    and before.tasks.get(id) is some(was)
    and @tasks.get(id) is some(task)
    and task.life.stands_as(was.life)
    and task.account.steps + @meter.spent(level) == was.account.steps + before.meter.spent(level)
    and @meter.held(level) == before.meter.held(level)
}

// Whether the two machines' running tasks are alike in all that's their own: their computation,
// their children with any checks that those have under way, their steps and their seat. They may
// have any ancestors, on any allowances.
spec fn Machine.runs_the_same_as(self, other: Machine) -> Bool {
  @chain.last() is some(id)
    and other.chain.last() is some(other_id)
    and @tasks.get(id) is some(one)
    and other.tasks.get(other_id) is some(two)
    and one.life.stands_as(two.life)
    and one.account.steps + @meter.spent(@chain.size - 1)
      == two.account.steps + other.meter.spent(other.chain.size - 1)
    and one.seat == two.seat
    and identical(one.children, two.children)
    and identical(@seats, other.seats)
    and identical(@functions, other.functions)
    and every child in one.children {
      child != id
        and child != other_id
        and identical(@tasks.get(child), other.tasks.get(child))
        and if @tasks.get(child) is some(task) and task.check_under_way() is some(check) {
          identical(@tasks.get(check), other.tasks.get(check))
        } else {
          true
        }
    }
}

// No service's price or answer tells a task anything about its ancestors, its allowances or any
// task but its children and their checks, so it can't tell from them whether it has been paused.
pub proof fn serves_alike(one: Machine, other: Machine, service: Service, arguments: [Value]) {
  require one.runs_the_same_as(other)

  claim if one.extra_steps(service, arguments) returns a
      and other.extra_steps(service, arguments) returns b {
    a == b
  }

  claim if one.finding(service, arguments) returns a
      and other.finding(service, arguments) returns b {
    identical(a, b)
  }

  claim if one.finding(service, arguments) fails made {
    other.finding(service, arguments) fails same and made == same
  }
}
