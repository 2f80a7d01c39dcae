// The numbers that `random` gives. They're fixed by the seed, so that a lesson can be repeated.
import ./value { mistake }

const multiplier = 48_271
const modulus = 2_147_483_647
const max_sides = 1_000_000

pub type Seed = Int where 1 <= it < modulus, "must be from 1 to 2,147,483,646"

pub const default_seed = 1

// A sequence of numbers. Its current value is the seed of the rest.
pub type Dice { pub readonly current: Seed }

pub fn Dice.new(seed: Seed) -> Dice { Dice { current: seed } }

// Returns a number from 0 to `sides` - 1.
pub fn Dice.roll(edit self, sides: Int) -> Int {
  claim succeeds == (1 <= sides <= 1_000_000)
  claim if succeeds { 0 <= result < sides }
  claim if succeeds { @follows(old self) and result == @current % sides } else { self == old self }

  if sides < 1 or sides > max_sides {
    fail mistake("expected a number from 1 to {max_sides.with_commas()}, but got {sides}")
  }

  @current = @current * multiplier % modulus
  @current % sides
}

// Whether just one number has been drawn since `before`.
pub spec fn Dice.follows(self, before: Dice) -> Bool {
  @current == before.current * 48_271 % 2_147_483_647
}
