// When a tour leaves off diving to look for a copy, and the lots that vary its route.
import random { Rng }
import ./pilot { Pilot }

const levels_per_dive = 10

// Higher periods draw slowly.
pub const longest_period = 2000

pub const rest_time = 3s

// It stays deep enough once it has been to `goal`, even if the autopilot then backs out.
pub type Tour { rng: Rng, pub readonly goal: Int, pub readonly is_deep_enough: Bool = false }

pub fn Tour.new(seed: u64) -> Tour { Tour { rng: random.new(seed), goal: levels_per_dive } }

// Begins a dive from this depth, and returns the autopilot for it.
pub fn Tour.set_off(edit self, depth: Size) -> Pilot {
  claim @goal == depth + 10 and not @is_deep_enough

  (@goal, @is_deep_enough) = (depth + levels_per_dive, false)
  Pilot.new(@rng.next())
}

pub fn Tour.pass(edit self, depth: Size) {
  if depth >= @goal { @is_deep_enough = true }
}
