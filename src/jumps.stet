// Shortcuts along the center's orbit.
//
// While a sample's difference d is tiny beside the center's Z, the d² in its step is lost in the
// rounding, and the step is linear: d becomes 2Z·d + offset. A run of such steps is linear too, so
// it can be taken in one jump. Deep down, that covers nearly all of an orbit.
import ./scaled { Scaled }

// A step counts as linear if d is this many bits smaller than Z.
const linear_bits = 44

// The shortest jump. The others are this times a power of 2.
pub const shortest_jump = 16

// Takes d to `slope * d + drift * offset`, provided that the exponents of d and the offset are at
// most the two limits.
pub type Jump {
  pub readonly steps: Size,
  pub readonly slope: Scaled,
  drift: Scaled,
  difference_limit: Int,
  offset_limit: Int,
}

fn Jump.one_step(center: Scaled) -> Jump {
  Jump {
    steps: 1,
    slope: center.doubled(),
    drift: Scaled(1.0, 0.0),
    difference_limit: center.exponent - linear_bits,
    offset_limit: 0,
  }
}

// Both terms of what this jump hands to the next have to be within the next one's limit.
fn Jump.then(self, next: Jump) -> Jump {
  Jump {
    steps: @steps + next.steps,
    slope: next.slope.times(@slope),
    drift: next.slope.times(@drift).plus(next.drift),
    difference_limit: min(@difference_limit, next.difference_limit - @slope.exponent),
    offset_limit: min(
      min(@offset_limit, next.offset_limit),
      next.difference_limit - @drift.exponent,
    ),
  }
}

pub fn Jump.apply(self, difference: Scaled, offset: Scaled) -> Scaled {
  @slope.times(difference).plus(@drift.times(offset))
}

// `levels[k][i]` takes `shortest_jump << k` steps, from position `1 + i * (shortest_jump << k)`.
// Position 0 is left out, since Z is 0 there.
pub type Jumps { levels: List<List<Jump>> }

pub fn Jumps.new() -> Jumps { Jumps { levels: [] } }

// Returns how many steps it is from this position to the next at which a jump may start.
pub fn steps_to_next_jump(at: Size) -> Size { shortest_jump - (at - 1).floor_mod(shortest_jump) }

// Call this each time that the orbit gains a point.
pub fn Jumps.follow(edit self, points: [Scaled]) {
  end = points.size - 1
  if end <= shortest_jump or end % shortest_jump != 1 { return }

  var jump = Jump.one_step(points[end - shortest_jump])
  for center in points[end - shortest_jump + 1..end] { jump = jump.then(Jump.one_step(center)) }

  // Every second jump of a level completes one of the next.
  for edit level in @levels {
    level.push(jump)
    if level.size % 2 == 1 { return }
    jump = level[level.size - 2].then(jump)
  }

  @levels.push([jump])
}

// Returns the longest jump of at most `most_steps` that a sample may take from this position.
pub fn Jumps.longest(
  self,
  at: Size,
  most_steps: Size,
  difference: Scaled,
  offset: Scaled,
) -> Jump? {
  if at % shortest_jump != 1 { return none }

  var best: Jump? = none, index = at / shortest_jump
  for level in @levels {
    jump = level.get(index) else break
    if jump.steps > most_steps { break }
    if difference.exponent > jump.difference_limit or offset.exponent > jump.offset_limit { break }

    best = jump
    if index % 2 == 1 { break }
    index /= 2
  }

  best
}
