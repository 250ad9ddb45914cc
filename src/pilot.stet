// The autopilot's decisions.
import random { Rng }
import ./drawing { Drawing }
import ./grid { Grid }
import ./movement { Move }
import ./survey { Part, survey }

pub type Course = dive(Part) | back_out(levels: Size) | go_home

// `setbacks` is how many featureless views have been met lately. Each one makes the next retreat
// longer, so the pilot can't go in and out of one dead end for ever.
pub fn choose(parts: [Part], depth: Size, setbacks: Size) -> Course {
  // It dives exactly when there's a feature, and then into a part that no other beats.
  claim (result is :dive(_)) == parts.any(part => part.variety > 0)
  claim if result is :dive(chosen) {
    parts.has(chosen) and every part in parts { part.variety <= chosen.variety }
  }

  // Otherwise it really does back out, and goes home only if there's no level left above.
  claim if result is :back_out(levels) { 1 <= levels <= depth }
  claim if result is :go_home { depth == 0 }

  if parts.max_by(part => part.variety) is some(best) and best.variety > 0 { return :dive(best) }
  if depth == 0 { :go_home } else { :back_out(min(setbacks + 1, depth)) }
}

// The next view is half as wide, so it's on the screen if its center is within a quarter of that.
spec fn is_as_near_as_can_be(center: Int, target: Int, samples: Int) -> Bool {
  4 * center.abs() <= samples and (target - center).abs() == max(target.abs() - samples / 4, 0)
}

// Zooms in as near to this part as it can without leaving what's on the screen.
pub fn dive_toward(part: Part, grid: Grid) -> Move {
  claim result.levels == 1
  claim is_as_near_as_can_be(result.right, part.right, grid.width)
  claim is_as_near_as_can_be(result.down, part.down, grid.height)

  (across, down) = (grid.width / 4, grid.height / 4)
  Move { right: part.right.clamp(-across, across), down: part.down.clamp(-down, down), levels: 1 }
}

// `daring` is how many iterations each level may add before a spot counts as too slow. It's drawn
// by lot, which sends each dive a different way. `dead_end` is the depth of the deepest one lately.
pub type Pilot { rng: Rng, daring: Size, setbacks: Size = 0, dead_end: Size = 0 }

fn draw_daring(edit rng: Rng) -> Size { 20 + rng.below(100) }

pub fn Pilot.new(seed: u64) -> Pilot {
  var rng = random.new(seed)
  daring = draw_daring(edit rng)
  Pilot { rng, daring }
}

fn Pilot.allowance(self, depth: Size) -> Size { @daring * (depth + 2) }

pub fn Pilot.decide(edit self, drawing: Drawing, depth: Size) -> Course {
  // It dives exactly when the picture has a varied part and isn't mostly black.
  claim (result is :dive(_))
    == (not drawing.picture.is_mostly_black()
      and survey(drawing.picture, (old self).allowance(depth)).any(part => part.variety > 0))

  // No part of the picture beats the one that it dives into.
  claim if result is :dive(chosen) {
    survey(drawing.picture, (old self).allowance(depth)).has(chosen)
      and every part in survey(drawing.picture, (old self).allowance(depth)) {
        part.variety <= chosen.variety
      }
  }

  // Otherwise it backs out by a level for each setback, counting this one, or as far as it can.
  claim if result is not :dive(_) { @setbacks == old @setbacks + 1 }
  claim if result is :back_out(levels) { levels == min(@setbacks, depth) and levels >= 1 }
  claim if result is :go_home { depth == 0 }

  // A sliver of color has edges too, but following it would keep the screen black.
  picture = drawing.picture
  parts = if picture.is_mostly_black() { [] } else { survey(picture, @allowance(depth)) }
  course = choose(parts, depth, @setbacks)
  if course is not :dive(_) {
    @setbacks += 1
    @dead_end = max(@dead_end, depth)
    @daring = draw_daring(edit @rng)
  } else if depth >= @dead_end {
    (@setbacks, @dead_end) = (0, 0)
  }

  course
}

// It waits for the sharp picture, but some take hours, so it gives each a few seconds' work. Deep
// views get more, since their numbers are longer.
const usual_slices = 300
const levels_per_extra_slice = 4

pub fn slices_to_wait(depth: Size) -> Size { usual_slices + depth / levels_per_extra_slice }

// Slices take far longer on a large or slow terminal, so the wait is limited in time too.
const usual_wait = 5s
const levels_with_usual_wait = 100
const extra_wait_per_level = 100ms

pub fn time_to_wait(depth: Size) -> Duration {
  usual_wait + extra_wait_per_level * max(depth - levels_with_usual_wait, 0)
}
