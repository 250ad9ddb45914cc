// The way down to a copy, a level at a time.
import ./grid { Grid }
import ./movement { Move }
import ./place { Place }
import ./small_copy { SmallCopy }

// The heart is brought to the center within this many levels.
const centering_levels = 4

// Returns how many samples to move toward a heart that's `target` samples off, where `half` is the
// distance to the picture's edge. A glide looks best if the next view is inside this one, so it
// only goes further than that if the heart couldn't otherwise be centered in time.
fn step_toward(target: Int, half: Size, levels_left: Size) -> Int {
  require levels_left >= 1

  // What's left of the way is doubled by the zoom, and is still in the picture.
  claim target == result or 2 * (target - result).abs() < half
  claim if levels_left == 1 or target.abs() <= half / 2 { result == target }

  later_levels = min(levels_left, centering_levels) - 1
  slack = (half - half.ceil_div(1 << later_levels)) / 2
  target.sign() * max(min(target.abs(), half / 2), target.abs() - slack)
}

// Returns the move to show, and where it ends. Once the heart is within half a sample of that, it
// ends exactly on the heart.
pub fn next_leg(target: SmallCopy, from: Place, grid: Grid) -> (Move, Place) {
  require from.depth < target.place.depth
  claim result.0.levels == 1 and result.1.depth == from.depth + 1
  claim if from.depth + 1 == target.place.depth { result.1 == target.place }

  (right, down) = target.seen_from(from, grid) else panic("the heart was in the picture")
  levels_left = target.place.depth - from.depth
  move = Move {
    right: step_toward(right, grid.width / 2, levels_left),
    down: step_toward(down, grid.height / 2, levels_left),
    levels: 1,
  }

  if (move.right, move.down) == (right, down) {
    return (move, target.place.at_depth(from.depth + 1))
  }

  (move, move.destination(from, grid) else panic("it's on the way to a point of the set"))
}
