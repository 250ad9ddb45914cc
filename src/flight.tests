import ./helpers { place_near }
import ./place { Offset }
import ./search { Search }

fn copy_of_period_three() -> SmallCopy {
  var search = Search.new(Place.home(), Grid.new(80, 22), 3)
  while search.advance(1 << 30) is :searching {}
  search.best else panic("it wasn't found")
}

type Levels = Int where 2 <= it <= 5

test "from anywhere in the picture, the heart stays on the screen and ends at the center" (
  size: (u8, u8),
  spot: (u16, u16),
  levels: Levels,
) {
  (target, screen) = (copy_of_period_three(), Grid.new(1 + size.0 % 100, 1 + size.1 % 30))

  // The heart is between two samples, and may be next to the edge.
  ticks = screen.offset(1 + spot.0 % (screen.width - 1), 1 + spot.1 % (screen.height - 1))
  offset = Offset { re: screen.pitch * 2 / 5 - ticks.re, im: -screen.pitch * 2 / 5 - ticks.im }
  var place = target.place.at_depth(5 - levels).moved(offset) else return
  for _ in 0..levels {
    (move, next) = next_leg(target, place, screen)
    spacing = F64(screen.pitch).ldexp(-place.tick_shift())
    right = (target.place.re.to_float() - place.re.to_float()) / spacing
    down = place.im.to_float() / spacing
    for frame in 0..=10 {
      midway = move.midway(F64(frame) / 10.0)
      (left, top) = midway.in_old_view(-F64(screen.width / 2), -F64(screen.height / 2))
      (far, bottom) = midway.in_old_view(F64(screen.width / 2), F64(screen.height / 2))
      expect left < right < far and top < down < bottom
    }

    // The glide shows the move that's made, to the nearest sample.
    expect ((next.re.to_float() - place.re.to_float()) / spacing).is_near(F64(move.right), 0.5)
    expect ((place.im.to_float() - next.im.to_float()) / spacing).is_near(F64(move.down), 0.5)
    place = next
  }

  expect place == target.place
}

test "the next view stays inside this one if there's time" {
  (move, _) = next_leg(copy_of_period_three(), place_near("0.0", "0.7", 0), Grid.new(80, 22))
  expect move == Move { right: -40, down: 22, levels: 1 }
}
