type Move = pan(i32, i32) | zoom(u8)

fn after_moves(moves: [Move]) -> Place {
  var place = Place.home()
  for move in moves {
    place = match move {
      :pan(re, im) => place.moved(Offset { re, im }) else place
      :zoom(levels) => place.at_depth(place.depth + levels)
    }
  }

  place
}

test "a move of one tick is never lost, and can be undone" (moves: List<Move>) {
  start = after_moves(moves)
  next = start.moved(Offset { re: 1, im: -1 }) else return
  expect next.re != start.re and next.im != start.im
  expect next.moved(Offset { re: -1, im: 1 }) == start
}

test "zooming out and in again returns to the same place" (moves: List<Move>) {
  start = after_moves(moves)
  expect start.at_depth(0).at_depth(start.depth) == start
}

test "a trip deeper down comes back to the same view, unless it moved by even a tick" (
  moves: List<Move>,
  levels: u8,
) {
  start = after_moves(moves)
  below = start.at_depth(start.depth + levels)
  back = below.at_depth(start.depth)
  expect back.is_same_view(start) and start.is_same_view(back)
  expect below.is_same_view(start) == (levels == 0)

  for offset in [Offset { re: 1, im: 0 }, Offset { re: 0, im: -1 }] {
    beside = (below.moved(offset) else continue).at_depth(start.depth)
    expect not beside.is_same_view(start) and not start.is_same_view(beside)
  }
}

test "the center stays near the set" {
  unit = 1 << 24
  expect Place.home().moved(Offset { re: -2 * unit, im: 0 })?.re.to_float() == -2.75
  expect Place.home().moved(Offset { re: -3 * unit, im: 0 }) is none
  expect Place.home().moved(Offset { re: 0, im: 3 * unit }) is none
}
