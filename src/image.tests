import ./drawing { Drawing }
import ./helpers { deep_copy, developed, finished }
import ./place { Place }

const screen = Grid.new(40, 12)

test "the set is black, and what's outside it isn't" {
  image = developed(finished(Place.home(), screen), each(Palette.all))
  expect image.at(24, 12) == black and image.at(0, 0) != black
}

test "a deep view gets as wide a range of colors as a shallow one" {
  image = developed(finished(each(Place.home(), deep_copy(70)), screen))
  expect image.pixels.any(pixel => 0.0 < pixel.look.color.green < 30.0)
  expect image.pixels.any(pixel => pixel.look.color.green > 200.0)
}

test "a pan shifts the old pixels, and leaves the new edge blank" {
  before = developed(finished(Place.home(), screen))
  after = before.after([Move { right: 6, down: -4 }])
  expect after.at(10, 10) == before.at(13, 8)
  expect after.at(37, 10) == black and after.at(10, 1) == black
}

fn Pixel.agrees_with_its_counts(self) -> Bool { @look.has_black == @counts.has(no_escape) }

test "a look and its counts disagree about black only between a move and the next coloring" {
  before = developed(finished(Place.home(), screen))
  expect before.pixels.all(pixel => pixel.agrees_with_its_counts())

  var moved = before.after([Move { right: 3, levels: each(1, -1) }])
  expect not moved.pixels.all(pixel => pixel.agrees_with_its_counts())

  moved.recolor(before.coloring else panic("it has colors"))
  expect moved.pixels.all(pixel => pixel.agrees_with_its_counts())
}

test "after a move, the set is already about where it will be drawn" {
  start = Place.home().at_depth(1)
  move = each(Move { right: 10, down: -8, levels: 1 }, Move { right: 4, down: 2 })
  guess = developed(finished(start, screen)).after([move])
  actual = developed(finished(move.destination(start, screen) else panic("it's in reach"), screen))
  var misses = 0
  for n, pixel in guess.pixels {
    if pixel.look.blur < first_stride
        and pixel.look.color == black
        and actual.pixels[n].look.color != black {
      misses += 1
    }
  }

  expect guess.pixels.count(pixel => pixel.look.color == black) > 100 and misses < 10
}

test "several moves give the image that one move to the same place would" {
  (moves, move): (List<Move>, Move) = each(
    ([Move { right: 6 }, Move { down: -4 }], Move { right: 6, down: -4 }),
    (
      [Move { right: 2, levels: 1 }, Move { right: 8, down: 4 }],
      Move { right: 6, down: 2, levels: 1 },
    ),
    ([Move { levels: -1 }, Move { down: 3, levels: 3 }], Move { down: 6, levels: 2 }),
    ([Move { levels: 5000 }, Move { right: 2, levels: -5000 }], Move {}),
  )
  image = developed(finished(Place.home(), screen))
  expect image.after(moves) == image.after([move])
}

test "after zooming far in or out, any new pixel replaces what's left" {
  (levels, right) = (each(4, 64, 5000, -10, -5000), each(0, 2))
  moves = [Move { levels }, Move { right }, Move { right: -right }]
  expect developed(finished(Place.home(), screen))
    .after(moves).pixels
    .all(pixel => pixel.look.blur == first_stride)
}

test "sharp pixels outlast the coarse passes, but nothing old is left at the end" {
  move = each(Move { right: 6 }, Move { levels: 1 }, Move { levels: -1 })
  start = Place.home().at_depth(1)
  place = move.destination(start, screen) else panic("it's in reach")
  var image = developed(finished(start, screen), :ember).after([move])
  var drawing = Drawing.new(place, screen)
  carried = image.at(20, 8)
  while not drawing.is_done {
    if drawing.stride() > 2 { expect image.at(20, 8) == carried }
    drawing.advance()
    image.develop(drawing.picture, :ocean)
  }

  expect image == developed(finished(place, screen))
}

fn looks_the_same(one: Image, other: Image) -> Bool {
  every n, pixel in one.pixels {
    (pixel.look.color.green - other.pixels[n].look.color.green).abs() < 0.01
  }
}

test "a glide starts at one image and ends at the other" {
  (from, to) =
    (developed(finished(Place.home(), screen)), developed(finished(deep_copy(70), screen), :ember))
  move = each(Move { right: 14, down: -6, levels: 1 }, Move { levels: -3 }, Move {})
  expect looks_the_same(from.part_way(to, move, 0.0), from)
  expect looks_the_same(from.part_way(to, move, 1.0), to)
}
