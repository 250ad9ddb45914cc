import ./helpers { deep_copy, finished }
import ./place { Place }

fn developed(place: Place, palette: Palette) -> Image {
  grid = Grid.new(40, 12)
  var image = Image.blank(grid)
  image.develop(finished(place, grid).picture, palette)
  image
}

test "the set is black, and what's outside it isn't" {
  image = developed(Place.home(), each(Palette.all))
  expect image.at(24, 12) == black and image.at(0, 0) != black
}

test "a deep view gets as wide a range of colors as a shallow one" {
  image = developed(each(Place.home(), deep_copy(70)), :ocean)
  expect image.pixels.any(pixel => 0.0 < pixel.green < 30.0)
  expect image.pixels.any(pixel => pixel.green > 200.0)
}
