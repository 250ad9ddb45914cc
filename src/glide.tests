import ./drawing { Drawing }
import ./grid { Grid }
import ./helpers { developed, finished, place_near }
import ./orbit { FloatOrbit }
import ./palette { Color, Palette }
import ./place { Place }

const screen = Grid.new(80, 22)

// Works out the escape time at this many samples from a place's center.
fn escape_time(place: Place, right: F64, down: F64) -> F64? {
  spacing = F64(screen.pitch).ldexp(-place.tick_shift())
  c = (place.re.to_float() + right * spacing, place.im.to_float() - down * spacing)
  var orbit = FloatOrbit(c), fuel = 1000
  if orbit.run(1000, edit fuel) is :escaped(count) { count } else { none }
}

// The pixels that are well away from the set, in order of their escape times.
fn Glide.smooth_pixels(self, from: Place) -> List<(F64, Color)> {
  var pixels = List<(F64, Color)>()
  midway = @move.midway(@share())
  for y in 1..43 {
    for x in 1..79 {
      (right, down) = midway.in_old_view(F64(2 * x) - 79.5, F64(2 * y) - 43.5)
      count = escape_time(from, right, down) else continue
      is_smooth = [(-3.0, 0.0), (3.0, 0.0), (0.0, -3.0), (0.0, 3.0)].all(step => {
        escape_time(from, right + step.0, down + step.1) is some(other)
          and other.is_near(count, 0.3)
      })

      if is_smooth { pixels.push((count, @shown.at(x, y))) }
    }
  }

  pixels.sorted_by(pixel => pixel.0)
}

fn difference(a: Color, b: Color) -> F32 {
  max((a.red - b.red).abs(), max((a.green - b.green).abs(), (a.blue - b.blue).abs()))
}

test "an escape time has one color in a frame, inside the smaller view and out" {
  set_time_limit(120s)
  (start, move) = each(
    (Place.home(), Move { right: 20, down: -22, levels: 1 }),
    (place_near("-0.5", "0.7", 2), Move { right: -40, down: -10, levels: 1 }),
    (place_near("-0.1", "0.95", 4), Move { levels: -1 }),
  )
  from = developed(finished(start, screen))
  end = move.destination(start, screen) else panic("it's in reach")

  // The new view may have new colors, and may be a pass short of replacing the old one's pixels.
  var to = from.after([move]), drawing = Drawing.new(end, screen)
  stride = each(1, if move.levels > 0 { 4 } else { 2 })
  while drawing.picture.blur > stride { drawing.advance() }
  to.develop(drawing.picture, each(Palette.ocean, Palette.ember))

  var glide = Glide.new(from, move, 0s)
  for frame in [3, 14, 25] {
    glide.update(to, frame_time * frame)
    pixels = glide.smooth_pixels(start)
    expect pixels.size > 200
    for n in 1..pixels.size {
      (one, next) = (pixels[n - 1], pixels[n])
      if next.0 - one.0 < 0.01 { expect difference(one.1, next.1) < 12.0 }
    }
  }
}

test "a view that has nothing drawn yet doesn't show as a black box" {
  from = developed(finished(place_near("0.6", "0.6", 8), screen))
  var glide = Glide.new(from, Move { levels: 1 }, 0s)
  glide.update(Image.blank(screen), frame_time * 25)
  expect difference(glide.shown.at(40, 22), from.at(40, 22)) < 1.0
}

test "a move beyond the edge of the view leaves no black corners" {
  from = developed(finished(place_near("0.6", "0.6", 8), screen))
  var glide = Glide.new(from, Move { right: 50, down: -28, levels: 1 }, 0s)
  glide.update(from, frame_time * 14)
  expect glide.shown.at(each(0, 79), each(0, 43)).blue > 40.0
}

test "the colors don't jump back if the new view isn't sharp when a glide ends" {
  (from, move) =
    (developed(finished(Place.home(), screen)), Move { right: 20, down: -22, levels: 1 })
  var to = from.after([move]), glide = Glide.new(from, move, 0s)
  var drawing =
    Drawing.new(move.destination(Place.home(), screen) else panic("it's in reach"), screen)
  drawing.advance()
  to.develop(drawing.picture, :ember)
  glide.update(to, frame_time * (frame_count - 1))
  expect difference(glide.shown.at(70, 5), to.at(70, 5)) > 20.0
  glide.land(edit to)
  expect difference(glide.shown.at(70, 5), to.at(70, 5)) < 10.0
}
