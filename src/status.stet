// The words that describe a view.
import ./app { App }
import ./fixed { word_bits }
import ./place { Place }

const digits_per_bit = 2.0.log10()

pub fn magnification(place: Place) -> Text {
  if place.depth < 20 { return "×{(1 << place.depth).with_commas()}" }

  // The first digits are cut off and not rounded, so that 9.99 doesn't become 10.0.
  power = F64(place.depth) * digits_per_bit
  tenths = (10.0.pow(power - power.floor()) * 10.0).floor()
  "×{(tenths / 10.0).to_fixed(1)}e{power.floor()}"
}

// How many decimal places it takes to find this view's center cell again.
pub fn useful_places(place: Place) -> Size {
  digits = (F64(place.depth) * digits_per_bit).to_int() else panic("a depth fits an Int")
  digits + 4
}

pub fn coordinates(place: Place, most_places: Size) -> Text {
  places = min(useful_places(place), most_places)
  more = if places < useful_places(place) { "…" } else { "" }
  "{place.re.decimal(places)}{more} {place.im.decimal(places)}{more}i"
}

// The arithmetic and the iterations, from the fullest way to put them to the shortest.
fn workings(app: App) -> List<Text> {
  bits = "{app.place.words_needed() * word_bits}-bit"
  (arithmetic, short): (Text, Text) = match app.grid().arithmetic(app.place) {
    :float(_) => ("floats", "floats")
    :fixed_point => ("{bits} fixed point", bits)
  }

  iterations = "{app.drawing.limit.with_commas()} iterations"
  ["{arithmetic}  {iterations}  ", "{short}  {iterations}  ", "{short}  "]
}

fn progress(app: App) -> Str {
  if app.is_on_tour() { return "tour" }

  match app.activity {
    :autopilot(_) => return "pilot"
    :searching(_, _) => return "search"
    :flying(_) => return "flight"
    :idle | :awaiting_picture | :resting(_) => if app.drawing.is_done { return "sharp" }
  }

  match app.drawing.stride() {
    1 => "●●●●○"
    2 => "●●●○○"
    4 => "●●○○○"
    8 => "●○○○○"
    else => "○○○○○"
  }
}

// A flight's last view is the copy's, but it hasn't arrived until that glide is over.
fn period(app: App) -> Text {
  if app.period is some(count) and app.activity is not :flying(_) { "period {count}  " } else { "" }
}

// A terminal cuts off the end of a long line, so the workings give way to the coordinates.
pub fn line(app: App, columns: Size) -> Text {
  start = "{progress(app)}  {magnification(app.place)}  {period(app)}"
  end = coordinates(app.place, 8)
  room = columns - start.char_count() - end.char_count()
  middle = workings(app).first_where(words => words.char_count() <= room) else return start + end
  start + middle + end
}

expect magnification(Place.home().at_depth(10)) == "×1,024"
expect magnification(Place.home().at_depth(20)) == "×1.0e6"
expect magnification(Place.home().at_depth(93)) == "×9.9e27"
expect magnification(Place.home().at_depth(4000)) == "×1.3e1204"
expect coordinates(Place.home(), 6) == "-0.7500 +0.0000i"
expect coordinates(Place.home().at_depth(50), 6) == "-0.750000… +0.000000…i"
