// Places for the scripts to start or end at, spelled as the file of bookmarks has them.
import io

pub const bookmark_file: Path = "dive-bookmarks.json"

// The coordinates are in quarters.
pub data Spot { re: Int, im: Int = 0, depth: Size }

// Each coordinate has this many words of fraction.
pub fn Spot.json_field(self, words: Size) -> Text {
  (re, im) = (coordinate(@re, words), coordinate(@im, words))
  "\"place\":\{\"re\":{re},\"im\":{im},\"depth\":{@depth}}"
}

fn coordinate(quarters: Int, words: Size) -> Text {
  fraction = "{quarters.floor_mod(4) << 50}{",0".repeat(words - 1)}"
  "\{\"whole\":{quarters.floor_div(4)},\"fraction\":[{fraction}]}"
}

// It may have a word to spare, as a place does after zooming out.
pub fn Spot.save_as_only_bookmark(self) {
  place = @json_field(words: @depth / 52 + 3)
  io.save(bookmark_file, `{"bookmarks":[{"saved":"2027-01-01T00:00:00Z",` + place + `}]}`)
}
