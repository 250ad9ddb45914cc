// The colors for escape times.
import ./picture { Picture }

// Each part runs from 0 to 255.
pub data Color { red: F32, green: F32, blue: F32 }

pub const black = Color { red: 0.0, green: 0.0, blue: 0.0 }

// Returns the color that's this share of the way to `other`.
pub fn Color.toward(self, other: Color, share: F64) -> Color {
  part = F32(share)
  Color {
    red: @red + (other.red - @red) * part,
    green: @green + (other.green - @green) * part,
    blue: @blue + (other.blue - @blue) * part,
  }
}

fn Color.of_hex(code: Int) -> Color {
  Color { red: F32(code >> 16), green: F32((code >> 8) & 255), blue: F32(code & 255) }
}

// Each is a ring of colors that starts dark. None has black, which is kept for the set itself.
pub table Palette | ring: [Int; 8] {
  ocean           | [0x060a30, 0x123c8c, 0x2f9bd6, 0xe6f8ff, 0xffc63a, 0xe8590c, 0x8f1d4e, 0x37125e]
  ember           | [0x1c0620, 0x6b0f3c, 0xd8362a, 0xffa526, 0xfff6cf, 0x58c4b8, 0x1d6088, 0x1a1f52]
  forest          | [0x04201c, 0x0d5c48, 0x5cb548, 0xf4f7b0, 0xe8a24a, 0xb8405e, 0x5a2a7a, 0x16204a]
  orchid          | [0x140a38, 0x4b1d95, 0xc63ab8, 0xffc2dd, 0xffffff, 0x5ee0e8, 0x1a7fb8, 0x12306e]
  silver          | [0x14161c, 0x3c424e, 0x8a92a0, 0xf4f6fa, 0xc0b8a8, 0x857c6c, 0x504a42, 0x2a2826]
}

pub fn Palette.next(self) -> Palette { Palette.all[(Int(self) + 1) % Palette.all.size] }

// Fits the colors to a view, whose escape times may be 3 to 30 or 90,000 to 90,200. `lowest` is the
// least of them, and most are within `spread` of it. It isn't fitted if nothing has escaped.
pub type Exposure { lowest: F64, spread: F64, is_fitted: Bool = true }

// Only the coarser samples count, so the colors hold still while the picture sharpens.
const exposure_stride = 4

// A view that hardly varies isn't stretched to look as if it did.
const least_spread = 2.0

pub fn Exposure.of(picture: Picture) -> Exposure {
  var counts = List<F64>()
  for y in 0..picture.grid.height by exposure_stride {
    for x in 0..picture.grid.width by exposure_stride {
      if picture.best_at(x, y) is :escaped(count) { counts.push(count) }
    }
  }

  counts.sort_by(count => count)
  lowest = counts.first()
    else return Exposure { lowest: 0.0, spread: least_spread, is_fitted: false }

  Exposure { lowest, spread: max(counts[counts.size * 3 / 4] - lowest, least_spread) }
}

// At least three quarters of the escape times are no higher than this.
pub fn Exposure.upper_quartile(self) -> F64 { @lowest + @spread }

// The colors change ever more slowly toward the set, where escape times shoot up.
pub fn Exposure.position(self, count: F64) -> F64 {
  3.0 * (1.0 + max(count - @lowest, 0.0) / @spread).ln()
}

// Gives each escape time its color.
pub type Coloring { exposure: Exposure, ring: [Color; 8] }

pub fn Coloring.of(picture: Picture, palette: Palette) -> Coloring {
  var ring = [black; 8]
  for n, code in palette.ring { ring[n] = Color.of_hex(code) }
  Coloring { exposure: Exposure.of(picture), ring }
}

pub fn Coloring.is_fitted(self) -> Bool { @exposure.is_fitted }

pub fn Coloring.color(self, count: F64) -> Color {
  // This counts the ring's colors, and goes round and round.
  position = @exposure.position(count)
  whole = position.to_int() else panic("an escape time is finite")
  @ring[whole % @ring.size].toward(@ring[(whole + 1) % @ring.size], position - F64(whole))
}

// Returns the coloring that's this share of the way to `other`.
pub fn Coloring.toward(self, other: Coloring, share: F64) -> Coloring {
  (from, to) = (@exposure, other.exposure)
  exposure = Exposure {
    lowest: from.lowest + (to.lowest - from.lowest) * share,
    spread: from.spread + (to.spread - from.spread) * share,
  }

  var ring = @ring
  for n, edit color in ring { color = color.toward(other.ring[n], share) }
  Coloring { exposure, ring }
}
