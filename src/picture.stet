// What's known so far about each sample of a view.
import ./grid { Grid, samples_per_pixel }

// The first pass takes one sample in this many each way, and each later pass halves the stride.
pub const first_stride = 16

// A point that didn't escape within the limit on iterations counts as inside.
pub type Sample = unknown | inside | escaped(F64)

// `blur` is the stride of the last pass that was finished, or of the first if none was. `samples`
// is empty until one is known, so a view that's only passed through costs nothing.
pub type Picture { pub readonly grid: Grid, pub blur: Size = first_stride, samples: List<Sample> }
  where samples.is_empty() or samples.size == grid.size()

pub fn Picture.new(grid: Grid) -> Picture { Picture { grid, samples: [] } }

pub fn Picture.set(edit self, x: Int, y: Int, sample: Sample) {
  if @samples.is_empty() { @samples = List.filled(@grid.size(), :unknown) }
  @samples[y * @grid.width + x] = sample
}

pub fn Picture.at(self, x: Int, y: Int) -> Sample {
  if @samples.is_empty() { :unknown } else { @samples[y * @grid.width + x] }
}

// Until a sample is known, the corner of the smallest block around it that has one stands in.
pub fn Picture.best_at(self, x: Int, y: Int) -> Sample {
  var stride = 1
  while stride <= first_stride {
    sample = @at(x & -stride, y & -stride)
    if sample is not :unknown { return sample }
    stride *= 2
  }

  :unknown
}

pub fn Picture.pixel_samples(self, x: Int, y: Int) -> [Sample; 4] {
  (left, top) = (x * samples_per_pixel, y * samples_per_pixel)
  [
    @best_at(left, top),
    @best_at(left + 1, top),
    @best_at(left, top + 1),
    @best_at(left + 1, top + 1),
  ]
}

// Whether at least four fifths of it is inside the set, or hasn't been seen to escape. A coarse
// block counts for all the samples that it stands in for, as it does on the screen.
pub fn Picture.is_mostly_black(self) -> Bool {
  var black = 0
  for y in 0..@grid.height {
    for x in 0..@grid.width {
      if @best_at(x, y) is :inside | :unknown { black += 1 }
    }
  }

  5 * black >= 4 * @grid.size()
}
