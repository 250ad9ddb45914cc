// Draws a view from coarse to fine, in slices that are short enough to go between keystrokes.
//
// Each pass halves the distance between samples. After a pass, the limit on iterations is doubled
// for as long as that uncovers more, and the undecided orbits carry on from where they stopped.
import ./deep_orbit { deep_rounds }
import ./grid { Grid }
import ./orbit { iterate }
import ./picture { Picture, Sample, first_stride }
import ./place { Place }
import ./plane { Plane, Probe }
import ./reference { Reference }

// The samples are dealt out to this many lanes, which the cores share.
const lane_count = 32

// A lane's work in one slice, which takes a millisecond or two.
pub const slice_fuel = 400_000

// What it costs to start an orbit and store its result.
const probe_fuel = 100

const first_limit = 256

// A point that hasn't escaped after this many iterations is drawn as inside.
pub const max_limit = 1 << 23

// `next` numbers the lane's next sample in this pass, `resuming` has the orbits to carry on with,
// and `found` has the results that aren't in the picture yet.
type Lane {
  next: Size,
  resuming: List<Probe> = [],
  undecided: List<Probe> = [],
  found: List<(Int, Int, Sample)> = [],
}

// One sweep over every `stride`th sample of every `stride`th row.
type Pass { stride: Size, columns: Size, size: Size }

fn Pass.new(grid: Grid, stride: Size) -> Pass {
  columns = grid.width.ceil_div(stride)
  Pass { stride, columns, size: columns * grid.height.ceil_div(stride) }
}

// Returns none if an earlier pass took that sample.
fn Pass.sample(self, number: Size) -> (Int, Int)? {
  (column, row) = (number % @columns, number / @columns)
  if @stride < first_stride and column % 2 == 0 and row % 2 == 0 { return none }
  (column * @stride, row * @stride)
}

fn Lane.has_work(self, pass: Pass) -> Bool { @next < pass.size or not @resuming.is_empty() }

fn Lane.next_probe(edit self, plane: Plane, pass: Pass) -> Probe? {
  if @resuming.pop() is some(probe) { return probe }
  (x, y) = try pass.sample(replace(edit @next, @next + lane_count))
  plane.probe(x, y)
}

// The work that's been done on samples so far, in float iterations.
spec fn work_done() -> Int { iterate.calls.size + 12 * deep_rounds() }

fn Lane.work(edit self, plane: Plane, pass: Pass, limit: Size, allowance: Size) {
  proved require allowance <= 400_000

  // However slow the orbits are and however high the limit, it stops when its fuel runs out.
  claim work_done() <= allowance + 50

  var fuel: Int = allowance
  while fuel > 0 and @has_work(pass) {
    invariant work_done() <= allowance - max(fuel, -50)

    var probe = @next_probe(plane, pass) else continue
    match plane.run(edit probe, limit, edit fuel) {
      :escaped(count) => @found.push((probe.x, probe.y, :escaped(count)))
      :inside => @found.push((probe.x, probe.y, :inside))
      :undecided => @undecided.push(probe)
      :paused => @resuming.push(probe)
    }

    fuel -= probe_fuel
  }
}

// `late_escapes` counts the samples that needed more than half of the limit.
pub type Drawing {
  pub readonly picture: Picture,
  pub readonly limit: Size = first_limit,
  pub readonly is_done: Bool = false,
  pub readonly slices: Size = 0,
  plane: Plane,
  pass: Pass,
  lanes: List<Lane>,
  escapes: Size = 0,
  late_escapes: Size = 0,
}
  claim @plane.grid == @picture.grid and @lanes.size <= 32

// The place that its samples are taken around.
pub spec fn Drawing.place(self) -> Place { @plane.place }

pub fn Drawing.new(place: Place, grid: Grid) -> Drawing {
  claim result.place() == place and result.picture.grid == grid

  Drawing {
    picture: Picture.new(grid),
    plane: Plane.new(place, grid),
    pass: Pass.new(grid, first_stride),
    lanes: List.filled_by(lane_count, next => Lane { next }),
  }
}

// The distance between the samples that are being taken now.
pub fn Drawing.stride(self) -> Size { @pass.stride }

// Does one slice of the work.
pub fn Drawing.advance(edit self, fuel: Size = slice_fuel) {
  proved require fuel <= 400_000
  claim @place() == (old self).place() and @picture.grid == (old @picture).grid

  // The center's orbit gets one turn, and no more than its share of fuel.
  claim Reference.extend.calls.size <= 1
  claim before Reference.extend(_, _, allowance) { allowance <= 8 * fuel }

  if @is_done { return }

  @slices += 1

  // The center's orbit is worked out on one core, so it gets the fuel of several lanes.
  @plane.prepare(@limit, 8 * fuel)
  if not @plane.is_ready(@limit) { return }

  @lanes.parallel_each((_, edit lane) => lane.work(@plane, @pass, @limit, fuel))
  @collect_results()
  if not @lanes.any(lane => lane.has_work(@pass)) { @finish_pass() }
}

fn Drawing.collect_results(edit self) {
  for edit lane in @lanes {
    for (x, y, sample) in lane.found {
      @picture.set(x, y, sample)
      if sample is :escaped(count) {
        @escapes += 1
        if count > F64(@limit / 2) { @late_escapes += 1 }
      }
    }

    lane.found.clear()
  }
}

fn Drawing.finish_pass(edit self) {
  if @needs_higher_limit() {
    @limit *= 2
    @late_escapes = 0
    for edit lane in @lanes { swap(edit lane.resuming, edit lane.undecided) }
    return
  }

  // If these were blacked out any sooner, a deep view would flash black while its limit rose.
  for lane in @lanes {
    for probe in lane.undecided { @picture.set(probe.x, probe.y, :inside) }
  }

  @picture.blur = @pass.stride
  if @pass.stride > 1 {
    @pass = Pass.new(@picture.grid, @pass.stride / 2)
    for first, edit lane in @lanes { lane.next = first }
  } else {
    @is_done = true
    @lanes.clear()
  }
}

// More iterations are worth it if a noticeable share of the samples is undecided, and either the
// last doubling let a fair number escape, or the escapes have hardly begun, as happens deep down.
// That's so if there are none, and also if at least half of them are late, however few they are.
fn Drawing.needs_higher_limit(self) -> Bool {
  undecided = @lanes.sum(lane => lane.undecided.size)
  @limit < max_limit
    and undecided * 500 > @pass.size
    and (@late_escapes * 500 > @pass.size or @late_escapes * 2 >= @escapes)
}
