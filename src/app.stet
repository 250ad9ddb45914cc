// The explorer's state, and what the viewer can do to it. It knows nothing about the terminal.
import ./drawing { Drawing, slice_fuel }
import ./flight { next_leg }
import ./glide { Glide, frame_time }
import ./grid { Cells, Grid, samples_per_pixel }
import ./image { Image }
import ./movement { Move }
import ./notices { Board }
import ./palette { Palette }
import ./pilot { Course, Pilot, dive_toward, slices_to_wait, time_to_wait }
import ./place { Place }
import ./search { Search, is_wanted }
import ./small_copy { Period, SmallCopy, max_period }
import ./tour { Tour, longest_period, rest_time }

// Keys are read in the gap between two slices of work.
pub const slice_gap = 1ms

// A long dive would look much the same throughout in one set of colors.
const levels_per_palette = 40

// A search has to give up within 20 seconds, and this leaves time for a slow last slice.
const search_time = 18s

const no_copy_notice = "No small copy found here."
const edge_notice = "There's nothing more out there."

// What moves the viewer, apart from their own steering. A tour goes through all but the first in
// turn, and only a tour has the last two. A flight is the way down to a copy that a search found.
pub type Activity =
  | idle
  | autopilot(Pilot)
  | searching(Search, deadline: Duration)
  | flying(SmallCopy)
  | awaiting_picture
  | resting(until: Duration)

// What the image has yet to catch up with. After a jump or a change of colors, it's `useless`.
type Lag = up_to_date | behind(List<Move>) | useless

// `move` is none for a jump.
fn Lag.after(take self, move: Move?) -> Lag {
  step = move else return :useless
  match take self {
    :up_to_date => :behind([step])
    :behind(moves) => :behind(moves + [step])
    :useless => :useless
  }
}

// `period` is that of the copy that the viewer is at. `drawn_since` is when the drawing had its
// first slice.
pub type App {
  pub readonly place: Place,
  pub readonly period: Period? = none,
  pub readonly activity: Activity = :idle,
  pub readonly drawing: Drawing,
  pub readonly image: Image,
  pub notices: Board = Board.new(),
  drawn_since: Duration? = none,
  lag: Lag = :up_to_date,
  palette: Palette = :ocean,
  tour: Tour? = none,
  glide: Glide? = none,
}
  // Whatever the viewer has done, what's being drawn is the place that they're at.
  claim @drawing.place() == @place

  // A search is of the picture that they're looking at.
  claim if @activity is :searching(under_way, _) {
    under_way.place == @place and under_way.grid == @drawing.picture.grid
  }

  // A flight never passes its copy's level, and at that level it's on the heart.
  claim if @activity is :flying(target) {
    @place.depth < target.place.depth or (@place == target.place and @period == target.period)
  }

// It has one cell until `fit` is called.
pub fn App.new() -> App {
  grid = Grid.new(1, 1)
  App { place: Place.home(), drawing: Drawing.new(Place.home(), grid), image: Image.blank(grid) }
}

pub fn App.grid(self) -> Grid { @drawing.picture.grid }

// Starts the picture again if this isn't its size already.
pub fn App.fit(edit self, columns: Cells, rows: Cells) {
  claim @place == old @place and @grid() == Grid.new(columns, rows)

  grid = Grid.new(columns, rows)
  if grid == @grid() { return }

  @drawing = Drawing.new(@place, grid)
  @drawn_since = none
  @image = Image.blank(grid)
  @lag = :up_to_date
  @glide = none
  if edit @activity is :searching(under_way, _) {
    under_way = Search.new(@place, grid, under_way.longest)
  }
}

spec fn App.is_after_a_copy(self) -> Bool { @activity is :searching(_, _) | :flying(_) }
spec fn App.is_stopped(self) -> Bool { @activity is :idle and not @is_on_tour() }

// Whether what's going on could carry on from this place. A search is tied to the view that it
// began in, and a flight has to end on its copy.
spec fn App.can_carry_on_at(self, place: Place, period: Period?) -> Bool {
  match @activity {
    :searching(_, _) => false
    :flying(target) =>
      place.depth < target.place.depth or (place == target.place and period == target.period)
    else => true
  }
}

// Whatever was being drawn is abandoned. `move` is the way there, or none for a jump.
fn App.arrive(edit self, take place: Place, move: Move?, period: Period? = none) {
  proved require @can_carry_on_at(place, period)

  @drawing = Drawing.new(place, @grid())
  @drawn_since = none
  @lag = @lag.after(move)
  @place = place
  @period = period
  @glide = none
  @notices.leave_view()
}

// Arrives at once, and lets the screen follow smoothly. A jump is shown as a fade.
fn App.glide_to(edit self, take place: Place, move: Move?, now: Duration, period: Period? = none) {
  proved require @can_carry_on_at(place, period)

  @arrive(place, move, period)

  // The image shows the last view until it catches up.
  @glide = Glide.new(@image, move else Move {}, now)
  @catch_up()
}

// Brings the image up to date, in one go however many keys it has missed.
pub fn App.catch_up(edit self) {
  match replace(edit @lag, :up_to_date) {
    :up_to_date => {}
    :behind(moves) => @image = @image.after(moves)
    :useless => {
      @image = Image.blank(@grid())
      @image.develop(@drawing.picture, @palette)
    }
  }
}

// Keys can come faster than a large image can be made or colored, so a key mustn't do either.
spec fn leaves_pixels_alone() -> Bool {
  Image.blank never called and Image.after never called and Image.develop never called
}

pub fn App.jump_to(edit self, place: Place, period: Period? = none) {
  claim @place == place and @period == period and @grid() == (old self).grid()
  claim @is_stopped()
  claim leaves_pixels_alone()

  @stop()
  @arrive(place, none, period)
}

pub fn App.steer(edit self, move: Move) {
  claim @is_stopped()
  claim if @place != old @place { @period is none }
  claim leaves_pixels_alone()

  @stop()
  place = move.destination(@place, @grid()) else return @notices.post(:answer, edge_notice)
  @arrive(place, move)
}

// Moves about an eighth of the picture's height for each step.
pub fn App.pan(edit self, right: Int, down: Int) {
  step = @image.height.ceil_div(8) * samples_per_pixel
  @steer(Move { right: right * step, down: down * step })
}

pub fn App.next_palette(edit self) {
  claim leaves_pixels_alone()

  @palette = @palette.next()
  @lag = :useless
  @notices.post(:answer, "Colors: {@palette.name}")
}

pub fn App.is_on_autopilot(self) -> Bool { @activity is :autopilot(_) }
pub fn App.is_on_tour(self) -> Bool { @tour is not none }
pub fn App.stop(edit self) { (@activity, @tour) = (:idle, none) }

pub fn App.start_autopilot(edit self, seed: u64) {
  (@activity, @tour) = (:autopilot(Pilot.new(seed)), none)
}

pub fn App.start_tour(edit self, seed: u64) {
  @tour = Tour.new(seed)
  @start_dive(@place.depth)
}

fn App.start_dive(edit self, from_depth: Size) {
  if edit @tour is some(route) { @activity = :autopilot(route.set_off(from_depth)) }
}

// Starts a search, or skips to the end of the flight that one led to.
pub fn App.go_to_copy(edit self, now: Duration) {
  claim if (old @activity) is :flying(target) {
    @place == target.place and @period == target.period and not @is_after_a_copy()
  } else {
    @place == old @place and @activity is :searching(_, _)
  }

  claim leaves_pixels_alone()

  if @activity is :flying(target) { return @skip_to(target) }
  if @activity is :searching(_, _) and not @is_on_tour() { return }

  @stop()
  @start_search(max_period, now)
}

fn App.skip_to(edit self, target: SmallCopy) {
  @end_flight()
  if @place != target.place { @arrive(target.place, none) }
  @period = target.period
  @glide = none
}

fn App.end_flight(edit self) {
  @activity = if @is_on_tour() { :awaiting_picture } else { :idle }
}

fn App.start_search(edit self, longest: Period, now: Duration) {
  @notices.withdraw(no_copy_notice)
  @activity = :searching(Search.new(@place, @grid(), longest), now + search_time)
}

pub fn App.shown(self) -> read Image {
  if @glide is some(under_way) { under_way.shown } else { @image }
}

// Returns which sample of the viewer's place is shown at this point of the screen. Both are counted
// from the center, and they differ during a glide.
pub fn App.sample_shown_at(self, right: Int, down: Int) -> (Int, Int) {
  if @glide is some(under_way) { under_way.sample_shown_at(right, down) } else { (right, down) }
}

// Returns how soon to call `work`, or none if there's nothing to do.
pub fn App.next_work(self) -> Duration? {
  if not @drawing.is_done or @lag is not :up_to_date { return slice_gap }
  match @activity {
    :idle => if @glide is none { none } else { frame_time }
    :autopilot(_) | :flying(_) | :awaiting_picture | :resting(_) => frame_time
    :searching(_, _) => slice_gap
  }
}

// Whether the autopilot, or a tour at a copy, has waited long enough for the picture.
fn App.has_seen_enough(self, now: Duration) -> Bool {
  // Down to 100 levels, five seconds of drawing are enough, on any terminal.
  claim if @place.depth <= 100 and @drawn_since is some(start) and now - start >= 5s { result }

  waited = now - (@drawn_since else now)
  @drawing.is_done
    or @drawing.slices >= slices_to_wait(@place.depth)
    or waited >= time_to_wait(@place.depth)
}

// Whether the autopilot has arrived at this view, and has seen enough of it.
spec fn App.is_autopilot_due(self, now: Duration) -> Bool {
  @is_on_autopilot()
    and (if @glide is some(last) { last.is_over(now) } else { true })
    and @has_seen_enough(now)
}

// Whether the viewer is where this course leads. A dive that would leave the set too far behind
// stops the autopilot instead, and nothing else does.
spec fn App.has_followed(self, course: Course, from: Place, grid: Grid) -> Bool {
  match course {
    :dive(part) => if dive_toward(part, grid).destination(from, grid) is some(to) {
      @is_on_autopilot() and @place == to and @place.depth == from.depth + 1
    } else {
      not @is_on_autopilot() and @place == from
    }
    :back_out(levels) => @is_on_autopilot()
      and (@place.re, @place.im) == (from.re, from.im)
      and @place.depth == from.depth - levels
    :go_home => @is_on_autopilot() and @place == Place.home()
  }
}

// A tour that's deep enough searches a view in place of diving from it.
spec fn App.has_searched_instead(self, course: Course, from: Place) -> Bool {
  course is :dive(_)
    and @place == from
    and @tour is some(route)
    and route.is_deep_enough
    and @activity is :searching(under_way, _)
    and under_way.longest == 2000
}

// Does one short slice of work.
pub fn App.work(edit self, now: Duration, fuel: Size = slice_fuel) {
  proved require fuel <= slice_fuel

  // Once the viewer has stopped everything, nothing moves them or starts again.
  claim if (old self).is_stopped() { @is_stopped() and @place == old @place }

  // Nothing that goes on by itself takes away the warning that a save failed.
  claim @notices.keeps_warning_of(old @notices)

  // A search only moves them by setting off for a copy that it was to look for, or on a tour, by
  // going home.
  claim if (old @activity) is :searching(under_way, _) {
    if @activity is :flying(target) {
      is_wanted(target, old @place, (old self).grid(), under_way.longest)
        and @place.depth == (old @place).depth + 1
    } else {
      @place == old @place or (@is_on_tour() and @place == Place.home())
    }
  }

  // A flight goes down a level at a time, and ends on its copy, with that period.
  claim if (old @activity) is :flying(target) {
    if @activity is :flying(same) {
      same == target and (@place == old @place or @place.depth == (old @place).depth + 1)
    } else {
      @place == target.place and @period == target.period
    }
  }

  // Only a flight takes the viewer deeper from a picture that's mostly black.
  claim if (old @drawing).picture.is_mostly_black() and @activity is not :flying(_) {
    @place.depth <= (old @place).depth
  }

  // Nor does the autopilot stay there. It goes up, or home if it's at the top.
  claim if (old self).is_autopilot_due(now) and (old @drawing).picture.is_mostly_black() {
    @place.depth < (old @place).depth or @place == Place.home()
  }

  // When it's due, it decides from this view, and makes that move. Nothing else moves the viewer,
  // apart from a search or a flight.
  claim if (old self).is_autopilot_due(now) {
    any Pilot.decide(_, seen, depth) returned course {
      identical(seen, old @drawing)
        and depth == (old @place).depth
        and (@has_followed(course, old @place, (old self).grid())
          or @has_searched_instead(course, old @place))
    }
  } else if not (old self).is_after_a_copy() {
    @place == old @place
      and (@is_on_autopilot() == (old self).is_on_autopilot() or (old @activity) is :resting(_))
  }

  @catch_up()
  if @glide is some(last) and last.is_over(now) {
    if not @drawing.is_done { last.land(edit @image) }
    @glide = none
  }

  // A search shares the slice with the drawing, so the keys wait no longer for both.
  share = if @activity is :searching(_, _) and not @drawing.is_done {
    fuel.ceil_div(2)
  } else {
    fuel
  }

  if @glide is none { @carry_on(now, share) }
  if not @drawing.is_done {
    @drawn_since = @drawn_since else now
    @drawing.advance(share)
    @image.develop(@drawing.picture, @palette)
  }

  if edit @glide is some(under_way) { under_way.update(@image, now) }
}

fn App.carry_on(edit self, now: Duration, fuel: Size) {
  match @activity {
    :idle => {}
    :autopilot(_) => if @has_seen_enough(now) { @step_autopilot(now) }
    :searching(_, _) => @step_search(now, fuel)
    :flying(target) => if @place.depth < target.place.depth {
      @step_flight(target, now)
    } else {
      @end_flight()
    }
    :awaiting_picture => if @has_seen_enough(now) { @activity = :resting(now + rest_time) }
    :resting(until) => if now >= until { @start_dive(@place.depth) }
  }
}

fn App.step_search(edit self, now: Duration, fuel: Size) {
  :searching(under_way, deadline) = edit @activity else return

  // It runs on one core, so it gets the fuel of several lanes.
  if now < deadline and under_way.advance(8 * fuel) is :searching { return }

  target = under_way.best else {
    @notices.post(:report, no_copy_notice)
    return if @is_on_tour() { @start_new_route(now) } else { @stop() }
  }

  @notices.make_way()
  @step_flight(target, now)
}

fn App.start_new_route(edit self, now: Duration) {
  proved require @is_on_tour()

  home = Place.home()
  @start_dive(home.depth)
  @glide_to(home, none, now)
}

// Sets off on the first or next level of a flight.
fn App.step_flight(edit self, target: SmallCopy, now: Duration) {
  (move, place) = next_leg(target, @place, @grid())
  period: Period? = if place == target.place { target.period } else { none }
  @activity = :flying(target)
  @glide_to(place, move, now, period)
}

// Decides where to go from this view, and sets off.
fn App.step_autopilot(edit self, now: Duration) {
  claim if (old self).is_on_autopilot() and (old @drawing).picture.is_mostly_black() {
    @place.depth < (old @place).depth or @place == Place.home()
  }

  claim if (old self).is_on_autopilot() {
    any Pilot.decide(_, seen, depth) returned course {
      identical(seen, old @drawing)
        and depth == (old @place).depth
        and (@has_followed(course, old @place, (old self).grid())
          or @has_searched_instead(course, old @place))
    }
  }

  // A glide only shows a move that was really made. The way home is just a fade.
  claim if (old @glide) is none and @glide is some(started) {
    started.move.destination(old @place, (old self).grid()) == @place
      or (started.move == Move {} and @place == Place.home())
  }

  :autopilot(pilot) = edit @activity else return
  course = pilot.decide(@drawing, @place.depth)
  if edit @tour is some(route) {
    route.pass(@place.depth)
    if route.is_deep_enough and course is :dive(_) { return @start_search(longest_period, now) }
  }

  move = match course {
    :dive(part) => dive_toward(part, @grid())
    :back_out(levels) => Move { levels: -levels }
    :go_home => return @glide_to(Place.home(), none, now)
  }

  place = move.destination(@place, @grid()) else {
    @notices.post(:report, edge_notice)
    return @stop()
  }

  @glide_to(place, move, now)
  if course is :dive(_) and @place.depth % levels_per_palette == 0 { @palette = @palette.next() }
}
