import tasks
import ./helpers { black_percent, developed, expect_true_copy, finished, place_near }
import ./survey { survey }

fn on_autopilot_at(place: Place, seed: u64 = 1, size: (Cells, Cells) = (24, 8)) -> App {
  var app = App.new()
  app.fit(size.0, size.1)
  app.jump_to(place)
  app.start_autopilot(seed)
  app
}

fn next_second() -> Duration {
  _ = tasks.sleep(1s)
  Clock.now() - Moment.epoch()
}

// Slices are quick, so that the autopilot has time to see the picture. Other waits are skipped.
fn App.work_on(edit self, fuel: Size = slice_fuel) {
  _ = tasks.sleep(if @drawing.is_done or @glide is not none { 1s } else { 1ms })
  @work(Clock.now() - Moment.epoch(), fuel)
}

fn App.work_until_moved(edit self, fuel: Size = slice_fuel) {
  start = @place
  while @place == start { @work_on(fuel) }
}

fn App.shows_a_feature(self) -> Bool {
  survey(finished(@place, @grid()).picture, 0).any(part => part.variety > 0)
}

test "the autopilot goes past floats and still has something to look at" {
  set_time_limit(120s)
  var app = on_autopilot_at(Place.home(), seed: each(1, 2, 3))
  for _ in 0..60 { app.work_until_moved() }
  expect app.place.depth == 60 and app.grid().arithmetic(app.place) is :fixed_point
  expect app.shows_a_feature()
}

test "the autopilot backs out of a featureless view, and then dives again" {
  (re, im) = each(("-0.1", "0.1"), ("-1.0", "0.0"), ("0.6", "0.6"), ("2.9", "2.9"))
  var app = on_autopilot_at(place_near(re, im, 70))
  app.work_until_moved()
  expect app.place.depth == 69

  for _ in 0..30 { app.work_until_moved() }
  expect app.place.depth >= 15 and app.shows_a_feature()
}

test "the autopilot doesn't wait for ever on a view that stays black" {
  // At the cusp, no orbit is decided within millions of iterations.
  var app = on_autopilot_at(place_near("0.25", "0.0", 100), size: (4, 2))
  for _ in 0..325 { app.work(0s, fuel: 2000) }
  expect app.place.depth == 100 and not app.drawing.is_done
  app.work(0s, fuel: 2000)
  expect app.place.depth == 99
}

test "the autopilot backs out every eight seconds when slices are slow, as at 960 by 270" {
  var app = on_autopilot_at(Place.home().at_depth(20)), now = 0s
  for depth in [19, 17, 14, 10] {
    deadline = now + 8s
    while app.place.depth > depth {
      now += 100ms
      expect now <= deadline
      app.work(now, fuel: 2000)
    }

    expect app.place.depth == depth
  }
}

test "the autopilot gives a slow view its time, and the drawing goes on without it" {
  (depth, wait) = each((30, 5s), (100, 5s), (200, 15s))
  var app = on_autopilot_at(place_near("0.25", "0.0", depth), size: (4, 2))
  for now in [1m, 1m + wait - 1ms] { app.work(now, fuel: 1) }
  expect app.place.depth == depth

  is_stopped = each(false, true)
  if is_stopped { app.stop() }
  app.work(1m + wait, fuel: 1)
  expect app.place.depth == if is_stopped { depth } else { depth - 1 }
  expect app.next_work() == slice_gap
}

type Shallow = Int where 0 <= it <= 100
type SliceMs = Int where 10 <= it <= 1500
type SliceTimes = List<SliceMs> where 1 <= it.size <= 4

// So little fuel stands for a picture that's too large to finish.
test "down to 100 levels, nothing waits eight seconds for a picture, however long slices take" (
  depth: Shallow,
  times: SliceTimes,
  is_at_a_copy: Bool,
) {
  var app = on_autopilot_at(place_near("0.25", "0.0", depth), size: (4, 2))
  if is_at_a_copy {
    app.start_tour(1)
    app.end_flight()
  }

  var now = 1h, last_change = now, changes = 0, slices = 0
  while changes < 3 {
    (drawn, was_waiting) = (app.drawing.slices, app.activity is :awaiting_picture)
    now += 1ms * times[slices % times.size]
    slices += 1
    expect now - last_change <= 8s
    app.work(now, fuel: 1)

    // Each move starts a new drawing, even one that goes home from the top.
    if app.drawing.slices <= drawn or (was_waiting and app.activity is :resting(_)) {
      (last_change, changes) = (now, changes + 1)
    }
  }
}

// The pictures on terminals of 80 by 24 and 160 by 50, which keep two rows for the status.
const usual_size: (Cells, Cells) = (80, 22)
const large_size: (Cells, Cells) = (160, 48)

// Small slices shorten the wait for each slow view. test/run.stet waits in full.
fn App.expect_retreat_to_the_top(edit self, moves: Size) {
  for _ in 0..moves {
    before = @place.depth
    if before <= 2 { break }
    @work_until_moved(fuel: 5000)
    expect @place.depth < before
  }

  expect @place.depth <= 2
}

test "the autopilot leaves the stripe below the first view, and finds something to see" {
  set_time_limit(120s)
  var app = on_autopilot_at(Place.home().at_depth(20), seed: each(1, 2), size: usual_size)
  app.work_until_moved(fuel: 5000)
  expect app.place.depth == 19
  app.expect_retreat_to_the_top(moves: 7)

  for _ in 0..20 { app.work_until_moved() }
  expect app.place.depth >= 10 and black_percent(finished(app.place, app.grid())) < 50
}

test "the autopilot backs all the way out from far down that stripe" {
  set_time_limit(120s)
  var app = on_autopilot_at(Place.home().at_depth(30), size: each(usual_size, large_size))
  app.expect_retreat_to_the_top(moves: 8)
}

test "the autopilot backs out of a sharp view that's nearly black, but not one that's half black" {
  (depth, next_depth) = each((3, 2), (1, 2))
  var app = on_autopilot_at(Place.home().at_depth(depth), size: usual_size)
  while not app.drawing.is_done { app.work(0s) }
  app.work_until_moved()
  expect app.place.depth == next_depth
}

test "the autopilot backs out of a black view with a wedge of color" {
  set_time_limit(120s)
  var app = on_autopilot_at(place_near("-1.75", "0.0", 14), size: usual_size)
  app.work_until_moved()
  expect app.place.depth == 13
}

test "the autopilot dives toward a thin filament on a dark color" {
  var app = on_autopilot_at(place_near("0.0", "1.0", 40), size: usual_size)
  app.work_until_moved()
  expect app.place.depth == 41
}

test "steering by hand takes over from the autopilot" {
  var app = on_autopilot_at(Place.home())
  if each(true, false) { app.pan(1, 0) } else { app.jump_to(Place.home()) }
  place = app.place
  for _ in 0..30 { app.work(next_second()) }
  expect app.place == place and app.next_work() is none
}

test "the autopilot changes the colors every 40 levels" {
  var app = on_autopilot_at(place_near("0.0", "1.0", 38))
  app.work_until_moved()
  expect app.palette == :ocean
  for _ in 0..2 { app.work_until_moved() }
  expect app.palette == :ember
}

test "the autopilot stops if a screen one pixel wide leads it off the edge" {
  var app = on_autopilot_at(Place.home(), size: (1, 50))
  for _ in 0..30 { app.work(next_second()) }
  expect not app.is_on_autopilot()
    and app.notices.showing is some(notice)
    and notice.text.contains("nothing more")
}

test "the screen stays where it is when the autopilot's move is refused" {
  var app = on_autopilot_at(Place.home(), size: (1, 50)), now = 0s
  while app.is_on_autopilot() {
    now = next_second()
    app.work(now)
  }

  app.work(now + 500ms)
  expect app.shown() == app.image
}

fn touring_from(place: Place, seed: u64 = 1) -> App {
  var app = on_autopilot_at(place)
  app.start_tour(seed)
  app
}

fn App.work_until(edit self, is_there: fn(App) -> Bool) {
  while not is_there(self) { @work_on() }
}

test "a tour dives ten levels, flies to a copy, waits for its picture, rests and goes on" {
  set_time_limit(120s)
  var app = touring_from(place_near("0.0", "1.0", 5), seed: each(1, 2))
  app.work_until(it => not it.is_on_autopilot())
  expect app.activity is :searching(_, _) and app.place.depth == 15

  app.work_until(it => it.activity is :flying(_))
  app.go_to_copy(next_second())
  (place, period) = (app.place, app.period else panic("it isn't at a copy"))
  expect_true_copy(place, period)

  // However many slices that takes, the rest is yet to come.
  while not app.drawing.is_done {
    expect app.activity is :awaiting_picture
    app.work_on()
  }

  start = next_second()
  for time in [0s, 1s, 2999ms] { app.work(start + time) }
  expect app.activity is :resting(_) and app.place == place
  app.work(start + 3s)
  expect app.is_on_autopilot()

  app.work_until(it => not it.is_on_autopilot())
  expect app.place.depth == place.depth + 10 and app.is_on_tour()
}

test "a tour doesn't search a view that the autopilot would back out of" {
  var app = touring_from(Place.home())
  app.arrive(place_near("0.6", "0.6", 10), none)
  app.work_until(it => not it.is_on_autopilot())
  expect app.activity is :searching(_, _) and app.place.depth < 10 and app.shows_a_feature()
}

test "a tour starts again from the whole set if the periods are too high" {
  set_time_limit(120s)

  // The lowest period here is about 2,100, which m would fly to.
  var app = touring_from(place_near("0.0", "1.0", 2620))
  app.work_until(it => it.activity is :searching(_, _))
  while app.activity is :searching(_, _) { app.work(0s) }
  expect app.place == Place.home() and app.is_on_tour()

  app.work_until(it => it.activity is :searching(_, _))
  expect app.place.depth == 10
}

test "a tour doesn't wait for ever for a slow picture" {
  var app = touring_from(place_near("0.25", "0.0", 100))
  app.end_flight()
  for _ in 0..326 { app.work(0s, fuel: 2000) }
  expect app.activity is :resting(_) and not app.drawing.is_done
}

type Small = Int where 1 <= it <= 6
type Step = Int where -2 <= it <= 2

type Action =
  | pan(Step, Step)
  | zoom(Step)
  | jump(depth: u8)
  | resize(Small, Small)
  | recolor
  | start_autopilot
  | go_to_copy
  | start_tour
  | work(slices: Small)

type Actions = List<Action> where it.size <= 12

test "whatever came before, the screen ends up as a new drawing of the place" (actions: Actions) {
  var app = App.new(), grid = Grid.new(5, 2)
  app.fit(5, 2)
  for action in actions {
    match action {
      :pan(right, down) => app.pan(right, down)
      :zoom(levels) => app.steer(Move { levels })
      :jump(depth) => app.jump_to(place_near("0.0", "1.0", depth))
      :resize(columns, rows) => {
        app.fit(columns, rows)
        grid = Grid.new(columns, rows)
      }
      :recolor => app.next_palette()
      :start_autopilot => app.start_autopilot(1)
      :go_to_copy => app.go_to_copy(next_second())
      :start_tour => app.start_tour(1)
      :work(slices) => for _ in 0..2 * slices { app.work(next_second()) }
    }
  }

  app.stop()
  while app.next_work() is not none { app.work(next_second()) }

  drawing = finished(app.place, grid)
  expect app.drawing.picture == drawing.picture and app.shown() == developed(drawing, app.palette)
}
