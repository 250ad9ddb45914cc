import tasks
import ./helpers { finished, place_near }
import ./survey { survey }

fn flying_from(place: Place, seed: u64 = 1, size: (Cells, Cells) = (24, 8)) -> App {
  var app = App.new()
  app.fit(size.0, size.1)
  app.jump_to(place)
  app.start_autopilot(seed)
  app
}

fn next_second() -> Duration {
  _ = tasks.sleep(1s)
  Clock.now() - Moment.epoch()
}

fn App.fly_one_leg(edit self) {
  start = @place
  while @place == start { @work(next_second()) }
}

fn App.shows_a_feature(self) -> Bool {
  survey(finished(@place, @grid()).picture, 0).any(part => part.variety > 0)
}

test "the autopilot goes past floats and still has something to look at" {
  set_time_limit(120s)
  var app = flying_from(Place.home(), seed: each(1, 2, 3))
  for _ in 0..60 { app.fly_one_leg() }
  expect app.place.depth == 60 and app.grid().arithmetic(app.place) is :fixed_point
  expect app.shows_a_feature()
}

test "the autopilot backs out of a featureless view, and then dives again" {
  (re, im) = each(("-0.1", "0.1"), ("-1.0", "0.0"), ("0.6", "0.6"), ("2.9", "2.9"))
  var app = flying_from(place_near(re, im, 70))
  app.fly_one_leg()
  expect app.place.depth == 69

  for _ in 0..30 { app.fly_one_leg() }
  expect app.place.depth >= 15 and app.shows_a_feature()
}

test "the autopilot doesn't wait for ever on a view that stays black" {
  // At the cusp, no orbit is decided within millions of iterations.
  var app = flying_from(place_near("0.25", "0.0", 100), size: (4, 2))
  for _ in 0..325 { app.work(0s, fuel: 2000) }
  expect app.place.depth == 100 and not app.drawing.is_done
  app.work(0s, fuel: 2000)
  expect app.place.depth == 99
}

test "steering by hand takes over from the autopilot" {
  var app = flying_from(Place.home())
  if each(true, false) { app.pan(1, 0) } else { app.jump_to(Place.home()) }
  place = app.place
  for _ in 0..30 { app.work(next_second()) }
  expect app.place == place and app.next_work() is none
}

test "the autopilot changes the colors every 40 levels" {
  var app = flying_from(place_near("0.0", "1.0", 38))
  app.fly_one_leg()
  expect app.palette == :ocean
  for _ in 0..2 { app.fly_one_leg() }
  expect app.palette == :ember
}

test "the autopilot stops if a screen one pixel wide leads it off the edge" {
  var app = flying_from(Place.home(), size: (1, 50))
  for _ in 0..30 { app.work(next_second()) }
  expect not app.is_on_autopilot() and app.notice.contains("nothing more")
}
