// The smooth way from one view to the next, for the autopilot or a flight. It's only a matter of
// what's shown: the viewer's place is the new view from the start, and that's drawn meanwhile.
import ./image { Image }
import ./movement { Move }
import ./palette { Coloring }

pub const frame_time = 33ms
pub const frame_count = 28

// Times are measured from the program's start. `first_colors` is none if there were none to see.
pub type Glide {
  pub readonly shown: Image,
  from: Image,
  pub readonly move: Move,
  start: Duration,
  first_colors: Coloring?,
  frame: Int = 0,
}

pub fn Glide.new(from: Image, move: Move, start: Duration) -> Glide {
  Glide { shown: from, from, move, start, first_colors: from.coloring }
}

pub fn Glide.is_over(self, now: Duration) -> Bool { now - @start >= frame_time * frame_count }

// A frame changes every cell, so the terminal gets a new one only when it's due.
pub fn Glide.update(edit self, to: Image, now: Duration) {
  require not @is_over(now)

  frame = (now - @start).ms() / frame_time.ms()
  if frame == @frame { return }

  @frame = frame
  colors = @colors_on_the_way(to) else {
    @shown = @from.part_way(to, @move, @share())
    return
  }

  // Colors are fitted to each view, so in its own, the smaller would show as a box.
  var ahead = copy to
  ahead.recolor(colors)
  @from.recolor(colors)
  @shown = @from.part_way(ahead, @move, @share())
}

// Returns none if each image keeps its own, as in a fade from one place to another.
fn Glide.colors_on_the_way(self, to: Image) -> Coloring? {
  if @move == Move {} { return none }

  first = @first_colors else return to.coloring
  first.toward(to.coloring else first, @share())
}

// What's left of the old view in `to` keeps the colors that the glide ended in.
pub fn Glide.land(self, edit to: Image) {
  if @move != Move {} and (to.coloring else @first_colors) is some(colors) { to.recolor(colors) }
}

fn Glide.share(self) -> F64 { F64(@frame) / F64(frame_count) }

// Returns the sample of the new view that's nearest to what's shown at this point of the screen.
pub fn Glide.sample_shown_at(self, right: Int, down: Int) -> (Int, Int) {
  (x, y) = @move.midway(@share()).in_new_view(F64(right), F64(down))
  (nearest(x), nearest(y))
}

fn nearest(samples: F64) -> Int {
  samples.round().to_int() else panic("a glide covers a few screens")
}
