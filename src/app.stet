// The explorer's state, and what the viewer can do to it. It knows nothing about the terminal.
import ./drawing { Drawing }
import ./grid { Cells, Grid }
import ./image { Image }
import ./movement { Move }
import ./palette { Palette }
import ./place { Place }

// `notice` is a message to show for a moment.
pub type App {
  pub readonly place: Place,
  pub readonly drawing: Drawing,
  pub readonly image: Image,
  pub notice: Text = "",
  palette: Palette = :ocean,
}

// It has one cell until `fit` is called.
pub fn App.new() -> App {
  grid = Grid.new(1, 1)
  App { place: Place.home(), drawing: Drawing.new(Place.home(), grid), image: Image.blank(grid) }
}

pub fn App.grid(self) -> Grid { @drawing.picture.grid }

// Starts the picture again if this isn't its size already.
pub fn App.fit(edit self, columns: Cells, rows: Cells) {
  grid = Grid.new(columns, rows)
  if grid == @grid() { return }

  @drawing = Drawing.new(@place, grid)
  @image = Image.blank(grid)
}

// Whatever was being drawn is abandoned.
pub fn App.jump_to(edit self, take place: Place) {
  @drawing = Drawing.new(place, @grid())
  @image = Image.blank(@grid())
  @place = place
}

pub fn App.steer(edit self, move: Move) {
  place = move.destination(@place, @grid()) else {
    @notice = "There's nothing more out there."
    return
  }

  image = @image.after(move)
  @jump_to(place)
  @image = image
}

// Moves about an eighth of the picture's height for each step.
pub fn App.pan(edit self, right: Int, down: Int) {
  pixels = @image.height.ceil_div(8)
  @steer(Move { right: right * pixels, down: down * pixels })
}

pub fn App.next_palette(edit self) {
  @palette = @palette.next()
  @image = Image.blank(@grid())
  @image.develop(@drawing.picture, @palette)
  @notice = "Colors: {@palette.name}"
}

pub fn App.is_busy(self) -> Bool { not @drawing.is_done }

// Does one short slice of work.
pub fn App.work(edit self) {
  @drawing.advance()
  @image.develop(@drawing.picture, @palette)
}
