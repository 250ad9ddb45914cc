// The messages that show for a moment on the screen's last line.

const notice_time = 3s

// A warning says that a save failed, and an answer is anything else that a key leads to. A report
// is about the view, and comes by itself, from a search or the autopilot.
pub type Kind = warning | answer | report

pub data Notice { kind: Kind, text: Text }

// A notice's time starts once the terminal has taken a frame with it, which may be seconds later.
type Stage = posted | painted(at: Duration) | seen(until: Duration)

// `stage` is that of the notice that's showing. Another may be waiting for it to end.
pub type Board {
  pub readonly showing: Notice? = none,
  stage: Stage = :posted,
  waiting: Notice? = none,
}

pub fn Board.new() -> Board { Board {} }

pub fn Board.has_warning(self) -> Bool { @showing is some(notice) and notice.kind is :warning }

// Whether any warning that the earlier board had is still there, with the time that it had.
pub spec fn Board.keeps_warning_of(self, earlier: Board) -> Bool {
  not earlier.has_warning() or (@showing == earlier.showing and @stage == earlier.stage)
}

pub fn Board.post(edit self, kind: Kind, take text: Text) {
  // A report never replaces a warning, and only another warning replaces one that's yet to be seen.
  claim if kind is :report or (kind is :answer and (old @stage) is not :seen(_)) {
    @keeps_warning_of(old self)
  }

  // A notice shows with all of its time ahead of it, or else it waits for a warning.
  spec notice = Notice { kind, text: old text }
  claim (@showing == notice and @stage is :posted)
    or (@waiting == notice and @has_warning() and kind is not :warning)

  is_kept_waiting = match kind {
    :warning => false
    :answer => @has_warning() and @stage is not :seen(_)
    :report => @has_warning()
  }

  if is_kept_waiting {
    @waiting = Notice { kind, text }
  } else {
    if kind is :report or not @has_waiting_report() { @waiting = none }
    (@showing, @stage) = (Notice { kind, text }, :posted)
  }
}

fn Board.has_waiting_report(self) -> Bool { @waiting is some(notice) and notice.kind is :report }

// A report that's waiting doesn't apply to another view.
pub fn Board.leave_view(edit self) {
  if @has_waiting_report() { @waiting = none }
}

// Takes back any report in these words, which no longer applies.
pub fn Board.withdraw(edit self, text: Str) {
  report = Notice { kind: :report, text }
  if @waiting == report { @waiting = none }
  if @showing == report { @show_next() }
}

// Leaves the line to a flight's own notice, which comes after a warning.
pub fn Board.make_way(edit self) {
  @waiting = none
  if not @has_warning() { @showing = none }
}

fn Board.show_next(edit self) { (@showing, @stage) = (@waiting.take(), :posted) }

// Call this before painting a frame, if the terminal has taken all the earlier ones. It's safe to
// repeat.
pub fn Board.keep_time(edit self, now: Duration) {
  // A notice has three seconds from when it's known to be seen, and doesn't go before they're over.
  claim if @stage is :seen(until) and @stage != old @stage { until == now + 3s }
  claim if (old @showing) is not none and @showing != old @showing {
    (old @stage) is :seen(until) and now >= until
  }

  if @stage is :seen(until) and now >= until { @show_next() }
  if @showing is none { return }

  match @stage {
    :posted => @stage = :painted(now)
    :painted(at) => if now > at { @stage = :seen(now + notice_time) }
    :seen(_) => {}
  }
}

// Returns how soon to call `keep_time`, or none if nothing is showing.
pub fn Board.next_change(self, now: Duration) -> Duration? {
  if @showing is none { return none }
  if @stage is :seen(until) and until > now { until - now } else { 1ms }
}
