// Runs the built program, PROGRAM, on a terminal of its own. Every script drives it through this.
import exec
import tasks

pub fn program() -> Setting { Env.get("PROGRAM") else panic("PROGRAM isn't set") }

pub type Process { child: exec.Child }

// The terminal has 24-bit color, whatever the one that runs the tests has.
pub fn Process.start(command: Command, size: (u16, u16), no_color: Setting = "") -> Process {
  options = exec.Start {
    input: :terminal,
    output: :terminal,
    error: :terminal,
    rows: size.1,
    columns: size.0,
    settings: [
      exec.EnvVar { name: "TERM", value: "xterm-256color" },
      exec.EnvVar { name: "COLORTERM", value: "truecolor" },
      exec.EnvVar { name: "NO_COLOR", value: no_color },
    ],
    input_permit: exec.any_input(),
  }

  :started(child) = exec.start(command, options) else panic("it didn't start")
  Process { child }
}

pub fn Process.send(self, keys: Str) {
  terminal = Exec.stream(@child, :input) else panic("it has no terminal")
  terminal.add(keys.bytes)
}

// Returns the next piece of its output, or none at the end. Fails if neither comes in time.
pub fn Process.read(self, patience: Duration = 10s) -> List<u8>? {
  terminal = Exec.stream(@child, :input) else panic("it has no terminal")
  tasks.limit_waits(patience, () => terminal.next())
}

// The program stops drawing if nobody reads, so this is how a script lets time pass.
pub fn Process.read_until(self, deadline: MonotonicTime, handle: fn([u8])) {
  while Clock.monotonic() < deadline {
    output = @read(deadline - Clock.monotonic()) catch _ { none }
    if output is some(bytes) { handle(bytes) }
  }
}

// Expects it to end with this code, and returns the rest of what it wrote. That has to be read,
// since it can't end while the terminal's buffer is full.
pub fn Process.finish(take self, code: Int) -> List<u8> {
  var output = List<u8>()
  while @read() is some(bytes) { output.extend(bytes) }
  if not (exec.wait_for_end(@child) is :exited(ended) and ended == code) {
    panic("it didn't end with {code}")
  }

  output
}

// The keys in `first` are sent together with the q.
pub fn Process.quit(take self, first: Str = "") {
  @send("{first}q")
  _ = @finish(code: 0)
}
