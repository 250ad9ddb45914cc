// Starts the built program, PROGRAM, for the scripts in this folder.
import exec

pub fn program() -> Setting { Env.get("PROGRAM") else panic("PROGRAM isn't set") }

// The terminal has 24-bit color, whatever the one that runs the tests has.
pub fn start_on_terminal(command: Command, size: (u16, u16), no_color: Setting = "") -> exec.Child {
  options = exec.Start {
    input: :terminal,
    output: :terminal,
    error: :terminal,
    rows: size.1,
    columns: size.0,
    settings: [
      exec.EnvVar { name: "TERM", value: "xterm-256color" },
      exec.EnvVar { name: "COLORTERM", value: "truecolor" },
      exec.EnvVar { name: "NO_COLOR", value: no_color },
    ],
    input_permit: exec.any_input(),
  }

  :started(child) = exec.start(command, options) else panic("it didn't start")
  child
}
