// How the program starts and ends.
import extra/tui

with main

test "q quits, and the terminal is put back" {
  // If the q were lost, the program would rightly keep running.
  run_as_written()
  Stdin.after(1s, "+")
  Stdin.after(2s, "q")
  expect main() == 0 and Terminal.mode is :normal
  expect Stdout.out.contains("×2")
}

test "bookmarks go in the file that's named, or else in the usual one" {
  run_as_written()
  is_named = each(true, false)
  if is_named { Env.arguments = ["mine.json"] }
  Stdin.after(1s, "bq")
  expect main() == 0
  expect Fs.files.keys() == [if is_named { "mine.json" } else { "dive-bookmarks.json" }]
}

test "Ctrl-C isn't a success" {
  run_as_written()
  if each(false, true) { Stdin.after(500ms, "?") }
  Stdin.after(1s, "\x03")
  expect main() == 130
}

test "the terminal is put back after SIGTERM" {
  run_as_written()  // If the signal were lost, the program would rightly keep running.
  Signals.after(1s, :term)
  _ = main()
  expect Terminal.mode is :normal and Signals.exit_signal == :term
}

test "it says so if there's no terminal" {
  Terminal.attached = false
  expect main() == 1 and Log.lines.any(line => line.contains("can't use the terminal"))
}

test "without colors it says so, and leaves the screen alone" {
  run_as_written()  // If it did start and the q were lost, it would rightly keep running.
  (name, value) = each(("NO_COLOR", "1"), ("TERM", "dumb"))
  Env.vars[name] = value
  Stdin.after(1s, "bq")
  expect main() == 1 and Stdout.out.is_empty() and Fs.files.is_empty()
  expect Log.lines is [line]
    and line.starts_with("dive: needs a terminal with colors")
    and line.contains("NO_COLOR")
    and line.contains("TERM")
}

test "without colors, having no terminal is still what's reported" {
  Env.vars["NO_COLOR"] = "1"
  if each(true, false) { Terminal.attached = false } else { Terminal.has_piped_output = true }
  expect main() == 1 and Log.lines is [line] and line.contains("can't use the terminal")
}

// Counts the colors of its half blocks.
fn colors_shown() -> Size {
  var backgrounds = List<tui.Color>()
  for row in last_screen().runs() {
    for run in row {
      if run.text.contains("▀") { backgrounds.push_unique(run.style.background) }
    }
  }

  backgrounds.size
}

fn each_setting(name: Str, values: [Str]) -> Text {
  Env.vars.retain((other, _) => other != name)
  value = values.get(each(0..=values.size)) else return ""  // The last choice leaves it unset.
  Env.vars[name] = value
  value
}

test "in any environment, it shows a picture in color or says that it can't" {
  run_as_written()  // If the q were lost, the program would rightly keep running.
  no_color = each_setting("NO_COLOR", ["", "0", "1"])
  term = each_setting("TERM", ["", "dumb", "linux", "xterm", "xterm-256color"])
  _ = each_setting("COLORTERM", ["truecolor"])
  Stdin.after(1s, "q")
  code = main()
  if code == 0 {
    expect colors_shown() >= 4
  } else {
    expect code == 1
      and Stdout.out.is_empty()
      and Log.lines is [line]
      and line.starts_with("dive: needs a terminal with colors")
  }

  if no_color == "" and term != "" and term != "dumb" { expect code == 0 }
}
