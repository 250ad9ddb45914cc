// Times the autopilot's moves on the largest terminal. Run it in an empty folder, with PROGRAM set.
import exec
import tasks
import /test/launch { program, start_on_terminal }

const longest_wait = 8s

// After these keys, the status line has to show each of these in turn.
fn expect_moves(keys: Str, magnifications: [Str]) {
  child = start_on_terminal("{program()}", (960, 270))
  terminal = Exec.stream(child, :input) else panic("it has no terminal")
  terminal.add(keys.bytes)

  // The output is only searched, since an emulator would be slower than the program.
  var recent = List<u8>()
  for magnification in magnifications {
    start = Clock.monotonic()
    while not recent.contains("pilot  ×{magnification} ") {
      output = tasks.limit_waits(1m, () => terminal.next()) else panic("it ended by itself")
      recent = concat([recent.last_items(40), output])
      if Clock.monotonic() - start > longest_wait { panic("it didn't reach ×{magnification}") }
    }
  }

  terminal.add("q".bytes)
  while tasks.limit_waits(1m, () => terminal.next()) is not none {}
  if not exec.wait_for_end(child) is :exited(0) { panic("it didn't end cleanly") }
}

fn main() {
  expect_moves("{"+".repeat(20)}a", ["1.0e6", "524,288", "131,072", "16,384", "1,024"])
  expect_moves("a", ["2", "4", "8", "16", "32", "64"])
}
