// Times the autopilot's moves on the largest terminal. Run it in an empty folder, with PROGRAM set.
import /test/launch { Process, program }

const longest_wait = 8s

// After these keys, the status line has to show each of these in turn.
fn expect_moves(keys: Str, magnifications: [Str]) {
  process = Process.start("{program()}", (960, 270))
  process.send(keys)

  // The output is only searched, since an emulator would be slower than the program.
  var recent = List<u8>()
  for magnification in magnifications {
    start = Clock.monotonic()
    while not recent.contains("pilot  ×{magnification} ") {
      output = process.read() else panic("it ended by itself")
      recent = concat([recent.last_items(40), output])
      if Clock.monotonic() - start > longest_wait { panic("it didn't reach ×{magnification}") }
    }
  }

  process.quit()
}

fn main() {
  expect_moves("{"+".repeat(20)}a", ["1.0e6", "524,288", "131,072", "16,384", "1,024"])
  expect_moves("a", ["2", "4", "8", "16", "32", "64"])
}
