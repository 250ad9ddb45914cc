// What the status line says on the screen.
import system { FakeDisk }
import ./rig { Rig }

with Fs, Disk, FileInfo, FileControl = FakeDisk.new()

test "the arithmetic changes on the way down" {
  var rig = Rig.new()
  expect rig.press("+".repeat(34)).contains("floats")
  expect rig.press("+").contains("104-bit fixed point")
  expect rig.press("+".repeat(100)).contains("208-bit fixed point")
}

test "the arithmetic and the iterations give way to the coordinates" {
  (columns, middle) = each(
    (81, "1300-bit fixed point  256 iterations  "),
    (80, "1300-bit  256 iterations  "),
    (68, "1300-bit  "),
    (52, ""),
  )
  var rig = Rig.at(Place.home().at_depth(1202), (columns, 4))
  expect rig.status_line() == "○○○○○  ×6.8e361  {middle}-0.75000000… +0.00000000…i"
}

test "80 columns show both coordinates at any depth" (depth: u16) {
  var rig = Rig.at(Place.home().at_depth(16 * Int(depth)), (80, 4))
  expect rig.status_line().ends_with(coordinates(rig.app.place, 8))
}

test "the period shows until a move" {
  var rig = Rig.new((40, 10))
  rig.skip_to_copy()
  rig.session.resize((50, 12))
  _ = rig.press("pcc??\x1b")
  expect rig.status_line().contains("period 3")
  _ = rig.press(each("l", "+", "-", "0", "\x1b[<0;9;4M"))
  expect not rig.status_line().contains("period")
}
