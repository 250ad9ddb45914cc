test "it knows which colors are rounded to black in 16" {
  levels: List<u8> = List.filled_by(66, n => u8(n)) + [100, 255]
  for red in levels {
    for green in levels {
      for blue in levels {
        run = tui.Run { text: "x", style: Style { color: :rgb(red, green, blue) } }
        expect is_black_in_16(red, green, blue) == tui.format_runs([run], :ansi16).contains(";30m")
      }
    }
  }
}
