import system { FakeLog, FakeStdout }

test "the card reaches the bottom of the last column" {
  var stdout = FakeStdout.new()
  code = with Console = edit stdout, Log = FakeLog.new() { main() }
  expect code == 0
  expect stdout.out.utf8_lossy().trim_end() == """
    Pick up a card near the bottom (1s)
      over to do at 190, 480
    Brush the bottom edge (100ms)
      over doing at 40, 495
    Lean into the right edge (1s)
      board scrolled 69
      over done at 19, 300
    Lean further (1s)
      board scrolled 331
      over done at 375, 300
    Press on the bottom edge (600ms)
      done scrolled 172
      over done at 190, 671
    Keep pressing (2s)
      done scrolled 728
      page scrolled 200
      over done at 190, 1599
    """
}
