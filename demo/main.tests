import system { FakeStdout }

test "the demo prints each step's transfers" {
  var stdout = FakeStdout.new()
  with Console = edit stdout { expect main() == 0 }
  expect stdout.out.utf8_lossy() == """
    Configured.
      write 00: 12 00 c0 03
      write 7e: ca
      write 7e: 53
      write 7f: 01
      write 10: 83
      write 7e: 00
      write 04: 01
    The gain is 2.
    The light is 768.
      read  08, 2 registers
    Cleared too_dark, and too_bright is still 1.
      write 03: 13
    Restored after a sleep.
      write 00: 12
      write 02: c0 03
      write 7e: ca
      write 7e: 53
      write 7f: 01
      write 10: 83
      write 7e: 00
      write 04: 01

    """
}
