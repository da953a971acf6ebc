import system { FakeLog, FakeStdout }

test "each crouch overlaps what comes before its jump" {
  var stdout = FakeStdout.new()
  code = with Console = edit stdout, Log = FakeLog.new() { main() }
  expect code == 0
  expect stdout.out.utf8_lossy() == """
    The scene enters at beat 0 and exits at beat 8.
    run    0..2    |============
    drum   0..2    |============
    crouch 3/2..2  |         ===
    leap   2..4    |            ============
    crouch 3..4    |                  ======
    thud   4       |                        *
    dust   4..5    |                        ======
    leap   4..8    |                        ========================
    drum   4..6    |                        ============
    thud   8       |                                                *
    dust   8..10   |                                                ============

    From beat 3 up to beat 9/2:
    leap   3..4    |                  ======  (part of 2..4)
    crouch 3..4    |                  ======
    thud   4       |                        *
    dust   4..9/2  |                        ===  (part of 4..5)
    leap   4..9/2  |                        ===  (part of 4..8)
    drum   4..9/2  |                        ===  (part of 4..6)

    """
}
