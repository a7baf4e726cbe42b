import system { FakeLog, FakeStdout }

test "the demo finds what's in its sky, and names the rows that it couldn't hold" {
  set_time_limit(120s)
  var stdout = FakeStdout.new()
  code = with Console = edit stdout, Log = FakeLog.new() { main() }
  expect code == 0
  expect stdout.out.utf8_lossy() == """
    star at (200.5, 100.5), 32 pixels
    star at (1000.0, 250.5), 16 pixels
    streak from (399.0, 199.4) to (900.7, 420.3), 548.2 long, 1,646 pixels
    speck at (68.0, 600.5), 2 pixels
    rows 599 to 602 are incomplete
    star at (640.9, 700.2), 23 pixels
    speck at (90.0, 800.0), 1 pixel
    streak from (1088.9, 901.9) to (1101.1, 878.1), 26.8 long, 128 pixels

    """
}
