import system { FakeLog, FakeStdout }

test "the sketch is a mirrored bracket that differs at its beveled tip" {
  var stdout = FakeStdout.new()
  code = with Console = edit stdout, Log = FakeLog.new() { main() }
  expect code == 0
  expect stdout.out.utf8_lossy().trim() == """
    0.136 bracket, mirrored and turned by -92 degrees
    0.495 gusset, mirrored and turned by -95 degrees
    0.696 plate, turned by 87 degrees
    The sketch's first vertex is at (0.0, 0.1) on the bracket.
    29% of the difference:
      sketch (30.0, 2.2) to (30.0, 4.0) to (27.0, 7.0)
      bracket (1.0, 3.0) to (0.4, 3.0)
    24% of the difference:
      sketch (26.7, 7.3) to (24.0, 10.0) to (21.0, 10.0)
      bracket (1.0, 2.2) to (1.0, 3.0)
    19% of the difference:
      sketch (25.2, 0.0) to (30.0, 0.0) to (30.0, 1.8)
      bracket (0.3, 3.0) to (0.0, 3.0) to (0.0, 2.6)
    14% of the difference:
      sketch (13.5, 10.0) to (10.0, 10.0) to (10.0, 14.5)
      bracket (1.4, 1.0) to (1.0, 1.0) to (1.0, 1.5)
    """
}
