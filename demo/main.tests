import system { FakeLog, FakeStdout }

test "the doughnut is cut around its tube and around its hole, and its tunnel is closed" {
  var stdout = FakeStdout.new()
  code = with Console = edit stdout, Log = FakeLog.new() { main() }
  expect code == 0

  // Those are the perimeters of a 12-gon of radius 1, and of a 24-gon of radius 2.
  expect stdout.out.utf8_lossy() == """
    Doughnut: handles 1, borders 0
      A loop of 12 edges is 6.21 long.
      A loop of 24 edges is 12.53 long.
      Cutting 36 edges turns 288 points into 325.
      That leaves a disk with 72 edges on its border.
      A tunnel 6.21 around gets two caps of radius 1.00.
      That leaves 302 points and 0 handles.
    Möbius strip: triangles [2, 1, 0, 4, 3] form a one-sided strip

    """
}
