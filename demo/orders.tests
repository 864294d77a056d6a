import system { FakeLog, FakeStdout }

test "the link holds its place, though its order is deleted and a new one comes in" {
  var stdout = FakeStdout.new()
  code = with Console = edit stdout, Log = FakeLog.new() { main() }
  expect code == 0
  expect stdout.out.utf8_lossy() == """
    first page: [7, 6]
    next link: /orders?after=3fCPhmFigaihHgCgHoJTZQaBHrgG
    second page: [2, 4]
    back again: [8, 7]

    """
}
