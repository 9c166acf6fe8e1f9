import system { FakeLog, FakeStdout }

test "the demo prints what it should" {
  var stdout = FakeStdout.new()
  code = with Console = edit stdout, Log = FakeLog.new() { main() }
  expect code == 0
  expect stdout.out.utf8_lossy() == """
    Reordered row: London, 7, Ada
    Restored row: 7, Ada, London
    A deck is back in order after 8 perfect riffles.
    After a googol and three, card 1 is at position 8.
    A shuffle with the cycle [1, 8, 13, 2, 16, 26, 4, 32], done 3 times, is a riffle.
    No shuffle done 2 times is a riffle (there's no such root: the number of cycles of length 2 is 1, and would have to be a multiple of 2).
    A crossover cable takes the swaps [(0, 2), (1, 5)], so it's even.
    Renumbering its pins by (1 2)(3 4 5) makes it (0 1)(2 3).

    """
}
