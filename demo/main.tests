import system { FakeLog, FakeStdout }

test "the demo prints what it should" {
  var stdout = FakeStdout.new()
  code = with Console = edit stdout, Log = FakeLog.new() { main() }
  expect code == 0
  expect stdout.out.utf8_lossy() == """
    Reordered row: London, 7, Ada
    Restored row: 7, Ada, London
    A deck is back in order after 8 perfect riffles.
    After a googol and three, card 1 is at position 8.
    A shuffle with the cycle [1, 8, 13, 2, 16, 26, 4, 32], done 3 times, is a riffle.
    No shuffle done 2 times is a riffle (there's no such root: the number of cycles of length 2 is 1, and would have to be a multiple of 2).
    26 in-riffles reverse a deck.
    The two riffles make 27064431817106664380040216576000000 orders of it.
    The riffles [1, 1, 0, 1] bring the top card to position 13.
    The reversed deck takes 26 riffles.
    The swap (0 51) takes more than 30 riffles.
    The swap (0 1) can't be made by riffles.
    A crossover cable takes the swaps [(0, 2), (1, 5)], so it's even.
    By the names of its pins, it's (TX+ RX+)(TX- RX-).
    The wiring fault (TX+ TX-) makes it (TX+ RX+ TX- RX-).
    The wiring fault (tx+ tx-) is refused: "tx+" isn't one of the names.
    Renumbering its pins by (1 2)(3 4 5) makes it (0 1)(2 3).

    """
}
