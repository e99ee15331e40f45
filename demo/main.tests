import system { FakeLog, FakeStdout }

test "each criterion decides one pair, and putting price earlier changes the winner" {
  var stdout = FakeStdout.new()
  code = with Console = edit stdout, Log = FakeLog.new() { main() }
  expect code == 0
  expect stdout.out.utf8_lossy() == """
    By words matched, typos, word closeness, field importance, lowest price:
    1. red wool socks for children
         beats the next on lowest price: 900 against 1400
    2. red wool socks
         beats the next on field importance: 6 against 3
    3. winter gift box
         beats the next on word closeness: 16 against 11
    4. wool hiking socks in red
         beats the next on typos: 0 against 1
    5. red wool sacks
         beats the next on words matched: 3 against 2
    6. red cotton socks
    By words matched, lowest price:
    1. red wool sacks
         beats the next on lowest price: 700 against 900
    2. red wool socks for children
         beats the next on lowest price: 900 against 1100
    3. wool hiking socks in red
    One size of each, showing 3 of 6:
    1. red wool socks for children (small), and 2 more
    2. wool hiking socks in red (small), and 2 more
    3. red wool socks (small), and 2 more
    red wool socks (large) is hidden
         red wool socks (small) beats it on lowest price: 1400 against 1500

    """
}
