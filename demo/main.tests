import system { FakeLog, FakeStdout }

test "each water line pauses once by order and twice by the rota, as the story says" {
  var stdout = FakeStdout.new()
  with Console = edit stdout, Log = FakeLog.new() { _ = main() }
  expect stdout.out.utf8_lossy().lines().last_items(3) == [
    "school      ############..........##########################################.....##########.....##############",
    "clinic      ############################..........###############################.....##########.....#########",
    "washeteria  #################################...............##########################.....##########.....####",
  ]
}
