test "a mark lowers the first half of its cycle by 8%" {
  var generator = Generator(240, 1000)
  expect generator.play([false, true]) == [0, 1000, 0, -1000, 0, 920, 0, -1000]
}

test "the frequency glides to its target, and stays there" {
  var generator = Generator(6000, 1000)
  generator.target_hertz = 50.0
  expect 1000 < generator.idle(10).size < 1010
  _ = generator.idle(200)
  expect generator.idle(10).size == 1200
}

test "noise stays within its limit, and a wave that's too tall is clipped" {
  var dead = Generator(6000, 0), tall = Generator(6000, 40_000)
  dead.noise = 5
  noise = dead.idle(10)
  expect noise.min() == -5 and noise.max() == 5
  wave = tall.idle(1)
  expect wave.min() == -32_768 and wave.max() == 32_767
}
