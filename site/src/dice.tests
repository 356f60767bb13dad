// Each troop has its own dice, so this throws those of 400 troops. A fair face comes up 1,000
// times, give or take 32.
test "the die that settles a tie is fair" {
  var counts = List.filled(360, 0)
  for seed in 1000..1400 {
    var dice = Dice(seed)
    for _ in 0..900 { counts[dice.below(360)] += 1 }
  }

  expect counts.all(count => 870 < count < 1130)
}
