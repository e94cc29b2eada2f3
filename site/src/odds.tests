import ../../share/contest { max_rounds }

// Counts the ways of falling short by inclusion and exclusion, and so without adding up any draws.
fn ways_to_fall_short(owed: Int, draws: Int) -> Int {
  var ways = 0
  for too_high in 0..=draws {
    sign = if too_high % 2 == 0 { 1 } else { -1 }
    ways += sign * choose(draws, too_high) * choose(owed - 1 - 12 * too_high, draws)
  }

  ways
}

fn choose(from: Int, picked: Int) -> Int {
  if from < picked { return 0 }
  var ways = 1
  for i in 0..picked { ways = ways * (from - i) / (i + 1) }
  ways
}

test "the count agrees with a formula, for every shout in every round" {
  for draws in 0..max_rounds {
    for owed in 1..=12 * draws + 1 {
      expect ways_to_cover(owed, draws) == 12.pow(draws) - ways_to_fall_short(owed, draws)
    }

    expect ways_to_cover(999, draws) == 0
  }
}

test "only a certainty is 100%, and only an impossibility is no chance" {
  expect chance_in_words(11, 11) == "Chance of making it up: 100%"
  expect chance_in_words(12, 11) == "Chance of making it up: 99%"
  expect chance_in_words(72, 11) == "Chance of making it up: 50%"
  expect chance_in_words(132, 11) == "Chance of making it up: under 1%"
  expect chance_in_words(133, 11) == "You can't make that up."
}
