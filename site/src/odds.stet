// The chance that a player's remaining draws make up a shout. It's counted exactly, in whole
// numbers.
import ../../share/contest { max_draw }

pub fn chance_in_words(owed: Int, draws: Int) -> Text {
  ways = ways_to_cover(owed, draws)
  if ways == 0 { return "You can't make that up." }
  percent = 100 * ways / max_draw.pow(draws)
  if percent == 0 {
    "Chance of making it up: under 1%"
  } else {
    "Chance of making it up: {percent}%"
  }
}

// Counts the ways in which that many draws add up to at least `owed`.
fn ways_to_cover(owed: Int, draws: Int) -> Int {
  var ways_by_sum: List<Int> = [1]
  for _ in 0..draws {
    var next = List.filled(ways_by_sum.size + max_draw, 0)
    for sum, ways in ways_by_sum {
      for oysters in 1..=max_draw { next[sum + oysters] += ways }
    }

    ways_by_sum = next
  }

  if owed < ways_by_sum.size { ways_by_sum[owed..].sum() } else { 0 }
}
