// One player's part of a contest.
part of game

// `draws` and `shouts` have an entry for each round. They're private to this module, so other code
// learns of them only as sight.stet allows.
pub type Player {
  draws: List<Draw> = [],
  shouts: List<Total> = [],
  ready_round: Size = 0,  // the last round that they were ready to end
  pub readonly rounds_won: List<Size> = [],
  pub readonly prizes: Size = 0,
  // The rounds that they won and whose prize they still hold, oldest first. This matters only with
  // the reckoning on, so a contest that was saved before there was one lacks its earlier rounds.
  rounds_held: List<Size> = [],
  // The reckoning fills these in, with the rounds whose prizes it took from them and gave to them.
  pub readonly rounds_forfeited: List<Size> = [],
  pub readonly rounds_passed: List<Size> = [],
}
  // A shouted total never goes down.
  where every i in 1..shouts.size { shouts[i - 1] <= shouts[i] }
  claim @rounds_held.size <= @prizes

pub Player is store.Row

fn Player.count(self) -> Int { @draws.sum(oysters => Int(oysters)) }

fn Player.latest_shout(self) -> Total { @shouts.last() else 0 }

fn Player.with_prize(self, round: Size) -> Player {
  prizes = Size.of(@prizes + 1) else panic("a contest has fewer than a hundred prizes")
  Player { ..self, prizes, rounds_won: @rounds_won + [round], rounds_held: @rounds_held + [round] }
}
