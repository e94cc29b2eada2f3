// The closing reckoning, in which a prize that was won by a shout that's never made up passes on.
part of game

fn reckon(edit players: Map<Text, Player>, rounds: Size) {
  claim has_same_seats(old players, players)
  claim every id, was in old players {
    players.get(id) is some(now)
      and has_same_play(was, now)
      and forfeits_what_is_owed(was.rounds_held, now)
      and is_passed_what_is_due(now, players, rounds)
      and now.prizes == was.prizes - now.rounds_forfeited.size + now.rounds_passed.size
      and (now.prizes >= was.prizes or shouted(was) > true_count(was))
  }

  forfeit_prizes(edit players)
  pass_prizes_on(edit players, rounds)
}

fn forfeit_prizes(edit players: Map<Text, Player>) {
  claim has_same_seats(old players, players)
  claim every id, was in old players { players.get(id) is some(now) and has_forfeited(was, now) }

  played = copy players
  for id, player in played {
    invariant has_same_seats(played, players)
    invariant every other, was in played {
      players.get(other) is some(now)
        and (if _rest.has(other) { identical(now, was) } else { has_forfeited(was, now) })
    }

    players[id] = player.with_forfeits()
  }
}

fn pass_prizes_on(edit players: Map<Text, Player>, rounds: Size) {
  claim has_same_seats(old players, players)
  claim every id, was in old players {
    players.get(id) is some(now)
      and only_gains(was, now)
      and is_passed_what_is_due(now, players, rounds)
  }

  forfeited = copy players
  for id, player in forfeited {
    invariant has_same_seats(forfeited, players)
    invariant every other, was in forfeited {
      players.get(other) is some(now)
        and (if _rest.has(other) {
          identical(now, was)
        } else {
          only_gains(was, now) and is_passed_what_is_due(now, forfeited, rounds)
        })
    }

    players[id] = player.with_passed_prizes(forfeited, rounds)
  }

  prove every _, now in players { is_passed_what_is_due(now, players, rounds) } by {
    dues_agree(now, forfeited, players, rounds)
  }
}

// The rounds whose prizes they'd forfeit at their current count.
fn Player.rounds_not_made_up(self) -> List<Size> {
  @rounds_held.filter(round => @falls_short(round))
}

fn Player.with_forfeits(self) -> Player {
  claim has_forfeited(self, result)

  rounds_forfeited = @rounds_not_made_up()
  rounds_held = @rounds_held.filter(round => not @falls_short(round))
  Player { ..self, prizes: @prizes - rounds_forfeited.size, rounds_held, rounds_forfeited }
}

fn Player.with_passed_prizes(self, players: Map<Text, Player>, rounds: Size) -> Player {
  claim only_gains(self, result) and is_passed_what_is_due(result, players, rounds)

  var rounds_passed = List<Size>()
  for i in 0..rounds {
    invariant is_increasing(rounds_passed) and rounds_passed.all(round => 1 <= round <= i)
    invariant every round in 1..=i { rounds_passed.has(round) == is_due(self, players, round) }

    if is_next_in_line(self, players, i + 1) { rounds_passed.push(i + 1) }
  }

  prizes =
    Size.of(@prizes + rounds_passed.size) else panic("a contest has fewer than a hundred prizes")
  Player { ..self, prizes, rounds_passed }
}

// A winner who made up their shout keeps a prize from passing, even if they lost theirs to a catch.
fn is_next_in_line(player: Player, players: Map<Text, Player>, round: Size) -> Bool {
  claim result == is_due(player, players, round)

  total = player.made_up_shout(round) else return false
  players.any((_, rival) => rival.rounds_forfeited.has(round)) and players.all((_, rival) => {
    rival_total = rival.made_up_shout(round) else return true
    rival_total <= total and not rival.rounds_won.has(round)
  })
}

fn Player.falls_short(self, round: Size) -> Bool {
  @shouts.get(round - 1) is some(total) and total > @count()
}

fn Player.made_up_shout(self, round: Size) -> Total? {
  if @falls_short(round) { none } else { @shouts.get(round - 1) }
}

// ## For the proofs

spec fn has_same_seats(before: Map<Text, Player>, after: Map<Text, Player>) -> Bool {
  after.size == before.size and every id, _ in after { before.has(id) }
}

spec fn has_same_play(was: Player, now: Player) -> Bool {
  identical(now.draws, was.draws)
    and identical(now.shouts, was.shouts)
    and identical(now.rounds_won, was.rounds_won)
    and now.ready_round == was.ready_round
}

spec fn has_forfeited(was: Player, now: Player) -> Bool {
  has_same_play(was, now)
    and forfeits_what_is_owed(was.rounds_held, now)
    and now.prizes == was.prizes - now.rounds_forfeited.size
    and (now.rounds_forfeited.is_empty() or shouted(was) > true_count(was))
}

spec fn only_gains(was: Player, now: Player) -> Bool {
  has_same_play(was, now)
    and identical(now.rounds_held, was.rounds_held)
    and identical(now.rounds_forfeited, was.rounds_forfeited)
    and now.prizes == was.prizes + now.rounds_passed.size
}

proof fn dues_agree(
  player: Player,
  before: Map<Text, Player>,
  after: Map<Text, Player>,
  rounds: Size,
) {
  require every id, _ in after { before.has(id) }
  require every id, was in before { after.get(id) is some(now) and only_gains(was, now) }

  claim is_passed_what_is_due(player, before, rounds)
    == is_passed_what_is_due(player, after, rounds)

  prove every round in 1..=rounds {
    is_due(player, before, round) == is_due(player, after, round)
  }
}
