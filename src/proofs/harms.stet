// What the reckoning must never do to a player. Each is proved of any change that keeps the rules
// in game/fairness.stet, and so checks those rules themselves.
part of game

// The prizes that aren't held for a round came from catches.
pub proof fn caught_prizes_are_never_forfeited(before: Game, after: Game, id: Str) {
  require is_reckoning(before, after) and reckons_fairly(before, after)

  claim if before.players.get(id) is some(was) and after.players.get(id) is some(now) {
    now.prizes - now.rounds_held.size - now.rounds_passed.size == was.prizes - was.rounds_held.size
  }
}

// A player starts with no prizes. By this, they never come to hold two for one round, and one that
// has gone can't come back or be forfeited.
pub proof fn no_round_costs_its_prize_twice(before: Game, after: Game, user_id: Str, id: Str) {
  require is_fair(before, after, user_id) and is_in_step(before)
  require before.players.has(id) and after.players.has(id)
  require holds_each_once(before, before.players[id])

  spec was = before.players[id]
  spec now = after.players[id]
  claim holds_each_once(after, now)
  claim every round in now.rounds_held {
    was.rounds_held.has(round) or round > rounds_heard(before)
  }

  claim if is_reckoning(before, after) {
    is_increasing(now.rounds_forfeited) and every round in now.rounds_forfeited {
      was.rounds_held.has(round) and not now.rounds_held.has(round)
    }
  }

  split_keeps_order(was.rounds_held, now)
}

proof fn split_keeps_order(held: [Size], player: Player) {
  require is_increasing(held)

  claim is_increasing(held.filter(round => owes_for(player, round)))
  claim is_increasing(held.filter(round => not owes_for(player, round)))

  if held.size > 0 { split_keeps_order(held[..held.size - 1], player) }
}

spec fn holds_each_once(game: Game, player: Player) -> Bool {
  is_increasing(player.rounds_held)
    and every round in player.rounds_held { round <= rounds_heard(game) }
}
