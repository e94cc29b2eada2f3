// What no change to a contest may do. `State.rules` tests these on every save, whichever mutation
// made it. They don't call the moves' helpers, so a slip in one of those can't hide itself.
part of game

pub fn begins_empty(game: Game, user_id: Str) -> Bool {
  game.stage is :lobby
    and game.round == 0
    and game.host_id == user_id
    and game.removed.is_empty()
    and game.inspections.is_empty()
    and game.waiting_since is none
    and every id, player in game.players { id == user_id and is_empty_handed(player) }
}

pub fn newcomers_bring_nothing(before: Game, after: Game, user_id: Str) -> Bool {
  every id, player in after.players {
    before.players.has(id) or (id == user_id and is_empty_handed(player))
  }
}

// `after` is none for a contest that's being deleted.
pub fn only_host_arranges(before: Game, after: Game?, user_id: Str) -> Bool {
  is_arranging = before.stage is :lobby and user_id == before.host_id
  changed = after else return is_arranging
  if changed.host_id != before.host_id { return false }
  if is_arranging { return true }
  changed.settings == before.settings
    and (before.stage is not :lobby or changed.stage is :lobby)
    and every id, _ in before.players { id == user_id or changed.players.has(id) }
}

// Whoever loses their seat to someone else is listed as removed, and nobody on that list sits down.
pub fn keeps_the_removed_out(before: Game, after: Game, user_id: Str) -> Bool {
  before.players.all((id, _) => id == user_id or after.players.has(id) or after.removed.has(id))
    and every id, _ in after.players {
      before.players.has(id) or not (before.removed.has(id) or after.removed.has(id))
    }
}

// The list changes only by the host's hand, and gains only someone whose seat they've just taken.
pub fn only_host_keeps_out(before: Game, after: Game, user_id: Str) -> Bool {
  is_arranging = before.stage is :lobby and user_id == before.host_id
  before.removed.all(id => is_arranging or after.removed.has(id)) and after.removed.all(id => {
    before.removed.has(id)
      or (is_arranging and id != user_id and before.players.has(id) and not after.players.has(id))
  })
}

pub fn keeps_history(before: Game, after: Game) -> Bool {
  if before.stage is :lobby { return true }
  after.stage is not :lobby
    and after.players.size == before.players.size
    and continues(before.inspections, after.inspections)
    and every id, was in before.players {
      after.players.get(id) is some(now)
        and continues(was.draws, now.draws)
        and continues(was.shouts, now.shouts)
    }
}

pub fn only_own_moves(before: Game, after: Game, user_id: Str) -> Bool {
  before.players.all((id, was) => {
    now = after.players.get(id) else return true
    id == user_id
      or (true_count(now) == true_count(was)
        and shouted(now) == shouted(was)
        and inspections_by(after, id) == inspections_by(before, id))
  })
}

pub fn highest_shout_wins(before: Game, after: Game) -> Bool {
  if before.stage is not :shouting or after.stage is :shouting { return true }
  before.players.all((id, was) => {
    now = after.players.get(id) else return false
    is_highest = after.players.all((_, rival) => shouted(rival) <= shouted(now))
    now.prizes == was.prizes + (if is_highest { 1 } else { 0 })
  })
}

// The page announces a round's winners from `rounds_won`, which everyone can see.
pub fn records_the_winners(before: Game, after: Game) -> Bool {
  is_award = before.stage is :shouting and after.stage is not :shouting
  before.players.all((id, was) => {
    now = after.players.get(id) else return true
    if is_award and now.prizes > was.prizes {
      adds_round(was.rounds_won, now.rounds_won, before.round)
    } else {
      now.rounds_won == was.rounds_won
    }
  })
}

pub fn only_bluffers_lose_prizes(before: Game, after: Game) -> Bool {
  before.players.all((id, was) => {
    now = after.players.get(id) else return true
    if now.prizes >= was.prizes { return true }
    if is_reckoning(before, after) { return shouted(was) > true_count(was) }
    shouted(was) > true_count(was)
      and now.prizes == was.prizes - 1
      and after.inspections.size > before.inspections.size
      and after.inspections.last()?.shucker == id
  })
}

// An inspection opens a tray for the round that it names, so a forged one would give a count away.
pub fn inspections_are_true(before: Game, after: Game, user_id: Str) -> Bool {
  made = new_inspection(before, after) else return true
  rival = before.players.get(made.shucker) else return false
  is_bluffing = shouted(rival) > true_count(rival)
  after.inspections.size == before.inspections.size + 1
    and before.stage is :inspecting
    and made.round == before.round
    and made.inspector == user_id
    and before.players.has(user_id)
    and (made.verdict is not :clean) == is_bluffing
    and (made.verdict is :caught) == (is_bluffing and rival.prizes > 0)
    and before.inspections.all(earlier => {
      earlier.round != made.round or earlier.shucker != made.shucker
    })
}

// This covers each change that `highest_shout_wins` and `reckons_fairly` don't.
pub fn only_catches_move_prizes(before: Game, after: Game) -> Bool {
  if is_reckoning(before, after) { return after.inspections.size == before.inspections.size }
  if before.stage is :shouting and after.stage is not :shouting { return true }
  before.players.all((id, was) => {
    now = after.players.get(id) else return true
    gain = match new_inspection(before, after) {
      some(made) if made.verdict is :caught and made.inspector == id => 1
      some(made) if made.verdict is :caught and made.shucker == id => -1
      else => 0
    }

    now.prizes == was.prizes + gain
  })
}

// A round's prize is held from when it's won, and a catch takes the latest that's still held.
pub fn tracks_held_prizes(before: Game, after: Game) -> Bool {
  if is_reckoning(before, after) { return true }
  is_award = before.stage is :shouting and after.stage is not :shouting
  before.players.all((id, was) => {
    now = after.players.get(id) else return true
    (held, still_held) = (was.rounds_held, now.rounds_held)
    if is_award and now.prizes > was.prizes { return adds_round(held, still_held, before.round) }

    if now.prizes < was.prizes and not held.is_empty() {
      return still_held == held[..held.size - 1]
    }

    still_held == held
  })
}

// The page tells of the reckoning from `rounds_forfeited` and `rounds_passed`, which everyone can
// see.
pub fn reckons_fairly(before: Game, after: Game) -> Bool {
  before.players.all((id, was) => {
    now = after.players.get(id) else return true
    if not is_reckoning(before, after) {
      return now.rounds_forfeited == was.rounds_forfeited and now.rounds_passed == was.rounds_passed
    }

    forfeits_what_is_owed(was.rounds_held, now)
      and is_passed_what_is_due(now, after.players, after.round)
      and now.prizes == was.prizes - now.rounds_forfeited.size + now.rounds_passed.size
  })
}

fn is_reckoning(before: Game, after: Game) -> Bool {
  before.settings.has_reckoning and before.stage is :inspecting and after.stage is :over
}

fn forfeits_what_is_owed(held: [Size], player: Player) -> Bool {
  player.rounds_forfeited == held.filter(round => owes_for(player, round))
    and player.rounds_held == held.filter(round => not owes_for(player, round))
}

fn is_passed_what_is_due(player: Player, players: Map<Text, Player>, rounds: Size) -> Bool {
  passed = player.rounds_passed
  is_increasing(passed)
    and passed.all(round => 1 <= round <= rounds)
    and every round in 1..=rounds { passed.has(round) == is_due(player, players, round) }
}

fn is_due(player: Player, players: Map<Text, Player>, round: Size) -> Bool {
  total = player.shouts.get(round - 1) else return false
  total <= true_count(player)
    and (any _, other in players { other.rounds_forfeited.has(round) })
    and every _, other in players {
      match other.shouts.get(round - 1) {
        some(made_up) if made_up <= true_count(other) =>
          made_up <= total and not other.rounds_won.has(round)
        else => true
      }
    }
}

fn owes_for(player: Player, round: Size) -> Bool {
  player.shouts.get(round - 1) is some(total) and total > true_count(player)
}

// The longer moves each claim this, which keeps the proofs of `State.rules` short.
spec fn is_fair(before: Game, after: Game, user_id: Str) -> Bool {
  keeps_history(before, after)
    and only_own_moves(before, after, user_id)
    and highest_shout_wins(before, after)
    and only_bluffers_lose_prizes(before, after)
    and newcomers_bring_nothing(before, after, user_id)
    and keeps_the_removed_out(before, after, user_id)
    and only_host_keeps_out(before, after, user_id)
    and inspections_are_true(before, after, user_id)
    and only_catches_move_prizes(before, after)
    and tracks_held_prizes(before, after)
    and reckons_fairly(before, after)
    and keeps_to_the_rounds(before, after)
    and leaves_others_their_turn(before, after, user_id)
    and keeps_moving(before, after, user_id)
    and (is_in_step(after) or not is_in_step(before))
}

fn continues<T: Equal>(earlier: [T], later: [T]) -> Bool {
  earlier.size <= later.size and every i in 0..earlier.size { later[i] == earlier[i] }
}

fn adds_round(earlier: [Size], later: [Size], round: Size) -> Bool {
  later.size == earlier.size + 1 and continues(earlier, later) and later.last() == round
}

fn is_increasing(rounds: [Size]) -> Bool {
  every later in 0..rounds.size {
    every earlier in 0..later { rounds[earlier] < rounds[later] }
  }
}

fn true_count(player: Player) -> Int { player.draws.sum(oysters => Int(oysters)) }

fn shouted(player: Player) -> Int { player.shouts.last() else 0 }

fn inspections_by(game: Game, id: Str) -> Int {
  game.inspections.count(made => made.inspector == id)
}

fn new_inspection(before: Game, after: Game) -> Inspection? {
  after.inspections.get(before.inspections.size)
}

fn is_empty_handed(player: Player) -> Bool {
  Player {
    draws,
    shouts,
    ready_round,
    rounds_won,
    prizes,
    rounds_held,
    rounds_forfeited,
    rounds_passed,
  } = player

  draws.is_empty()
    and shouts.is_empty()
    and ready_round == 0
    and rounds_won.is_empty()
    and prizes == 0
    and rounds_held.is_empty()
    and rounds_forfeited.is_empty()
    and rounds_passed.is_empty()
}
