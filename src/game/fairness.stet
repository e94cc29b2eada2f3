// What no change to a contest may do. `State.rules` tests these on every save, whichever mutation
// made it. They don't call the moves' helpers, so a slip in one of those can't hide itself.
part of game

pub fn begins_empty(game: Game, user_id: Str) -> Bool {
  game.stage is :lobby
    and game.round == 0
    and game.host_id == user_id
    and game.removed.is_empty()
    and game.inspections.is_empty()
    and game.waiting_since is none
    and every id, player in game.players { id == user_id and is_empty_handed(player) }
}

pub fn newcomers_bring_nothing(before: Game, after: Game, user_id: Str) -> Bool {
  every id, player in after.players {
    before.players.has(id) or (id == user_id and is_empty_handed(player))
  }
}

// `after` is none for a contest that's being deleted.
pub fn only_host_arranges(before: Game, after: Game?, user_id: Str) -> Bool {
  is_arranging = before.stage is :lobby and user_id == before.host_id
  changed = after else return is_arranging
  if changed.host_id != before.host_id { return false }
  if is_arranging { return true }
  changed.settings == before.settings
    and (before.stage is not :lobby or changed.stage is :lobby)
    and every id, _ in before.players { id == user_id or changed.players.has(id) }
}

// Whoever loses their seat to someone else is listed as removed, and nobody on that list sits down.
pub fn keeps_the_removed_out(before: Game, after: Game, user_id: Str) -> Bool {
  before.players.all((id, _) => id == user_id or after.players.has(id) or after.removed.has(id))
    and every id, _ in after.players {
      before.players.has(id) or not (before.removed.has(id) or after.removed.has(id))
    }
}

// The list changes only by the host's hand, and gains only someone whose seat they've just taken.
pub fn only_host_keeps_out(before: Game, after: Game, user_id: Str) -> Bool {
  is_arranging = before.stage is :lobby and user_id == before.host_id
  before.removed.all(id => is_arranging or after.removed.has(id)) and after.removed.all(id => {
    before.removed.has(id)
      or (is_arranging and id != user_id and before.players.has(id) and not after.players.has(id))
  })
}

pub fn keeps_history(before: Game, after: Game) -> Bool {
  if before.stage is :lobby { return true }
  after.stage is not :lobby
    and after.players.size == before.players.size
    and continues(before.inspections, after.inspections)
    and every id, was in before.players {
      after.players.get(id) is some(now)
        and continues(was.draws, now.draws)
        and continues(was.shouts, now.shouts)
    }
}

pub fn only_own_moves(before: Game, after: Game, user_id: Str) -> Bool {
  before.players.all((id, was) => {
    now = after.players.get(id) else return true
    id == user_id
      or (opened(now) == opened(was)
        and shouted(now) == shouted(was)
        and inspections_by(after, id) == inspections_by(before, id))
  })
}

pub fn highest_shout_wins(before: Game, after: Game) -> Bool {
  if before.stage is not :shouting or after.stage is :shouting { return true }
  before.players.all((id, was) => {
    now = after.players.get(id) else return false
    is_highest = after.players.all((_, rival) => shouted(rival) <= shouted(now))
    now.prizes == was.prizes + (if is_highest { 1 } else { 0 })
  })
}

// The page announces a round's winners from `rounds_won`, which everyone can see.
pub fn records_the_winners(before: Game, after: Game) -> Bool {
  is_award = before.stage is :shouting and after.stage is not :shouting
  before.players.all((id, was) => {
    now = after.players.get(id) else return true
    if is_award and now.prizes > was.prizes {
      adds_round(was.rounds_won, now.rounds_won, before.round)
    } else {
      now.rounds_won == was.rounds_won
    }
  })
}

pub fn only_bluffers_lose_prizes(before: Game, after: Game) -> Bool {
  before.players.all((id, was) => {
    now = after.players.get(id) else return true
    if now.prizes >= was.prizes { return true }
    shouted(was) > opened(was)
      and now.prizes == was.prizes - 1
      and after.inspections.size > before.inspections.size
      and after.inspections.last()?.shucker == id
  })
}

// An inspection opens a tray for the round that it names, so a forged one would give a count away.
pub fn inspections_are_true(before: Game, after: Game, user_id: Str) -> Bool {
  made = new_inspection(before, after) else return true
  rival = before.players.get(made.shucker) else return false
  is_bluffing = shouted(rival) > opened(rival)
  after.inspections.size == before.inspections.size + 1
    and before.stage is :inspecting
    and made.round == before.round
    and made.inspector == user_id
    and before.players.has(user_id)
    and (made.verdict is not :clean) == is_bluffing
    and (made.verdict is :caught) == (is_bluffing and rival.prizes > 0)
    and before.inspections.all(earlier => {
      earlier.round != made.round or earlier.shucker != made.shucker
    })
}

// This covers each change that `highest_shout_wins` doesn't.
pub fn only_catches_move_prizes(before: Game, after: Game) -> Bool {
  if before.stage is :shouting and after.stage is not :shouting { return true }
  before.players.all((id, was) => {
    now = after.players.get(id) else return true
    gain = match new_inspection(before, after) {
      some(made) if made.verdict is :caught and made.inspector == id => 1
      some(made) if made.verdict is :caught and made.shucker == id => -1
      else => 0
    }

    now.prizes == was.prizes + gain
  })
}

// A round's prize is held from when it's won, and a catch takes the latest that's still held.
pub fn tracks_held_prizes(before: Game, after: Game) -> Bool {
  before.players.all((id, was) => {
    now = after.players.get(id) else return true
    (held, still_held) = (was.rounds_held, now.rounds_held)
    if now.rounds_won.size > was.rounds_won.size {
      return adds_round(held, still_held, before.round)
    }

    if now.prizes < was.prizes and not held.is_empty() {
      return still_held == held[..held.size - 1]
    }

    still_held == held
  })
}

// The longer moves each claim this, which keeps the proofs of `State.rules` short.
spec fn is_fair(before: Game, after: Game, user_id: Str) -> Bool {
  keeps_history(before, after)
    and only_own_moves(before, after, user_id)
    and highest_shout_wins(before, after)
    and only_bluffers_lose_prizes(before, after)
    and newcomers_bring_nothing(before, after, user_id)
    and keeps_the_removed_out(before, after, user_id)
    and only_host_keeps_out(before, after, user_id)
    and inspections_are_true(before, after, user_id)
    and only_catches_move_prizes(before, after)
    and tracks_held_prizes(before, after)
    and keeps_to_the_rounds(before, after)
    and leaves_others_their_turn(before, after, user_id)
    and keeps_moving(before, after, user_id)
    and (is_in_step(after) or not is_in_step(before))
}

fn continues<T: Equal>(earlier: [T], later: [T]) -> Bool {
  earlier.size <= later.size and every i in 0..earlier.size { later[i] == earlier[i] }
}

fn adds_round(earlier: [Size], later: [Size], round: Size) -> Bool {
  later.size == earlier.size + 1 and continues(earlier, later) and later.last() == round
}

fn opened(player: Player) -> Int { player.draws.sum(oysters => Int(oysters)) }

fn shouted(player: Player) -> Int { player.shouts.last() else 0 }

fn inspections_by(game: Game, id: Str) -> Int {
  game.inspections.count(made => made.inspector == id)
}

fn new_inspection(before: Game, after: Game) -> Inspection? {
  after.inspections.get(before.inspections.size)
}

fn is_empty_handed(player: Player) -> Bool {
  Player { draws, shouts, ready_round, rounds_won, prizes, rounds_held } = player
  draws.is_empty()
    and shouts.is_empty()
    and ready_round == 0
    and rounds_won.is_empty()
    and prizes == 0
    and rounds_held.is_empty()
}
