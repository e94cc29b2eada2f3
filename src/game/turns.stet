// When a contest may move on. Ending a round's shouting unseals its shouts, and ending the contest
// opens every tray. `State.rules` tests these on every save, as it does those in fairness.stet.
part of game

// `State.invariants` holds this of every saved contest. Nothing that has been played is ever
// rewritten, so it leaves each player just one draw and then one shout in a round.
pub fn is_in_step(game: Game) -> Bool {
  is_round_right = match game.stage {
    :lobby => game.round == 0
    :shouting | :inspecting => 1 <= game.round <= game.settings.rounds
    :over => game.round == game.settings.rounds
  }

  rounds_heard = if game.stage is :shouting { Int(game.round) - 1 } else { Int(game.round) }
  is_round_right
    and game.inspections.all(made => made.round <= rounds_heard)
    and game.players.all((_, player) => {
      player.ready_round <= rounds_heard <= player.shouts.size <= player.draws.size <= game.round
    })
}

pub fn keeps_to_the_rounds(before: Game, after: Game) -> Bool {
  if not has_moved_on(before, after) { return true }
  match (before.stage, after.stage) {
    (:lobby, :shouting) => after.round == 1
    (:shouting, :inspecting) => after.round == before.round
    (:inspecting, :shouting) =>
      before.round < before.settings.rounds and after.round == before.round + 1
    (:inspecting, :over) => before.round >= before.settings.rounds and after.round == before.round
    else => false
  }
}

// A stage is ended by the last player to finish it, or by one who calls time.
pub fn waits_for_everyone(before: Game, after: Game, user_id: Str, now: Moment) -> Bool {
  if before.stage is :lobby or not has_moved_on(before, after) { return true }
  if may_call_time(before, user_id, now) { return true }
  after.players.get(user_id) is some(last)
    and is_done(last, before)
    and every id, player in before.players { id == user_id or is_done(player, before) }
}

// `waits_for_everyone` goes by who is done and when the wait began, so neither may be forged.
pub fn keeps_true_time(before: Game, after: Game, user_id: Str, now: Moment) -> Bool {
  if before.stage is not :lobby and has_moved_on(before, after) {
    return after.waiting_since is none
  }

  after.waiting_since == before.waiting_since
    or (before.waiting_since is none
      and after.waiting_since == now
      and has_just_finished(before, after, user_id))
}

// When a player finishes, the stage ends, or else the wait is running for someone who hasn't.
// Otherwise nobody could call time, and one absent player would hold up the table for good.
pub fn keeps_moving(before: Game, after: Game, user_id: Str) -> Bool {
  was = before.players.get(user_id) else return true
  now = after.players.get(user_id) else return true
  if has_moved_on(before, after) or is_done(was, before) or not is_done(now, after) { return true }
  after.waiting_since is not none and any _, player in after.players { not is_done(player, after) }
}

// Only the end of the shouting may fill in someone's missed draw or shout.
pub fn leaves_others_their_turn(before: Game, after: Game, user_id: Str) -> Bool {
  ends_shouting = before.stage is :shouting and after.stage is not :shouting
  before.players.all((id, was) => {
    now = after.players.get(id) else return true
    if id == user_id { return true }
    now.ready_round == was.ready_round
      and (ends_shouting
        or (now.draws.size == was.draws.size and now.shouts.size == was.shouts.size))
  })
}

// The moves that can end a stage each claim this, as they do `is_fair`.
spec fn is_timely(before: Game, after: Game, user_id: Str, now: Moment) -> Bool {
  waits_for_everyone(before, after, user_id, now) and keeps_true_time(before, after, user_id, now)
}

fn may_call_time(game: Game, user_id: Str, now: Moment) -> Bool {
  game.players.get(user_id) is some(caller)
    and is_done(caller, game)
    and game.waiting_since is some(since)
    and since + game.settings.pace.patience <= now
}

fn has_just_finished(before: Game, after: Game, id: Str) -> Bool {
  was = before.players.get(id) else return false
  now = after.players.get(id) else return false
  if before.stage is :shouting { now.shouts.size > was.shouts.size } else { is_done(now, before) }
}

fn has_moved_on(before: Game, after: Game) -> Bool {
  after.stage != before.stage or after.round != before.round
}

// Returns whether the player has done their part of the stage that `game` is at.
fn is_done(player: Player, game: Game) -> Bool {
  (game.stage is :shouting and player.shouts.size >= game.round)
    or (game.stage is :inspecting and player.ready_round >= game.round)
}
