// Calling time, so that a player who has wandered off can't hold up the table for good.
part of game

// It's none until someone has finished their part of this stage.
pub fn Game.deadline(self) -> Moment? { (try @waiting_since) + @settings.pace.patience }

pub fn Game.call_time(edit self, id: Str, round: Int, stage: Stage, now: Moment) {
  claim succeeds
    == (round == old @round and stage == old @stage and may_call_time(old self, id, now))
  claim succeeds == has_moved_on(old self, self)
  claim if is_in_step(old self) { is_in_step(self) }
  claim is_fair(old self, self, id)
  claim records_the_winners(old self, self)
  claim is_timely(old self, self, id, now)

  caller = @player_in_turn(id, round, stage)
  if not @has_finished(caller) { fail Refusal.not_finished }
  if not (@deadline() is some(deadline) and deadline <= now) { fail Refusal.too_soon }
  if @stage is :shouting { fill_in_missed_moves(edit @players, @round) }

  @end_stage()
}

// A late player opens no oysters, and repeats their last shout.
fn fill_in_missed_moves(edit players: Map<Text, Player>, round: Size) {
  claim players.size == (old players).size
  claim every id, _ in players { (old players).has(id) }
  claim every id, was in old players {
    players.get(id) is some(now) and stands_pat(was, now) and is_filled_in(was, now, round)
  }

  ids = players.keys()
  for at, id in ids {
    invariant players.size == (old players).size
    invariant every other, _ in players { (old players).has(other) }
    invariant every other, was in old players {
      players.get(other) is some(now) and stands_pat(was, now)
    }

    invariant every other, was in old players {
      players.get(other) is some(now)
        and (if ids[..at].has(other) { is_filled_in(was, now, round) } else { now == was })
    }

    edit player = players[id]
    if player.draws.size < round { player.draws.push(0) }
    if player.shouts.size < round { player.shouts.push(player.latest_shout()) }
  }
}

spec fn stands_pat(was: Player, now: Player) -> Bool {
  continues(was.draws, now.draws)
    and continues(was.shouts, now.shouts)
    and true_count(now) == true_count(was)
    and shouted(now) == shouted(was)
    and now.ready_round == was.ready_round
    and now.prizes == was.prizes
    and identical(now.rounds_won, was.rounds_won)
    and identical(now.rounds_held, was.rounds_held)
    and identical(now.rounds_forfeited, was.rounds_forfeited)
    and identical(now.rounds_passed, was.rounds_passed)
}

spec fn is_filled_in(was: Player, now: Player, round: Size) -> Bool {
  now.draws.size == was.draws.size + (if was.draws.size < round { 1 } else { 0 })
    and now.shouts.size == was.shouts.size + (if was.shouts.size < round { 1 } else { 0 })
}
