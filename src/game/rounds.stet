// A round: everyone draws and shouts, the shouts are heard, and everyone says that they're ready.
// Each move names the round that the player was looking at, so a late one can't land in the next.
part of game

pub fn Game.draw(edit self, id: Str, round: Int, oysters: Draw) {
  // Each player gets their one draw, which is added to their own tray.
  claim succeeds
    == (old @stage == :shouting
      and round == old @round
      and (old @players).get(id) is some(was)
      and was.draws.size < round)
  claim if succeeds {
    true_count(@players[id]) == true_count((old @players)[id]) + oysters
  }

  claim is_fair(old self, self, id)
  claim records_the_winners(old self, self)

  var player = @player_in_turn(id, round, :shouting)
  if player.draws.size >= @round { fail Refusal.already_drawn }
  player.draws.push(oysters)
  @players[id] = player
}

pub fn Game.shout(edit self, id: Str, round: Int, total: Total, now: Moment) {
  // Any total that doesn't go down is accepted, whatever is in the tray, and is saved as it is.
  claim succeeds
    == (old @stage == :shouting
      and round == old @round
      and (old @players).get(id) is some(was)
      and was.shouts.size < round <= was.draws.size
      and total >= shouted(was))
  claim if succeeds {
    @players.get(id) is some(shouter) and shouted(shouter) == total
  }

  claim is_fair(old self, self, id)
  claim records_the_winners(old self, self)
  claim is_timely(old self, self, id, now)

  var player = @player_in_turn(id, round, :shouting)
  if player.draws.size < @round { fail Refusal.not_drawn }
  if player.shouts.size >= @round { fail Refusal.already_shouted }
  if total < player.latest_shout() { fail Refusal.shout_went_down }
  player.shouts.push(total)
  @players[id] = player
  @go_on_or_wait(now)
}

pub fn Game.be_ready(edit self, id: Str, round: Int, now: Moment) {
  claim succeeds == (old @stage == :inspecting and round == old @round and (old @players).has(id))
  claim is_fair(old self, self, id)
  claim records_the_winners(old self, self)
  claim is_timely(old self, self, id, now)

  var player = @player_in_turn(id, round, :inspecting)
  player.ready_round = @round
  @players[id] = player
  @go_on_or_wait(now)
}

// Returns whether the player has done their part of this stage.
pub fn Game.has_finished(self, player: Player) -> Bool {
  match @stage {
    :shouting => player.shouts.size >= @round
    :inspecting => player.ready_round >= @round
    :lobby | :over => true
  }
}

fn Game.player_in_turn(self, id: Str, round: Int, stage: Stage) -> Player {
  player = @player(id)
  if @stage is :lobby { fail Refusal.not_started }
  if @stage is :over { fail Refusal.is_over }
  if round != @round or stage != @stage { fail Refusal.out_of_turn }
  player
}

fn Game.go_on_or_wait(edit self, now: Moment) {
  if @waiting_since is none { @waiting_since = now }
  if @players.all((_, player) => @has_finished(player)) { @end_stage() }
}

fn Game.end_stage(edit self) {
  claim highest_shout_wins(old self, self)
  claim records_the_winners(old self, self)

  @waiting_since = none
  if @stage is :shouting {
    award_prizes(edit @players, @round)
    @stage = :inspecting
  } else if @round < @settings.rounds {
    @round += 1
    @stage = :shouting
  } else {
    if @settings.has_reckoning { reckon(edit @players, @round) }
    @stage = :over
  }
}

fn award_prizes(edit players: Map<Text, Player>, round: Size) {
  claim players.size == (old players).size
  claim every id, _ in players { (old players).has(id) }
  claim every id, was in old players {
    players.get(id) is some(now) and is_awarded(was, now, old players, round)
  }

  heard = copy players
  for id, player in heard {
    invariant players.size == heard.size and every other, _ in players { heard.has(other) }
    invariant every other, was in heard {
      players.get(other) is some(now)
        and (if _rest.has(other) { now == was } else { is_awarded(was, now, heard, round) })
    }

    if heard.all((_, rival) => rival.latest_shout() <= player.latest_shout()) {
      players[id] = player.with_prize(round)
    }
  }
}

spec fn is_awarded(was: Player, now: Player, heard: Map<Text, Player>, round: Size) -> Bool {
  is_highest = every _, rival in heard { shouted(rival) <= shouted(was) }
  now.draws == was.draws
    and now.shouts == was.shouts
    and now.ready_round == was.ready_round
    and identical(now.rounds_forfeited, was.rounds_forfeited)
    and identical(now.rounds_passed, was.rounds_passed)
    and now.prizes == was.prizes + (if is_highest { 1 } else { 0 })
    and (if is_highest {
      adds_round(was.rounds_won, now.rounds_won, round)
        and adds_round(was.rounds_held, now.rounds_held, round)
    } else {
      identical(now.rounds_won, was.rounds_won) and identical(now.rounds_held, was.rounds_held)
    })
}
