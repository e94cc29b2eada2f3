// Calling time, so that a player who has wandered off can't hold up the table for good.
part of game

// It's none until someone has finished their part of this stage.
pub fn Game.deadline(self) -> Moment? { (try @waiting_since) + @settings.pace.patience }

pub fn Game.call_time(edit self, id: Str, round: Int, stage: Stage, now: Moment) {
  caller = @player_in_turn(id, round, stage)
  if not @has_finished(caller) { fail Refusal.not_finished }
  if not (@deadline() is some(deadline) and deadline <= now) { fail Refusal.too_soon }
  if @stage is :shouting {
    for _, edit player in @players { player.stand_pat(@round) }
  }

  @end_stage()
}

// Fills in whatever the player hasn't done this round.
fn Player.stand_pat(edit self, round: Size) {
  if @draws.size < round { @draws.push(0) }
  if @shouts.size < round { @shouts.push(@latest_shout()) }
}
