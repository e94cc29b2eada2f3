// What one player may know of another. These are the only ways for a count or a shout to leave the
// module.
part of game

// Returns whether the host is keeping the viewer out.
pub fn Game.is_removed(self, viewer: Str) -> Bool { @removed.has(viewer) }

// Returns the ids of those who have been removed, if the viewer may know them.
pub fn Game.known_removals(self, viewer: Str) -> List<Text> {
  if viewer == @host_id and @stage is :lobby { @removed.keys() } else { [] }
}

// Returns how many prizes the viewer would forfeit at their current count. That says something of
// the count, so nobody is given another player's figure.
pub fn Game.prizes_not_made_up(self, viewer: Str) -> Int {
  claim result == match @players.get(viewer) {
    some(you) if @settings.has_reckoning => you.rounds_held.count(round => owes_for(you, round))
    else => 0
  }

  if not @settings.has_reckoning { return 0 }
  player = @players.get(viewer) else return 0
  player.rounds_not_made_up().size
}

// Returns the shucker's true count after that round's draw, if the viewer may know it.
pub fn Game.known_count(self, viewer: Str, shucker: Str, round: Size) -> Int? {
  claim if result is not none and viewer != shucker and @stage is not :over {
    any made in @inspections {
      (made.inspector, made.shucker, made.round) == (viewer, shucker, round)
    }
  }

  // It's the count as it stood in that round, whatever has been drawn since.
  claim if result is some(count) {
    draws = @players[shucker].draws
    round <= draws.size and count == draws[..round].sum(oysters => Int(oysters))
  }

  // Nobody is denied their own count, or any count on the closing chart.
  claim if @players.get(shucker) is some(owner) and round <= owner.draws.size {
    if viewer == shucker or @stage is :over { result is not none }
  }

  player = try @players.get(shucker)
  has_inspected = @inspections.any(
    made => made.inspector == viewer and made.shucker == shucker and made.round == round
  )
  may_know = viewer == shucker or has_inspected or @stage is :over
  if not may_know or round > player.draws.size { return none }
  player.draws[..round].sum(oysters => Int(oysters))
}

// A count that's given during play stays the same, however the contest goes on. So an inspector
// keeps the count that they found, and never reads a later one in its place.
pub proof fn known_count_stays(before: Game, after: Game, viewer: Str, shucker: Str, round: Size) {
  require before.stage is :shouting | :inspecting and keeps_history(before, after)

  claim if before.known_count(viewer, shucker, round) is some(count) {
    after.known_count(viewer, shucker, round) == count
  }
}

// Returns what the shucker shouted in that round, if the viewer may know it. A shout is sealed
// until all of them are in, or the last to shout could always top the rest by one.
pub fn Game.known_shout(self, viewer: Str, shucker: Str, round: Size) -> Total? {
  claim if viewer != shucker and @stage is :shouting and round == @round { result is none }
  claim if viewer == shucker or @stage is not :shouting or round < @round {
    if @players.get(shucker) is some(shouter) { result == shouter.shouts.get(round - 1) }
  }

  player = try @players.get(shucker)
  is_sealed = @stage is :shouting and round >= @round
  if is_sealed and viewer != shucker { return none }
  player.shouts.get(round - 1)
}

// Returns how the prize that the shucker won in that round stands, if the viewer may know it. It's
// none for one that has been forfeited, which the board marks by itself.
pub fn Game.known_note(self, viewer: Str, shucker: Str, round: Size) -> PrizeNote? {
  claim if not @settings.has_reckoning { result is none }

  // Nobody is denied a note on a prize that has gone, or on one whose holder's count they may know.
  claim if @settings.has_reckoning and is_in_step(self) and @players.get(shucker) is some(winner) {
    is_held = winner.rounds_held.has(round)
    has_gone =
      winner.rounds_won.has(round) and not is_held and not winner.rounds_forfeited.has(round)
    may_know = viewer == shucker or @known_count(viewer, shucker, @round) is not none
    (result is some(:taken_away)) == has_gone
      and (if is_held and may_know and 1 <= round <= rounds_heard(self) { result is not none })
  }

  if not @settings.has_reckoning { return none }
  player = try @players.get(shucker)
  if not player.rounds_held.has(round) {
    is_taken = player.rounds_won.has(round) and not player.rounds_forfeited.has(round)
    return if is_taken { :taken_away } else { none }
  }

  // A rival's true count would give their tray away, so this goes by what the viewer knows of it.
  total = try @known_shout(viewer, shucker, round)
  latest = if viewer == shucker {
    some(player.count())
  } else {
    @known_count(viewer, shucker, @round)
  }

  if latest is some(count) {
    return if total <= count { :made_up } else { :short(total - count) }
  }

  is_covered = total == 0
    or @inspections.any(made => made.shucker == shucker and @vouches_for(made, viewer, total))
  if is_covered { :made_up } else { none }
}

spec fn rounds_heard(game: Game) -> Int {
  if game.stage is :shouting { game.round - 1 } else { game.round }
}

// Returns whether the inspection told the viewer that the tray had at least this many oysters. If
// so, it still has.
fn Game.vouches_for(self, made: Inspection, viewer: Str, total: Total) -> Bool {
  if @known_count(viewer, made.shucker, made.round) is some(count) and total <= count {
    return true
  }

  made.verdict is :clean
    and @known_shout(viewer, made.shucker, made.round) is some(upheld)
    and total <= upheld
}
