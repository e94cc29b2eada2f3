// Checking a rival's tray.
part of game

// This is public. The count that the inspector saw stays in the tray, where sight.stet finds it.
pub data Inspection { round: Size, inspector: Text, shucker: Text, verdict: Verdict }

pub fn Game.inspect(edit self, id: Str, round: Int, rival: Str) {
  claim is_fair(old self, self, id)
  claim records_the_winners(old self, self)

  // A prize goes to the inspector exactly when the rival has one, and is ahead of their tray.
  claim if succeeds {
    was = (old @players)[rival]
    taken = if shouted(was) > true_count(was) and was.prizes > 0 { 1 } else { 0 }
    @players[rival].prizes == was.prizes - taken
      and @players[id].prizes == (old @players)[id].prizes + taken
  }

  // The inspector is given the count that the verdict went by.
  claim if succeeds and (old @players)[rival].draws.size == @round {
    @known_count(id, rival, @round) == true_count((old @players)[rival])
  }

  // Nobody is denied an inspection that they hold, or charged for one that was refused.
  claim succeeds
    == (old @stage == :inspecting
      and round == old @round
      and id != rival
      and (old @players).has(id)
      and (old @players).has(rival)
      and inspections_by(old self, id) < 2
      and every made in old @inspections { made.round != round or made.shucker != rival })
  claim if fails {
    identical(self, old self)
  } else {
    inspections_by(self, id) == inspections_by(old self, id) + 1
  }

  @check_may_inspect(id, round, rival)
  var inspector = @player(id), shucker = @player(rival)
  verdict = shucker.verdict()
  if verdict is :caught {
    // With no round's prize left, it's one that they got by a catch.
    _ = shucker.rounds_held.pop()
    shucker.prizes -= 1
    inspector.prizes += 1
  }

  @players[id] = inspector
  @players[rival] = shucker
  @inspections.push(Inspection { round: @round, inspector: id, shucker: rival, verdict })
}

// Nothing here depends on what's in the tray, so a refusal gives nothing away.
pub fn Game.check_may_inspect(self, id: Str, round: Int, rival: Str) {
  _ = @player_in_turn(id, round, :inspecting)
  if rival == id or not @players.has(rival) { fail Refusal.not_a_rival }
  if @inspections_left(id) <= 0 { fail Refusal.no_inspections }
  if @inspections.any(made => made.round == @round and made.shucker == rival) {
    fail Refusal.already_inspected
  }
}

pub fn Game.inspections_left(self, id: Str) -> Int {
  inspections_each - @inspections.count(made => made.inspector == id)
}

fn Player.verdict(self) -> Verdict {
  if @latest_shout() <= @count() { return :clean }
  if @prizes > 0 { :caught } else { :caught_with_no_prize }
}
