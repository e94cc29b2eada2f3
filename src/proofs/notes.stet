// Proves that the notes on the sheet are true. `Game.known_note` in game/sight.stet works them out.
part of game

// A "made up" may rest on a clean verdict. A contest starts with no verdicts, so by this, none ever
// goes stale.
pub proof fn clean_verdicts_stay_true(before: Game, after: Game, user_id: Str) {
  require is_fair(before, after, user_id) and is_in_step(before) and clean_verdicts_hold(before)

  claim clean_verdicts_hold(after)

  if before.stage is :lobby { return }
  prove every id, was in before.players { true_count(was) <= true_count(after.players[id]) } by {
    counts_never_go_down(after.players[id], was.draws.size)
    prove identical(after.players[id].draws[..was.draws.size], was.draws)
  }
}

pub proof fn notes_are_true(game: Game, viewer: Str, id: Str, round: Size) {
  require is_in_step(game) and clean_verdicts_hold(game)

  claim if game.known_note(viewer, id, round) is some(note) {
    player = game.players[id]
    is_held = player.rounds_held.has(round)
    match note {
      :taken_away => player.rounds_won.has(round) and not is_held
      :made_up => is_held and player.shouts[round - 1] <= true_count(player)
      :short(oysters) =>
        is_held and oysters > 0 and true_count(player) + oysters == player.shouts[round - 1]
    }
  }

  player = game.players.get(id) else return
  prove every made in game.inspections {
    if game.known_count(viewer, id, made.round) is some(count) { count <= true_count(player) }
  } by {
    if made.round <= player.draws.size { counts_never_go_down(player, made.round) }
  }
}

// A prize that's in play comes to be noted as taken away only when its winner is caught.
pub proof fn only_a_catch_takes_away(
  before: Game,
  after: Game,
  user_id: Str,
  viewer: Str,
  id: Str,
  round: Size,
) {
  require is_fair(before, after, user_id) and records_the_winners(before, after)
  require before.stage is :shouting | :inspecting and after.settings == before.settings
  require before.players.has(id) and before.players[id].rounds_forfeited.is_empty()

  claim if after.known_note(viewer, id, round) is some(:taken_away)
      and before.known_note(viewer, id, round) is not some(:taken_away) {
    new_inspection(before, after) is some(made) and made.shucker == id and made.verdict is :caught
  }
}

pub proof fn shortfalls_are_those_counted(game: Game, viewer: Str) {
  require game.players.has(viewer)

  spec held = game.players[viewer].rounds_held
  claim game.prizes_not_made_up(viewer) == held.count(round => is_noted_short(game, viewer, round))
  claim every round: Size {
    if is_noted_short(game, viewer, round) { held.has(round) }
  }
}

proof fn counts_never_go_down(player: Player, round: Size) {
  require round <= player.draws.size

  claim count_after(player, round) <= true_count(player)
}

spec fn is_noted_short(game: Game, viewer: Str, round: Size) -> Bool {
  game.known_note(viewer, viewer, round) is some(:short(_))
}

spec fn clean_verdicts_hold(game: Game) -> Bool {
  every made in game.inspections {
    made.round >= 1
      and (if made.verdict is :clean {
        game.players.get(made.shucker) is some(player) and not owes_for(player, made.round)
      })
  }
}
