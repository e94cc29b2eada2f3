// A contest as one person sees it.
part proofs/board

import time
import server/backend { Now, User }
import ../share/contest { PrizeNote, Settings, Stage, Verdict }
import ./access
import ./game { Game, Inspection, Player, look_alike, notes_agree, places_agree, sights_agree }
import ./names
import ./state { State }

pub data Board {
  code: Text,
  settings: Settings,
  stage: Stage,
  round: Int,
  seats: List<Seat>,
  removed: List<RemovedPlayer>,  // This is empty for all but the host of a lobby.
  you_are_removed: Bool,
  your_prizes_not_made_up: Int,
  findings: List<Finding>,
  // How long until time may be called. It isn't a Moment, since the viewer's clock may be wrong.
  time_left: time.Milliseconds?,
  rematch_host: Text?,  // the name of whoever hosts a rematch that the viewer can go to
}

pub data Seat {
  key id: Text,
  name: Text,  // numbered and isolated, by names.stet
  is_you: Bool,
  is_host: Bool,
  prizes: Int,
  place: Int,
  inspections_left: Int,
  has_finished: Bool,
  you_may_inspect: Bool,
  entries: List<Entry>,  // one for each round that has begun
}

pub data RemovedPlayer { key id: Text, name: Text }

// The shout, count and note are none if they're still to come, or if the viewer may not know them.
pub data Entry {
  key round: Int,
  shout: Int?,
  count: Int?,
  won_prize: Bool,         // as the round was played
  forfeited_prize: Bool,   // at the reckoning
  was_passed_prize: Bool,  // likewise
  note: PrizeNote?,
}

pub data Finding { round: Int, inspector_id: Text, shucker_id: Text, verdict: Verdict }

export query show(user: User, db: State, now: Now, code: Text) -> Board {
  claim if succeeds {
    access.visible_game(db, user.id, code) is some(shown)
      and are_seats(result.seats, db, shown, user.id)
      and result.your_prizes_not_made_up == shown.prizes_not_made_up(user.id)
  }

  claim if succeeds { names.all_differ(result.seats.map(seat => seat.name)) }

  game = access.open_game(db, user.id, code)
  ids = game.players.keys()
  seat_names = names.ready_to_draw(db, ids)
  Board {
    code,
    settings: game.settings,
    stage: game.stage,
    round: game.round,
    seats: List.filled_by(
      ids.size,
      i => seat(game, user.id, ids[i], game.players[ids[i]], seat_names[i]),
    ),
    removed: removed_players(db, ids, game.known_removals(user.id)),
    you_are_removed: game.is_removed(user.id),
    your_prizes_not_made_up: game.prizes_not_made_up(user.id),
    findings: game.inspections.map(finding),
    time_left: game.deadline().map(deadline => max(deadline - now, 0s)),
    rematch_host: rematch_host_seat(db, game, user.id).map(i => seat_names[i]),
  }
}

fn seat(game: Game, viewer: Str, id: Str, player: Player, name: Str) -> Seat {
  // Each count, shout and prize is shown under its own player and round.
  claim result.id == id and result.prizes == player.prizes and result.entries.size == game.round
  claim every i, entry in result.entries {
    entry.round == i + 1
      and entry.count == game.known_count(viewer, id, i + 1)
      and entry.shout == game.known_shout(viewer, id, i + 1)
      and entry.won_prize == player.rounds_won.has(i + 1)
      and entry.forfeited_prize == player.rounds_forfeited.has(i + 1)
      and entry.was_passed_prize == player.rounds_passed.has(i + 1)
      and entry.note == game.known_note(viewer, id, i + 1)
  }

  Seat {
    id,
    name,
    is_you: id == viewer,
    is_host: id == game.host_id,
    prizes: player.prizes,
    place: game.place(player),
    inspections_left: game.inspections_left(id),
    has_finished: game.has_finished(player),
    you_may_inspect: may_inspect(game, viewer, id),
    entries: List.filled_by(game.round, i => Entry {
      round: i + 1,
      shout: game.known_shout(viewer, id, i + 1),
      count: game.known_count(viewer, id, i + 1),
      won_prize: player.rounds_won.has(i + 1),
      forfeited_prize: player.rounds_forfeited.has(i + 1),
      was_passed_prize: player.rounds_passed.has(i + 1),
      note: game.known_note(viewer, id, i + 1),
    }),
  }
}

fn may_inspect(game: Game, viewer: Str, rival: Str) -> Bool {
  game.check_may_inspect(viewer, game.round, rival) catch _ { return false }
  true
}

fn finding(inspection: Inspection) -> Finding {
  Inspection { round, inspector, shucker, verdict } = inspection
  Finding { round, inspector_id: inspector, shucker_id: shucker, verdict }
}

// They're numbered after the seats, so that the host can tell them from those who are still here.
fn removed_players(db: State, seated: [Text], removed: [Text]) -> List<RemovedPlayer> {
  all_names = names.ready_to_draw(db, seated + removed)
  List.filled_by(removed.size, i => RemovedPlayer {
    id: removed[i],
    name: all_names[seated.size + i],
  })
}

// Returns where the host of the rematch sat in this contest.
fn rematch_host_seat(db: State, game: Game, viewer: Str) -> Int? {
  rematch = try access.visible_game(db, viewer, try game.rematch_code)
  game.players.keys().find(rematch.host_id)
}
