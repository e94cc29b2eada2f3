// What's secret, stated apart from the code in game/sight.stet that keeps it so.
part of game

// Whether two contests differ only in counts, shouts and removals that the viewer may not know. It
// names each field that isn't secret, so one that's added later can't reach a reply until it's
// named here.
pub spec fn look_alike(a: Game, b: Game, viewer: Str) -> Bool {
  opaque
  identical(a.host_id, b.host_id)
    and identical(a.settings, b.settings)
    and a.stage == b.stage
    and a.round == b.round
    and identical(a.inspections, b.inspections)
    and identical(a.rematch_code, b.rematch_code)
    and identical(a.waiting_since, b.waiting_since)
    and a.removed.has(viewer) == b.removed.has(viewer)
    and (if viewer == a.host_id and a.stage is :lobby { identical(a.removed, b.removed) })
    and identical(a.players.keys(), b.players.keys())
    and (every id: Text { a.players.has(id) == b.players.has(id) })
    and every id, player in a.players { seats_look_alike(a, viewer, id, player, b.players[id]) }
}

spec fn seats_look_alike(game: Game, viewer: Str, id: Str, a: Player, b: Player) -> Bool {
  a.prizes == b.prizes
    and identical(a.rounds_won, b.rounds_won)
    and identical(a.rounds_held, b.rounds_held)
    and identical(a.rounds_forfeited, b.rounds_forfeited)
    and identical(a.rounds_passed, b.rounds_passed)
    and a.ready_round == b.ready_round
    and a.draws.size == b.draws.size
    and a.shouts.size == b.shouts.size
    and (every i in 0..a.shouts.size {
      is_sealed = id != viewer and game.stage is :shouting and i + 1 >= game.round
      is_sealed or a.shouts[i] == b.shouts[i]
    })
    and (if id == viewer or game.stage is :over { identical(a.draws, b.draws) })
    and every made in game.inspections {
      if made.inspector == viewer and made.shucker == id and made.round <= a.draws.size {
        count_after(a, made.round) == count_after(b, made.round)
      }
    }
}

spec fn count_after(player: Player, round: Int) -> Int {
  player.draws[..round].sum(oysters => Int(oysters))
}

pub proof fn sights_agree(a: Game, b: Game, viewer: Str, id: Str, round: Size) {
  require look_alike(a, b, viewer)

  claim a.known_count(viewer, id, round) == b.known_count(viewer, id, round)
  claim a.known_shout(viewer, id, round) == b.known_shout(viewer, id, round)
}

pub proof fn notes_agree(a: Game, b: Game, viewer: Str, id: Str, round: Size) {
  require look_alike(a, b, viewer)

  claim a.known_note(viewer, id, round) == b.known_note(viewer, id, round)

  prove every earlier: Size {
    a.known_count(viewer, id, earlier) == b.known_count(viewer, id, earlier)
      and a.known_shout(viewer, id, earlier) == b.known_shout(viewer, id, earlier)
  } by {
    sights_agree(a, b, viewer, id, earlier)
  }
}

pub proof fn places_agree(a: Game, b: Game, viewer: Str, id: Str) {
  require look_alike(a, b, viewer) and a.players.has(id)

  claim a.place(a.players[id]) == b.place(b.players[id])
}

// These are what a move is refused by.
pub proof fn turns_agree(a: Game, b: Game, viewer: Str) {
  require look_alike(a, b, viewer)

  claim a.stage == b.stage and a.round == b.round and a.deadline() == b.deadline()
  claim identical(a.players.get(viewer), b.players.get(viewer))
}
