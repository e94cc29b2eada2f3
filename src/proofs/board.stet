// The steps by which privacy.stet shows that a board keeps secrets.
part of board

pub proof fn seats_agree(a: Game, b: Game, viewer: Str, id: Str, name: Str) {
  require look_alike(a, b, viewer) and a.players.has(id)

  claim if seat(a, viewer, id, a.players[id], name) returns one
      and seat(b, viewer, id, b.players[id], name) returns other {
    identical(one, other)
  }

  places_agree(a, b, viewer, id)
  prove every i in 0..a.round {
    a.known_count(viewer, id, i + 1) == b.known_count(viewer, id, i + 1)
      and a.known_shout(viewer, id, i + 1) == b.known_shout(viewer, id, i + 1)
      and a.known_note(viewer, id, i + 1) == b.known_note(viewer, id, i + 1)
  } by {
    sights_agree(a, b, viewer, id, i + 1)
    notes_agree(a, b, viewer, id, i + 1)
  }
}

pub proof fn tables_agree(
  db_a: State,
  db_b: State,
  a: Game,
  b: Game,
  viewer: Str,
  one: [Seat],
  other: [Seat],
) {
  require identical(db_a.names, db_b.names) and look_alike(a, b, viewer)
  require are_seats(one, db_a, a, viewer) and are_seats(other, db_b, b, viewer)

  claim identical(one, other)

  prove every i in 0..one.size { identical(one[i], other[i]) } by {
    seats_agree(a, b, viewer, a.players.keys()[i], names.ready_to_draw(db_a, a.players.keys())[i])
  }
}

pub spec fn are_seats(seats: [Seat], db: State, game: Game, viewer: Str) -> Bool {
  ids = game.players.keys()
  names.ready_to_draw(db, ids) returns _ and seats.size == ids.size and every i, id in ids {
    name = names.ready_to_draw(db, ids)[i]
    seat(game, viewer, id, game.players[id], name) returns _
      and identical(seats[i], seat(game, viewer, id, game.players[id], name))
  }
}
