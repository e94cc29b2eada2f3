// Proves that these moves don't copy a secret to where the viewer can see it. Each has anyone make
// one move in two contests that look alike to the viewer, and they have to go on looking alike. The
// `proved require` lines list what the move is meant to give away.
part of game

pub fn drawing_tells_nothing(
  edit a: Game,
  edit b: Game,
  viewer: Str,
  id: Str,
  oysters: (Draw, Draw),
) -> ProofOnly<Bool> fails nothing {
  proved require look_alike(a, b, viewer) and is_in_step(a)
  proved require if id == viewer { oysters.0 == oysters.1 }
  claim result

  spec was_a = a
  spec was_b = b
  a.draw(id, a.round, oysters.0) catch _ { return proof_only(true) }
  b.draw(id, b.round, oysters.1) catch _ { return proof_only(false) }
  prove identical(a.players.keys(), was_a.players.keys())
    and identical(b.players.keys(), was_b.players.keys())
  prove every seated: Text { a.players.has(seated) == b.players.has(seated) }
  prove seats_look_alike(was_a, viewer, id, was_a.players[id], was_b.players[id])
  prove every round in 0..=was_a.players[id].draws.size {
    count_after(a.players[id], round) == count_after(was_a.players[id], round)
      and count_after(b.players[id], round) == count_after(was_b.players[id], round)
  }

  prove every seated, player in was_a.players {
    seats_look_alike(was_a, viewer, seated, player, was_b.players[seated])
  }

  prove every seated, player in a.players {
    seats_look_alike(a, viewer, seated, player, b.players[seated])
  }

  proof_only(look_alike(a, b, viewer))
}

// This leaves out the round's last shout, which unseals them all.
pub fn shouting_tells_nothing(
  edit a: Game,
  edit b: Game,
  viewer: Str,
  id: Str,
  totals: (Total, Total),
  now: Moment,
) -> ProofOnly<Bool> fails nothing {
  proved require look_alike(a, b, viewer) and is_in_step(a)
  proved require if id == viewer { totals.0 == totals.1 }
  claim result

  spec was_a = a
  spec was_b = b
  a.shout(id, a.round, totals.0, now) catch _ { return proof_only(true) }
  b.shout(id, b.round, totals.1, now) catch _ { return proof_only(true) }
  if a.stage is not :shouting or b.stage is not :shouting { return proof_only(true) }
  prove identical(a.players.keys(), was_a.players.keys())
    and identical(b.players.keys(), was_b.players.keys())
  prove every seated: Text { a.players.has(seated) == b.players.has(seated) }
  prove seats_look_alike(was_a, viewer, id, was_a.players[id], was_b.players[id])
  prove seats_look_alike(a, viewer, id, a.players[id], b.players[id])
  prove every seated, player in was_a.players {
    seats_look_alike(was_a, viewer, seated, player, was_b.players[seated])
  }

  prove every seated, player in a.players {
    seats_look_alike(a, viewer, seated, player, b.players[seated])
  }

  proof_only(look_alike(a, b, viewer))
}

pub fn inspecting_tells_only_the_verdict(
  edit a: Game,
  edit b: Game,
  viewer: Str,
  id: Str,
  rival: Str,
) -> ProofOnly<Bool> fails nothing {
  proved require look_alike(a, b, viewer) and a.players.has(rival) and b.players.has(rival)
  proved require is_in_step(a)
  proved require is_ahead(a.players[rival]) == is_ahead(b.players[rival])
  proved require if id == viewer { true_count(a.players[rival]) == true_count(b.players[rival]) }
  claim result

  spec was_a = a
  spec was_b = b
  a.inspect(id, a.round, rival) catch _ { return proof_only(true) }
  b.inspect(id, b.round, rival) catch _ { return proof_only(false) }
  prove identical(a.players.keys(), was_a.players.keys())
    and identical(b.players.keys(), was_b.players.keys())
  prove every seated: Text { a.players.has(seated) == b.players.has(seated) }
  prove seats_look_alike(was_a, viewer, id, was_a.players[id], was_b.players[id])
  prove seats_look_alike(was_a, viewer, rival, was_a.players[rival], was_b.players[rival])
  prove identical(a.inspections, b.inspections)
  prove seats_look_alike(a, viewer, rival, a.players[rival], b.players[rival])
  prove seats_look_alike(a, viewer, id, a.players[id], b.players[id])
  prove every seated, player in was_a.players {
    seats_look_alike(was_a, viewer, seated, player, was_b.players[seated])
  }

  prove every seated, player in a.players {
    seats_look_alike(a, viewer, seated, player, b.players[seated])
  }

  proof_only(look_alike(a, b, viewer))
}

// Unless it ends the contest, which opens every tray.
pub fn being_ready_tells_nothing(
  edit a: Game,
  edit b: Game,
  viewer: Str,
  id: Str,
  now: Moment,
) -> ProofOnly<Bool> fails nothing {
  proved require look_alike(a, b, viewer)
  claim result

  a.be_ready(id, a.round, now) catch _ { return proof_only(true) }
  b.be_ready(id, b.round, now) catch _ { return proof_only(false) }
  prove a.stage == b.stage and a.stage is not :lobby
  if a.stage is :over { return proof_only(b.stage is :over) }
  prove a.removed.has(viewer) == b.removed.has(viewer)
  prove identical(a.players.keys(), b.players.keys())
  prove every seated: Text { a.players.has(seated) == b.players.has(seated) }
  proof_only(a.stage == b.stage and look_alike(a, b, viewer))
}

spec fn is_ahead(player: Player) -> Bool { shouted(player) > true_count(player) }
