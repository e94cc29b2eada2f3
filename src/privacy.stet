// Proves that what the server replies doesn't depend on a count or a shout that the caller may not
// know. Each function makes one call in two worlds that look alike to the caller, and compares the
// outcomes. Nothing runs this code.
import server/backend { Now, Tx, User }
import server/private_rows
import ./access
import ./board
import ./game { Game, look_alike }
import ./home
import ./state { State }

spec fn worlds_look_alike(a: State, b: State, viewer: Str) -> Bool {
  identical(a.names, b.names)
    and every code: Text {
      match (saved_game(a, code), saved_game(b, code)) {
        (some(one), some(other)) => look_alike(one, other, viewer)
        (one, other) => one is none and other is none
      }
    }
}

spec fn saved_game(db: State, code: Str) -> Game? {
  stored = try db.games.row(code)
  try stored.read(private_rows.read_as(stored.owner))
}

// A refusal could give a secret away too.
type Outcome<T, E> = replied(T) | refused(E)

fn outcome<T, E>(call: fn() -> T fails E) -> Outcome<T, E> {
  :replied(call() catch refusal { return :refused(refusal) })
}

pub fn board_keeps_secrets(a: State, b: State, user: User, now: Now, code: Text) -> ProofOnly<Bool> fails nothing {
  proved require worlds_look_alike(a, b, user.id)
  claim result

  one = outcome(() => board.show(user, a, now, code))
  other = outcome(() => board.show(user, b, now, code))
  proof openings_agree(a, b, user.id, code)
  if (one, other) is (:replied(board_a), :replied(board_b))
      and access.visible_game(a, user.id, code) is some(game_a)
      and access.visible_game(b, user.id, code) is some(game_b) {
    proof board.tables_agree(a, b, game_a, game_b, user.id, board_a.seats, board_b.seats)
    proof if game_a.rematch_code is some(rematch) { openings_agree(a, b, user.id, rematch) }
    prove identical(board_a.rematch_host, board_b.rematch_host)
    prove identical(board_a, board_b)
  }

  proof_only(identical(one, other))
}

// A proof can't tell that an index finds the same rows in two tables, so that part is only tested.
pub fn home_keeps_secrets(a: State, b: State, user: User) -> ProofOnly<Bool> fails nothing {
  proved require worlds_look_alike(a, b, user.id)
  claim result

  codes = access.own_codes(a, user)
  if codes != access.own_codes(b, user) { return proof_only(true) }
  one = outcome(() => home.my_contests(user, a))
  other = outcome(() => home.my_contests(user, b))
  prove identical(codes, access.own_codes(b, user))
  prove every code in codes { home.listing(a, user.id, code) returns _ and home.listing(b, user.id, code) returns _ }
  prove every code in codes { identical(home.listing(a, user.id, code), home.listing(b, user.id, code)) } by { listings_agree(a, b, user.id, code) }
  proof map_same(codes, code => home.listing(a, user.id, code), code => home.listing(b, user.id, code))
  prove identical(codes.filter_map(code => home.listing(a, user.id, code)), codes.filter_map(code => home.listing(b, user.id, code)))
  prove one is :replied(list) and identical(list, codes.filter_map(code => home.listing(a, user.id, code)))
  prove other is :replied(list) and identical(list, codes.filter_map(code => home.listing(b, user.id, code)))
  proof_only(identical(one, other))
}

proof fn listings_agree(a: State, b: State, viewer: Str, code: Str) {
  require worlds_look_alike(a, b, viewer)

  claim if home.listing(a, viewer, code) returns one and home.listing(b, viewer, code) returns other { identical(one, other) }

  openings_agree(a, b, viewer, code)
  if access.visible_game(a, viewer, code) is some(game_a) and access.visible_game(b, viewer, code) is some(game_b) and game_a.players.has(viewer) {
    game.places_agree(game_a, game_b, viewer, viewer)
  }
}

proof fn openings_agree(a: State, b: State, viewer: Str, code: Str) {
  require worlds_look_alike(a, b, viewer)

  claim match (access.visible_game(a, viewer, code), access.visible_game(b, viewer, code)) {
    (some(one), some(other)) => look_alike(one, other, viewer)
    (one, other) => one is none and other is none
  }
}
