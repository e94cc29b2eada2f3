// What the scenes share.
import test_tabs { BrowserTab }
import unicode
import server/scenarios { TestClient, wait }
import ../share/contest { Rounds, Settings }
import ./account { joined }
import ./board { Board, Seat }
import ./hosting
import ./lobby
import ./moves

// Ann is the host.
pub data Party { code: Text, ann: TestClient, bo: TestClient, cy: TestClient }

pub fn party_in_lobby(rounds: Rounds = 3, has_reckoning: Bool = false) -> Party {
  (ann, bo, cy) = (joined("Ann"), joined("Bo"), joined("Cy"))
  settings = Settings { title: "Friday", rounds, pace: :brisk, has_reckoning }
  code = ann.send(Server.hosting.host(settings))
  bo.send(Server.lobby.join(code))
  cy.send(Server.lobby.join(code))
  Party { code, ann, bo, cy }
}

// Accounts with these names sit down in order, and the first is the host. The Party has the first
// three.
pub fn party_of(names: [Text]) -> Party {
  players = List.filled_by(names.size, i => joined("player{i}", shown_as: names[i]))
  code = players[0].send(Server.hosting.host(Settings { title: "Friday", rounds: 1, pace: :brisk }))
  for player in players { player.send(Server.lobby.join(code)) }
  Party { code, ann: players[0], bo: players[1], cy: players[2] }
}

pub fn started_party(rounds: Rounds = 3, has_reckoning: Bool = false) -> Party {
  party = party_in_lobby(rounds, has_reckoning)
  start_contest(party.ann, party.code)
  party
}

// Starts it with whoever has a seat now.
pub fn start_contest(host: TestClient, code: Str) {
  player_ids = host.send(Server.board.show(code)).seats.map(seat => copy seat.id)
  host.send(Server.lobby.start(code, player_ids))
}

// Ann bluffs her way to the first prize, and catches up before Cy inspects her. Bo wins the second
// honestly. Cy shouts wildly for the third, and Bo takes it away.
pub fn finished_party() -> Party {
  party = started_party()
  party.all_shout([4, 5, 3], [10, 5, 3])
  party.end_round()
  party.all_shout([8, 10, 4], [12, 15, 8])
  party.inspect(party.cy, party.ann)
  party.end_round()
  party.all_shout([2, 5, 3], [14, 18, 40])
  party.inspect(party.bo, party.cy)
  party.end_round()
  party
}

pub fn Party.board(self, viewer: TestClient) -> Board { viewer.send(Server.board.show(@code)) }

pub fn Party.seat(self, player: TestClient) -> Seat {
  @board(player).seats.first_where(seat => seat.is_you) else panic("they have no seat")
}

pub fn Party.names(self, viewer: TestClient) -> List<Text> {
  @board(viewer).seats.map(seat => copy seat.name)
}

pub fn Party.remove(self, player: TestClient) {
  @ann.send(Server.lobby.unseat(@code, @seat(player).id))
}

// Rigs the next draw, so that a scene can work out its answers by hand.
pub fn rig_draw(oysters: Int) { Random.below.answer_next(oysters - 1) }

pub fn Party.draw_and_shout(self, player: TestClient, oysters: Int, total: Int) {
  round = @board(player).round
  rig_draw(oysters)
  player.send(Server.moves.draw(@code, round))
  player.send(Server.moves.shout(@code, round, total))
}

// The lists are for Ann, Bo and Cy.
pub fn Party.all_shout(self, draws: [Int], shouts: [Int]) {
  for i, player in [@ann, @bo, @cy] { @draw_and_shout(player, draws[i], shouts[i]) }
}

pub fn Party.inspect(self, inspector: TestClient, rival: TestClient) {
  inspector.send(Server.moves.inspect(@code, @board(inspector).round, @seat(rival).id))
}

pub fn Party.end_round(self) {
  round = @board(@ann).round
  for player in [@ann, @bo, @cy] { player.send(Server.moves.be_ready(@code, round)) }
}

pub fn Party.open_tab(self, viewer: TestClient) -> BrowserTab {
  viewer.open_tab("/contests/{@code}")
}

// Waits until the open pages have caught up with what other people have done.
pub fn let_pages_follow() { wait(5s) }

// What's left of a text for someone to read.
pub fn visible_part(text: Str) -> Text {
  var visible = ""
  for c in text.chars {
    if not unicode.is_default_ignorable(c) { visible.push_char(c) }
  }

  visible
}
