// What the scenes share.
import test_tabs { BrowserTab }
import unicode
import server/scenarios { TestClient, wait }
import ../share/contest { Rounds, Settings }
import ./account { joined }
import ./board { Board, Seat }
import ./hosting
import ./lobby
import ./moves

// A contest and its players, in the order that they sat down. The first is the host.
pub data Party { code: Text, players: List<TestClient> }

// Most scenes seat some or all of Ann, Bo, Cy and Di, in that order. The others use `players`.
pub fn Party.ann(self) -> TestClient { @players[0] }
pub fn Party.bo(self) -> TestClient { @players[1] }
pub fn Party.cy(self) -> TestClient { @players[2] }
pub fn Party.di(self) -> TestClient { @players[3] }

const usual_names: List<Text> = ["Ann", "Bo", "Cy"]

// Returns a new account for each name. The names needn't differ, or fit in an email address.
pub fn accounts_named(names: [Text]) -> List<TestClient> {
  List.filled_by(names.size, i => joined("player{i}", shown_as: names[i]))
}

// The first player opens a lobby, and the others sit down.
pub fn seated(players: [TestClient], settings: Settings) -> Party {
  code = players[0].send(Server.hosting.host(settings))
  for guest in players[1..] { guest.send(Server.lobby.join(code)) }
  Party { code, players }
}

pub fn party_in_lobby(
  names: [Text] = usual_names,
  rounds: Rounds = 3,
  has_reckoning: Bool = false,
) -> Party {
  seated(accounts_named(names), Settings { title: "Friday", rounds, pace: :brisk, has_reckoning })
}

pub fn started_party(
  names: [Text] = usual_names,
  rounds: Rounds = 3,
  has_reckoning: Bool = false,
) -> Party {
  party = party_in_lobby(names, rounds, has_reckoning)
  start_contest(party.players[0], party.code)
  party
}

// Starts it with whoever has a seat now.
pub fn start_contest(host: TestClient, code: Str) {
  player_ids = host.send(Server.board.show(code)).seats.map(seat => copy seat.id)
  host.send(Server.lobby.start(code, player_ids))
}

// Ann bluffs her way to the first prize, and catches up before Cy inspects her. Bo wins the second
// honestly. Cy shouts wildly for the third, and Bo takes it away.
pub fn finished_party() -> Party {
  party = started_party()
  party.all_shout([4, 5, 3], [10, 5, 3])
  party.end_round()
  party.all_shout([8, 10, 4], [12, 15, 8])
  party.inspect(party.cy(), party.ann())
  party.end_round()
  party.all_shout([2, 5, 3], [14, 18, 40])
  party.inspect(party.bo(), party.cy())
  party.end_round()
  party
}

pub fn Party.board(self, viewer: TestClient) -> Board { viewer.send(Server.board.show(@code)) }

pub fn Party.seat(self, player: TestClient) -> Seat {
  @board(player).seats.first_where(seat => seat.is_you) else panic("they have no seat")
}

pub fn Party.names(self, viewer: TestClient) -> List<Text> {
  @board(viewer).seats.map(seat => copy seat.name)
}

pub fn Party.prizes(self) -> List<Int> { @board(@players[0]).seats.map(seat => seat.prizes) }

pub fn Party.remove(self, player: TestClient) {
  @players[0].send(Server.lobby.unseat(@code, @seat(player).id))
}

// Rigs the next draw, so that a scene can work out its answers by hand.
pub fn rig_draw(oysters: Int) { Random.below.answer_next(oysters - 1) }

pub fn Party.draw_and_shout(self, player: TestClient, oysters: Int, total: Int) {
  round = @board(player).round
  rig_draw(oysters)
  player.send(Server.moves.draw(@code, round))
  player.send(Server.moves.shout(@code, round, total))
}

// Each list has a number for each player.
pub fn Party.all_shout(self, draws: [Int], shouts: [Int]) {
  require draws.size == @players.size and shouts.size == @players.size

  for i, player in @players { @draw_and_shout(player, draws[i], shouts[i]) }
}

pub fn Party.inspect(self, inspector: TestClient, rival: TestClient) {
  inspector.send(Server.moves.inspect(@code, @board(inspector).round, @seat(rival).id))
}

pub fn Party.end_round(self) {
  round = @board(@players[0]).round
  for player in @players { player.send(Server.moves.be_ready(@code, round)) }
}

pub fn Party.open_tab(self, viewer: TestClient) -> BrowserTab {
  viewer.open_tab("/contests/{@code}")
}

pub fn Party.open_tabs(self) -> List<BrowserTab> { @players.map(player => @open_tab(player)) }

// Waits until the open pages have caught up with what other people have done.
pub fn let_pages_follow() { wait(5s) }

// What's left of a text for someone to read.
pub fn visible_part(text: Str) -> Text {
  var visible = ""
  for c in text.chars {
    if not unicode.is_default_ignorable(c) { visible.push_char(c) }
  }

  visible
}
