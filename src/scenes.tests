// What the scenes share.
import calls { ExportCall }
import server/scenarios { TestClient }
import ../share/contest { Rounds, Settings }
import ./account { joined }
import ./board { Board, Seat }
import ./home
import ./lobby

// Ann is the host.
pub data Party { code: Text, ann: TestClient, bo: TestClient, cy: TestClient }

pub fn party_in_lobby(rounds: Rounds = 3) -> Party {
  (ann, bo, cy) = (joined("Ann"), joined("Bo"), joined("Cy"))
  code = ann.send(Server.home.host(Settings { title: "Friday", rounds, pace: :brisk }))
  bo.send(Server.lobby.join(code))
  cy.send(Server.lobby.join(code))
  Party { code, ann, bo, cy }
}

pub fn started_party(rounds: Rounds = 3) -> Party {
  party = party_in_lobby(rounds)
  party.ann.send(Server.lobby.start(party.code))
  party
}

pub fn Party.board(self, viewer: TestClient) -> Board { viewer.send(Server.board.show(@code)) }

pub fn Party.seat(self, player: TestClient) -> Seat {
  @board(player).seats.first_where(seat => seat.is_you) else panic("they have no seat")
}
