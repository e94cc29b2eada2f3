// One contest, as a plain value. Nothing here reads the clock, the store or a random number.

// The moves, and what each player may see of them.
part game/player
part game/seating
part game/rounds
part game/inspections
part game/timekeeping
part game/reckoning
part game/sight

// What `State.rules` tests on every save.
part game/fairness
part game/turns

// Nothing in proofs/ ever runs.
part proofs/harms
part proofs/notes
part proofs/secrets
part proofs/discretion

import server/store
import ../share/contest {
  Draw, PrizeNote, Settings, Stage, Total, Verdict, inspections_each, max_players, min_players,
}
import ./refusal { Refusal }

// This has the `where` of Game and of Player proved for every move, and not just guarded.
must only panic explicitly

pub type Game {
  pub readonly host_id: Text,
  pub readonly opened: Moment,  // when the host opened its lobby
  pub readonly settings: Settings,
  pub readonly players: Map<Text, Player>,  // by user id, in the order that they sat down
  removed: Set<Text> = Set(),  // the user ids that the host is keeping out, oldest first
  pub readonly stage: Stage = :lobby,
  pub readonly round: Size = 0,  // Rounds count from 1, so this is 0 in the lobby.
  pub readonly inspections: List<Inspection> = [],
  pub readonly rematch_code: Text? = none,
  waiting_since: Moment? = none,  // when the first player finished this stage
}
  // Nobody inspects more than twice, or inspects their own tray.
  where every made in inspections {
    made.inspector != made.shucker
      and inspections.count(other => other.inspector == made.inspector) <= 2
  }

pub Game is store.Row

pub fn Game.new(host_id: Str, settings: Settings, now: Moment) -> Game {
  claim begins_empty(result, host_id) and is_in_step(result)

  var players = Map<Text, Player>()
  players[host_id] = Player {}
  Game { host_id, opened: now, settings, players }
}

// Players with as many prizes as each other share a place.
pub fn Game.place(self, player: Player) -> Int {
  1 + @players.count((_, rival) => rival.prizes > player.prizes)
}

fn Game.player(self, id: Str) -> Player { @players.get(id) else fail Refusal.not_playing }
