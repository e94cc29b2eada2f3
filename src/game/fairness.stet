// What no change to a contest may do. `State.rules` tests these on every save, whichever mutation
// made it. They don't call the moves' helpers, so a slip in one of those can't hide itself.
part of game

// `after` is none for a contest that's being deleted.
pub fn only_host_arranges(before: Game, after: Game?, user_id: Str) -> Bool {
  is_arranging = before.stage is :lobby and user_id == before.host_id
  changed = after else return is_arranging
  if changed.host_id != before.host_id { return false }
  if is_arranging { return true }
  changed.settings == before.settings
    and (before.stage is not :lobby or changed.stage is :lobby)
    and every id, _ in before.players { id == user_id or changed.players.has(id) }
}

pub fn keeps_history(before: Game, after: Game) -> Bool {
  if before.stage is :lobby { return true }
  after.stage is not :lobby
    and after.players.size == before.players.size
    and continues(before.inspections, after.inspections)
    and every id, was in before.players {
      after.players.get(id) is some(now)
        and continues(was.draws, now.draws)
        and continues(was.shouts, now.shouts)
    }
}

pub fn only_own_moves(before: Game, after: Game, user_id: Str) -> Bool {
  before.players.all((id, was) => {
    now = after.players.get(id) else return true
    id == user_id
      or (opened(now) == opened(was)
        and shouted(now) == shouted(was)
        and inspections_by(after, id) == inspections_by(before, id))
  })
}

pub fn highest_shout_wins(before: Game, after: Game) -> Bool {
  if before.stage is not :shouting or after.stage is :shouting { return true }
  before.players.all((id, was) => {
    now = after.players.get(id) else return false
    is_highest = after.players.all((_, rival) => shouted(rival) <= shouted(now))
    now.prizes == was.prizes + (if is_highest { 1 } else { 0 })
  })
}

pub fn only_bluffers_lose_prizes(before: Game, after: Game) -> Bool {
  before.players.all((id, was) => {
    now = after.players.get(id) else return true
    if now.prizes >= was.prizes { return true }
    shouted(was) > opened(was)
      and now.prizes == was.prizes - 1
      and after.inspections.size > before.inspections.size
      and after.inspections.last()?.shucker == id
  })
}

// The longer moves each claim this, which keeps the proofs of `State.rules` short.
spec fn is_fair(before: Game, after: Game, user_id: Str) -> Bool {
  keeps_history(before, after)
    and only_own_moves(before, after, user_id)
    and highest_shout_wins(before, after)
    and only_bluffers_lose_prizes(before, after)
}

fn continues<T: Equal>(earlier: [T], later: [T]) -> Bool {
  earlier.size <= later.size and every i in 0..earlier.size { later[i] == earlier[i] }
}

fn opened(player: Player) -> Int { player.draws.sum(oysters => Int(oysters)) }

fn shouted(player: Player) -> Int { player.shouts.last() else 0 }

fn inspections_by(game: Game, id: Str) -> Int {
  game.inspections.count(made => made.inspector == id)
}
