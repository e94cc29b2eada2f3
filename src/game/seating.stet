// Gathering the players for a contest.
part of game

// Sitting down twice is harmless, as when a link is open in two tabs.
pub fn Game.join(edit self, id: Str) {
  claim if succeeds { @players.has(id) }
  claim succeeds
    == ((old @players).has(id)
      or (old @stage == :lobby and not (old @removed).has(id) and (old @players).size < 8))
  claim identical(@removed, old @removed)
  claim is_fair(old self, self, id) and only_host_arranges(old self, self, id)

  if @players.has(id) { return }
  if @stage is not :lobby { fail Refusal.has_started }
  if @removed.has(id) { fail Refusal.removed }
  if @players.size >= max_players { fail Refusal.full }
  @players[id] = Player {}
}

// A player can give up their own seat, and the host can remove anyone else.
pub fn Game.unseat(edit self, id: Str, leaver: Str) {
  claim if succeeds { not @players.has(leaver) }
  claim is_fair(old self, self, id) and only_host_arranges(old self, self, id)
  claim every other: Text {
    @removed.has(other)
      == ((old @removed).has(other)
        or (succeeds and other == leaver and id != leaver and (old @players).has(leaver)))
  }

  if id != leaver { @check_is_arranging(id) }
  if @stage is not :lobby { fail Refusal.has_started }
  if leaver == @host_id { fail Refusal.host_stays }
  if id != leaver and @players.has(leaver) { @removed.add(leaver) }
  @players.retain((seated, _) => seated != leaver)
}

// The player can then take a free seat, like anyone else.
pub fn Game.let_back_in(edit self, id: Str, player_id: Str) {
  claim succeeds == (id == old @host_id and old @stage == :lobby)
  claim identical(self, Game { ..old self, removed: @removed })
  claim every other: Text {
    @removed.has(other) == ((old @removed).has(other) and (fails or other != player_id))
  }

  @check_is_arranging(id)
  @removed.retain(removed => removed != player_id)
}

pub fn Game.change_settings(edit self, id: Str, settings: Settings) {
  claim identical(self, Game { ..old self, settings: @settings })

  @check_is_arranging(id)
  @settings = settings
}

// The players are fixed from here on, so the host names the ones that they were looking at.
pub fn Game.start(edit self, id: Str, player_ids: [Text]) {
  claim if succeeds { @stage is :shouting and @players.keys() == player_ids }
  claim succeeds
    == (id == old @host_id
      and old @stage == :lobby
      and (old @players).keys() == player_ids
      and player_ids.size >= 2)

  @check_is_arranging(id)
  if @players.keys() != player_ids { fail Refusal.players_changed }
  if @players.size < min_players { fail Refusal.too_few }
  @stage = :shouting
  @round = 1
}

pub fn Game.offer_rematch(edit self, code: Str) {
  claim succeeds == (old @stage == :over)
  claim if succeeds {
    identical(self, Game { ..old self, rematch_code: @rematch_code }) and @rematch_code == code
  }

  claim every id: Text {
    is_fair(old self, self, id) and only_host_arranges(old self, self, id)
  }

  if @stage is not :over { fail Refusal.not_over }
  @rematch_code = code
}

// The host has a say of their own only while the contest is in its lobby.
pub fn Game.check_is_arranging(self, id: Str) {
  claim succeeds == (id == @host_id and @stage is :lobby)

  if id != @host_id { fail Refusal.not_host }
  if @stage is not :lobby { fail Refusal.has_started }
}
