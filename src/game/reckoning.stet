// The closing reckoning, in which a prize that was won by a shout that's never made up passes on.
part of game

fn reckon(edit players: Map<Text, Player>, rounds: Size) {
  for id in players.keys() { players[id].forfeit_prizes() }

  after_forfeits = copy players
  for id, player in after_forfeits {
    players[id] = player.with_passed_prizes(passed_rounds(player, after_forfeits, rounds))
  }
}

// The rounds whose prizes they'd forfeit at their current count.
fn Player.rounds_not_made_up(self) -> List<Size> {
  @rounds_held.filter(round => @falls_short(round))
}

fn Player.forfeit_prizes(edit self) {
  @rounds_forfeited = @rounds_not_made_up()
  @rounds_held = @rounds_held.filter(round => not @falls_short(round))
  @prizes -= @rounds_forfeited.size
}

fn passed_rounds(player: Player, players: Map<Text, Player>, rounds: Size) -> List<Size> {
  var passed = List<Size>()
  for round in 1..=rounds {
    if is_next_in_line(player, players, round) { passed.push(round) }
  }

  passed
}

// A winner who made up their shout keeps a prize from passing, even if they lost theirs to a catch.
fn is_next_in_line(player: Player, players: Map<Text, Player>, round: Size) -> Bool {
  total = player.made_up_shout(round) else return false
  players.any((_, rival) => rival.rounds_forfeited.has(round)) and players.all((_, rival) => {
    rival_total = rival.made_up_shout(round) else return true
    rival_total <= total and not rival.rounds_won.has(round)
  })
}

fn Player.with_passed_prizes(self, take rounds_passed: List<Size>) -> Player {
  prizes =
    Size.of(@prizes + rounds_passed.size) else panic("a contest has fewer than a hundred prizes")
  Player { ..self, prizes, rounds_passed }
}

fn Player.falls_short(self, round: Size) -> Bool {
  @shouts.get(round - 1) is some(total) and total > @count()
}

fn Player.made_up_shout(self, round: Size) -> Total? {
  if @falls_short(round) { none } else { @shouts.get(round - 1) }
}
