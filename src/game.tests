import ../share/contest { Rounds }

const ids: [Str] = ["ann", "bo", "cy"]
pub const noon = Moment.epoch() + 12h

// Ann is the host.
pub fn lobby_of_three(rounds: Rounds = 3) -> Game {
  var game = Game("ann", Settings { title: "Friday", rounds, pace: :brisk }, noon)
  for id in ids { game.join(id) }
  game
}

pub fn game_of_three(rounds: Rounds = 3) -> Game {
  var game = lobby_of_three(rounds)
  game.start("ann")
  game
}

// The lists are for Ann, Bo and Cy.
pub fn draw_and_shout(edit game: Game, draws: [Draw], shouts: [Total]) {
  for i, id in ids {
    game.draw(id, game.round, draws[i])
    game.shout(id, game.round, shouts[i])
  }
}

pub fn end_round(edit game: Game) {
  for id in ids { game.be_ready(id, game.round) }
}

fn prizes(game: Game) -> List<Int> { game.players.values().map(player => Int(player.prizes)) }

// ## Rounds

test "the highest shout takes the prize, and not the fullest tray" {
  var game = game_of_three()
  draw_and_shout(edit game, [12, 1, 5], [12, 13, 2])
  expect prizes(game) == [0, 1, 0]
}

test "each of those who tie takes a prize, even by repeating a shout" {
  var game = game_of_three()
  draw_and_shout(edit game, [3, 4, 5], [3, 15, 5])
  end_round(edit game)
  draw_and_shout(edit game, [3, 4, 5], [15, 15, 14])
  expect prizes(game) == [1, 2, 0]
}

test "a shout can't go down" {
  var game = game_of_three()
  draw_and_shout(edit game, [3, 4, 5], [10, 4, 5])
  end_round(edit game)
  game.draw("ann", 2, 1)
  expect game.shout("ann", 2, 9) fails :shout_went_down
  game.shout("ann", 2, 10)
}

test "a player draws once, and then shouts once" {
  var game = game_of_three()
  expect game.shout("ann", 1, 5) fails :not_drawn
  game.draw("ann", 1, 2)
  expect game.draw("ann", 1, 12) fails :already_drawn
  game.shout("ann", 1, 5)
  expect game.shout("ann", 1, 6) fails :already_shouted
  expect game.be_ready("ann", 1) fails :out_of_turn
  expect game.draw("mal", 1, 2) fails :not_playing
}

test "a contest lasts for the rounds that its host set" {
  var game = lobby_of_three(rounds: 2)
  expect game.draw("ann", 0, 2) fails :not_started
  game.start("ann")
  for round in 1..=2 {
    expect game.round == round and game.stage is :shouting
    expect game.draw("ann", round - 1, 2) fails :out_of_turn
    draw_and_shout(edit game, [1, 1, 1], [1, 1, 1])
    expect game.stage is :inspecting
    end_round(edit game)
  }

  expect game.draw("ann", each(2, 3), 2) fails :is_over
}

// ## Sight

test "a shout is sealed until everyone has shouted" {
  var game = game_of_three()
  for id in ids {
    expect game.known_shout("bo", "ann", 1) is none
    game.draw(id, 1, 4)
    game.shout(id, 1, 7)
    expect game.known_shout("ann", "ann", 1) == 7
  }

  expect game.known_shout("bo", "ann", 1) == 7
}

test "a count is its owner's secret until the contest is over" {
  var game = game_of_three(rounds: 2)
  draw_and_shout(edit game, [3, 4, 5], [3, 4, 5])
  end_round(edit game)
  expect game.known_count("bo", "bo", 2) is none
  draw_and_shout(edit game, [1, 7, 1], [3, 4, 5])
  expect game.known_count("bo", "bo", 2) == 11
  expect game.known_count("ann", "bo", each(1, 2)) is none
  end_round(edit game)
  expect game.known_count("ann", "bo", 1) == 4 and game.known_count("ann", "bo", 2) == 11
}
