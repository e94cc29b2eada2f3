// Why a contest turns a move down, in the words that the player is shown.

pub table Refusal   | message: Str {
  not_playing       | "You don't have a seat in this contest."
  not_host          | "Only the host can do that."
  has_started       | "This contest has already started."
  full              | "Every seat at this table is taken."
  removed           | "The host has removed you from this contest."
  too_few           | "You need a rival before you can start."
  players_changed   | "The players have just changed. Take another look before you start."
  host_stays        | "The host can't leave, but can call the contest off."
  not_started       | "This contest hasn't started yet."
  not_over          | "Finish this contest before you ask for a rematch."
  is_over           | "This contest is over."
  out_of_turn       | "The table is at a different point in the contest. Take another look."
  not_drawn         | "Shuck your oysters before you shout."
  already_drawn     | "You've already shucked this round."
  already_shouted   | "You've already shouted this round."
  shout_went_down   | "A shouted total can never go down."
  not_a_rival       | "You can only inspect a rival's tray."
  no_inspections    | "You've used both of your inspections."
  already_inspected | "That tray has already been inspected this round. You keep your inspection."
  not_finished      | "Finish your own turn before you call time."
  too_soon          | "The others still have time."
}
