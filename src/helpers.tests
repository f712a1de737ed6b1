// Ways for a test to play the game.
import ./game { Action, Game }
import ./street { House, door_of, side_of }

pub fn wait(edit game: Game, time: Duration) { game.advance_to(game.now + time) }

pub fn act(edit game: Game, actions: [Action]) {
  for action in actions { game.press(action, game.now) }
}

pub fn select(edit game: Game, house: House) {
  act(edit game, [if side_of(house) == 0 { :up } else { :down }])
  while door_of(game.selected) != door_of(house) { act(edit game, [:right]) }
}

// Starts the night, and watches until the fault has been showing for a moment.
pub fn watch_for_fault(edit game: Game) {
  act(edit game, [:proceed])
  while game.night.houses_astray() == 0 { wait(edit game, 250ms) }
}

pub fn reset_source(edit game: Game) {
  select(edit game, game.night.timing.secret.source)
  act(edit game, [:reset])
}

// Resets followers until there are no resets left.
pub fn waste_resets(edit game: Game) {
  while game.night.resets_left > 0 {
    wait(edit game, 100ms)
    act(edit game, [:right, if game.now.seconds() % 2 == 0 { :up } else { :down }])
    if game.selected != game.night.timing.secret.source { act(edit game, [:reset]) }
  }
}
