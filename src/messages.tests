// Every message, in both seasons: tonight's worth, resets, and the ends of nights and seasons.
import ./game { storm_with }
import ./helpers {
  Play, Player, act, mend_all, playing, reach, reset_follower, reset_house, reset_source, screen_of,
  select, wait, waste_resets, watch_for_fault, watching,
}
import ./season { Level, Weather }
import ./street { House, house_count }

// This is quicker than drawing the screen, for tests that read thousands.
fn message_text(game: Game) -> Text { (current(game) else panic("the show has one")).text }

// ---- What tonight is worth

test "the message says what tonight is worth, as spectators and resets go" {
  var game = reach(3, :carols)
  watch_for_fault(edit game)
  wait(edit game, 3750ms)
  expect screen_of(game).message() == "Whose trace leaves the beat first? Tonight is worth 1,300."
  wait(edit game, 250ms)
  expect screen_of(game).message() == "People are leaving! Tonight is worth 1,300."

  while game.night.crowd() > 30 { wait(edit game, 250ms) }
  expect screen_of(game).message() == "People are leaving! Tonight is worth 1,050."

  reset_follower(edit game)
  wait(edit game, 3999ms)
  expect screen_of(game).message()
    == "House {game.selected + 1} is only a follower. It will soon copy the error again."
  wait(edit game, 1ms)
  worth = game.night.crowd() * 25 + 200
  expect screen_of(game).message() == "People are leaving! Tonight is worth {worth.with_commas()}."
}

test "a first night opens worth 1,300 in either season, since each fault will take a reset" {
  var game = Game.new(3, each(Weather.all))
  act(edit game, [:proceed])
  expect screen_of(game).message() == "Whose trace leaves the beat first? Tonight is worth 1,300."
}

test "mending both of a storm's faults at once scores what the night was said to be worth" {
  var game = Game.new(3, :storm)
  act(edit game, [:proceed])
  wait(edit game, 20100ms)
  expect screen_of(game).message() == "People are leaving! Tonight is worth 1,125."
  mend_all(edit game)
  expect screen_of(game).message() == "Found them! Houses 16 and 13 were at fault. You score 1,125."
}

test "whatever came before, saving a night scores its stated worth, less 25 for each who leaves" (
  play: Play,
) {
  for moment in play.search_moments() {
    (_, some(worth)) = message_text(moment).cut_text("Tonight is worth ") else continue
    var game = copy moment
    mend_all(edit game)
    leavers = moment.night.crowd() - game.night.crowd()
    expect worth == "{(game.night.score() + 25 * leavers).with_commas()}."
  }
}

// ---- A reset on an ordinary night

test "a reset says what it did, for a few seconds" {
  var player = Player.new(1)
  expect player.press("\rr").contains("House 1 was on the beat, and that reset is gone.")
  expect player.wait(4s).contains("Tonight is worth 1,200.")

  _ = player.wait(20s)
  secret = player.app.game.night.timing.secret
  follower = List
      .filled_by(20, house => House(house))
      .first_where(house => secret.street.follows(house, secret.sources[0].house))
    else panic("it has five")
  _ = player.go_to(follower + 1)
  expect player.press("r").contains("House {follower + 1} is only a follower.")
}

test "an ordinary night says that a follower will copy the error again" {
  var player = watching(3)
  expect player.reset_at(7100ms, 17)
    .contains("House 17 is only a follower. It will soon copy the error again.")
}

test "the last wasted reset offers to end the night" {
  var player = Player.new(1)
  watch_for_fault(edit player.app.game)
  waste_resets(edit player.app.game)
  _ = player.wait(player.app.game.now)
  expect player.screen().contains("your last reset") and player.press("\r").contains("went home")
}

test "a last reset that went on a follower is still reported after another r" {
  var game = Game.new(3)
  watch_for_fault(edit game)
  waste_resets(edit game)
  act(edit game, [:reset, :right, :reset])
  wait(edit game, 10s)
  expect screen_of(game).message() == "That was a follower, and your last reset."
}

// ---- A reset in a storm

test "a storm doesn't say that a follower will copy an error again, mended or not" {
  (keys, resets) = each(("ffllllljrhr", 3), ("fflllljr", 4))
  var player = watching(5, :storm)
  screen = player.press_at(100ms, keys)
  expect screen.contains("House 10 was only copying an error, and that reset is gone.")
  expect screen.count("◆") == resets
}

test "a storm doesn't call a house only a follower when it's about to go wrong itself" {
  var player = watching(5, :storm)
  expect player.reset_at(7100ms, 14)
    .contains("House 14 was only copying an error, and that reset is gone.")
  _ = player.reset_at(7600ms, 12)
  expect player.reset_at(11600ms, 14).contains("You score 1,200.")
}

test "a source is reported as only copying before its fault, and after it's mended" {
  var player = playing(storm_with(17, :creep, 10s))
  copying = "House 17 was only copying an error, and that reset is gone."
  expect player.reset_at(8100ms, 17).message() == copying
  expect player.reset_at(10100ms, 17).message() == "House 17 is mended, with 1 more to find."
  expect player.reset_at(10200ms, 17).message()
    == "House 17 was just reset, so you keep that reset."
  expect player.reset_at(14100ms, 17).message() == copying
  expect player.reset_at(20100ms, 16).message()
    == "Found them! Houses 16 and 17 were at fault. You score 1,025."
}

test "with too few resets the message stays, r still works, and Enter ends the night" {
  var player = playing(storm_with(8, :stumble, 10s))
  too_few = "Too few resets are left to save tonight."
  for number in [1, 3, 5] { expect player.reset_at(1100ms, number).message() != too_few }
  _ = player.press("\r")
  expect player.reset_at(1100ms, 7).message() == too_few and player.app.game.night.resets_left == 1
  expect player.screen().line(23) == "r reset   Enter end the night   q quit"

  expect player.reset_at(6100ms, 16).message() == too_few
    and player.screen().line(13).contains("Mended 1 of 2")
  _ = player.wait_until(each(6100ms, 20s))
  expect player.screen().message() == too_few
    and player.screen().line(23) == "Enter end the night   q quit"

  _ = player.press("\r")
  expect player.screen().message() == "Everyone went home. Houses 16 and 8 were at fault."
    and player.app.game.total() == 0
  expect player.screen().line(12).contains("*16←13*") and player.screen().line(12).contains("*8←")
}

// ---- The truth of what's said of any reset

// Whether this house is ever late again with the error that it has now, if nothing more is pressed.
// Every hold has worn off, and any error has crossed the street, in less than this long.
fn copies_again(game: Game, house: House) -> Bool {
  origin = game.night.timing.origins[house][0]
  var later = copy game
  for _ in 0..60 {
    wait(edit later, 250ms)
    timing = later.night.timing
    if timing.is_late(house) and timing.origins[house][0] == origin { return true }
  }

  false
}

// Whether a sentence about the reset that turned `before` into `after` is true, in a player's sense
// of its words. A new sentence has to be given its meaning here.
fn is_true(sentence: Str, before: Game, after: Game) -> Bool {
  (house, timing, left) = (before.selected, before.night.timing, after.night.resets_left)
  is_spent = left == before.night.resets_left - 1
  is_source = timing.secret.is_source(house)
  is_copying = timing.is_late(house) and timing.origins[house][0] != house
  faults_left = after.night.timing.unmended
  is_mended = timing.is_faulty(house) and faults_left.all(source => source.house != house)
  match sentence
      .replace("House {house + 1} ", "It ")
      .replace("{faults_left.size} more", "more")[..] {
    "It was on the beat, and that reset is gone" => not timing.is_late(house) and is_spent
    "It was on the beat, and that was your last reset" => not timing.is_late(house) and left == 0
    "It was only copying an error, and that reset is gone" => is_copying and is_spent
    "It is only a follower" => is_copying and not is_source
    "It will soon copy the error again" => copies_again(after, house)
    "That was a follower, and your last reset" => is_copying and not is_source and left == 0
    "It was just reset, so you keep that reset" => timing.is_held(house) and not is_spent
    "It is mended, with more to find" => is_mended
    "Too few resets are left to save tonight" => left < faults_left.size
    else => false
  }
}

test "whichever house I reset, and whenever, every sentence that I'm told of it is true" (
  play: Play,
  mends_first: Bool,
) {
  for moment in play.search_moments() {
    var before = copy moment
    if mends_first { reset_source(edit before) }
    if before.night.resets_left == 0 { return }

    for house in 0..house_count {
      select(edit before, house + 1)
      var after = copy before
      act(edit after, [:reset])
      if after.night.outcome() is not none { continue }
      for sentence in message_text(after).trim_suffix(".").split_text(". ") {
        expect is_true(sentence, before, after)
      }
    }
  }
}

// ---- The end of a night, and of the season

test "a decided night names its source and its fault, and a saved one gives its own score" {
  (level, culprit, score) = each(
    (Level.carols, "House 8 had a creeping timer.", "1,300"),
    (Level.solstice, "House 14 had a wobbly timer.", "1,200"),
    (Level.finale, "House 18 had a stumbling timer.", "1,100"),
  )
  var saved = reach(3, level)
  watch_for_fault(edit saved)
  var lost = copy saved

  reset_source(edit saved)
  expect screen_of(saved).message() == "Found it! {culprit} You score {score}."
  wait(edit lost, 2m)
  expect screen_of(lost).message() == "Everyone went home. {culprit}"
}

test "a storm says what's mended, and names both houses when the night is saved" {
  var player = playing(storm_with(8, :stumble, 10s))
  expect player.reset_at(6100ms, 16).message() == "House 16 is mended, with 1 more to find."
  expect player.screen().line(13).contains("Mended 1 of 2")
    and player.screen().line(0).contains("Resets ◆◆◆◆◇ ")
  (time, score) = each((13900ms, "1,300"), (30100ms, "1,125"))
  expect player.reset_at(time, 8).message()
    == "Found them! Houses 16 and 8 were at fault. You score {score}."
}

test "a storm that's left alone names both houses when the last spectator leaves" {
  var game = storm_with(8, :stumble, 10s)
  game.advance_to(49249ms)
  expect screen_of(game).message().starts_with("People are leaving!")
  game.advance_to(49250ms)
  expect screen_of(game).message() == "Everyone went home. Houses 16 and 8 were at fault."
}

// With seed 3, the fourth storm night's faults are at houses 18, 7 and 19, and have begun by 17 s.
test "three faults are counted down as they're mended, and named in the order of their starts" {
  var game = reach(3, :news, :storm)
  act(edit game, [:proceed])
  var perfect = copy game
  mend_all(edit perfect)
  expect screen_of(perfect).message()
    == "Found them! Houses 18, 7 and 19 were at fault. You score 1,200."
  expect screen_of(perfect).contains("Mended 3 of 3")

  wait(edit game, 17s)
  for (number, left) in [(19, 2), (18, 1)] {
    reset_house(edit game, number)
    expect screen_of(game).message() == "House {number} is mended, with {left} more to find."
    expect screen_of(game).contains("Mended {3 - left} of 3")
  }

  wait(edit game, 4s)
  expect screen_of(game).message().starts_with("People are leaving!")
  wait(edit game, 15m)
  expect screen_of(game).message() == "Everyone went home. Houses 18, 7 and 19 were at fault."
  expect game.night.score() == 0
}

test "the last screen says how to play the same nights again, and an ordinary one offers a storm" {
  (weather, flags) = each((Weather.ordinary, "--seed 3"), (Weather.storm, "--storm --seed 3"))
  var game = reach(3, :finale, weather)
  act(edit game, [:proceed])
  mend_all(edit game)
  act(edit game, [:proceed])
  expect screen_of(game).message() == "{flags} plays these nights again."
  expect screen_of(game).count("--storm") == 1
}
