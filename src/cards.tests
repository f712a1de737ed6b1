import ./helpers {
  Play, Player, act, keys_for, mend_all, reach, reset_follower, reset_house, reset_source,
  screen_of, select, wait, walk, waste_resets, watch_for_fault, watching,
}
import ./messages
import ./street { House, house_count }

// This is quicker than drawing the screen, for tests that read thousands.
fn message_text(game: Game) -> Text { (messages.current(game) else panic("the show has one")).text }

test "the message says what tonight is worth, as spectators and resets go" {
  var game = reach(3, :carols)
  watch_for_fault(edit game)
  wait(edit game, 3750ms)
  expect screen_of(game).message() == "Whose trace leaves the beat first? Tonight is worth 1,300."
  wait(edit game, 250ms)
  expect screen_of(game).message() == "People are leaving! Tonight is worth 1,300."

  while game.night.crowd() > 30 { wait(edit game, 250ms) }
  expect screen_of(game).message() == "People are leaving! Tonight is worth 1,050."

  reset_follower(edit game)
  wait(edit game, 3999ms)
  expect screen_of(game).message()
    == "House {game.selected + 1} is only a follower. It will soon copy the error again."
  wait(edit game, 1ms)
  worth = game.night.crowd() * 25 + 200
  expect screen_of(game).message() == "People are leaving! Tonight is worth {worth.with_commas()}."
}

test "a first night opens worth 1,300 in either season, since each fault will take a reset" {
  var game = Game.new(3, each(Weather.all))
  act(edit game, [:proceed])
  expect screen_of(game).message() == "Whose trace leaves the beat first? Tonight is worth 1,300."
}

test "mending both of a storm's faults at once scores what the night was said to be worth" {
  var game = Game.new(3, :storm)
  act(edit game, [:proceed])
  wait(edit game, 20100ms)
  expect screen_of(game).message() == "People are leaving! Tonight is worth 1,125."
  mend_all(edit game)
  expect screen_of(game).message() == "Found them! Houses 16 and 13 were at fault. You score 1,125."
}

test "whatever came before, saving a night scores its stated worth, less 25 for each who leaves" (
  play: Play,
) {
  for moment in play.search_moments() {
    (_, some(worth)) = message_text(moment).cut_text("Tonight is worth ") else continue
    var game = copy moment
    mend_all(edit game)
    leavers = moment.night.crowd() - game.night.crowd()
    expect worth == "{(game.night.score() + 25 * leavers).with_commas()}."
  }
}

test "a last reset that went on a follower is still reported after another r" {
  var game = Game.new(3)
  watch_for_fault(edit game)
  waste_resets(edit game)
  act(edit game, [:reset, :right, :reset])
  wait(edit game, 10s)
  expect screen_of(game).message() == "That was a follower, and your last reset."
}

test "the rules before a night say that a wrong guess costs a reset" {
  level = each(Level.all)
  weather = each(Weather.all)
  screen = screen_of(reach(3, level, weather))
  expect screen.line(19) == "A wrong guess costs a reset, even if the house is on the beat."
  expect screen.line(21) == forecast(level, weather)
}

test "a decided night names its source and its fault, and a saved one gives its own score" {
  (level, culprit, score) = each(
    (Level.carols, "House 8 had a creeping timer.", "1,300"),
    (Level.solstice, "House 14 had a wobbly timer.", "1,200"),
    (Level.finale, "House 18 had a stumbling timer.", "1,100"),
  )
  var saved = reach(3, level)
  watch_for_fault(edit saved)
  var lost = copy saved

  reset_source(edit saved)
  expect screen_of(saved).message() == "Found it! {culprit} You score {score}."
  wait(edit lost, 2m)
  expect screen_of(lost).message() == "Everyone went home. {culprit}"
}

test "only a storm's rules give the number of faults, and only its show counts those mended" {
  (level, faults) =
    each((Level.opening, 2), (Level.solstice, 2), (Level.news, 3), (Level.finale, 3))
  var storm = reach(3, level, :storm), ordinary = reach(3, level)
  expect screen_of(storm)
    .contains("Tonight has {faults} faults. A faulty house stops copying its leader.")
  expect not screen_of(ordinary).contains("fault")

  act(edit storm, [:proceed])
  act(edit ordinary, [:proceed])
  expect screen_of(storm).contains("Mended 0 of {faults}")
    and not screen_of(ordinary).contains("Mended")
}

// With seed 3, the fourth storm night's faults are at houses 18, 7 and 19, and have begun by 17 s.
test "three faults are counted down as they're mended, and named in the order of their starts" {
  var game = reach(3, :news, :storm)
  act(edit game, [:proceed])
  var perfect = copy game
  mend_all(edit perfect)
  expect screen_of(perfect).message()
    == "Found them! Houses 18, 7 and 19 were at fault. You score 1,200."
  expect screen_of(perfect).contains("Mended 3 of 3")

  wait(edit game, 17s)
  for (number, left) in [(19, 2), (18, 1)] {
    reset_house(edit game, number)
    expect screen_of(game).message() == "House {number} is mended, with {left} more to find."
    expect screen_of(game).contains("Mended {3 - left} of 3")
  }

  wait(edit game, 4s)
  expect screen_of(game).message().starts_with("People are leaving!")
  wait(edit game, 15m)
  expect screen_of(game).message() == "Everyone went home. Houses 18, 7 and 19 were at fault."
  expect game.night.score() == 0
}

test "the last screen says how to play the same nights again, and an ordinary one offers a storm" {
  (weather, flags) = each((Weather.ordinary, "--seed 3"), (Weather.storm, "--storm --seed 3"))
  var game = reach(3, :finale, weather)
  act(edit game, [:proceed])
  mend_all(edit game)
  act(edit game, [:proceed])
  expect screen_of(game).message() == "{flags} plays these nights again."
  expect screen_of(game).count("--storm") == 1
}

// Whether this house is ever late again with the error that it has now, if nothing more is pressed.
// Every hold has worn off, and any error has crossed the street, in less than this long.
fn copies_again(game: Game, house: House) -> Bool {
  origin = game.night.timing.origins[house][0]
  var later = copy game
  for _ in 0..60 {
    wait(edit later, 250ms)
    timing = later.night.timing
    if timing.is_late(house) and timing.origins[house][0] == origin { return true }
  }

  false
}

// Whether a sentence about the reset that turned `before` into `after` is true, in a player's sense
// of its words. A new sentence has to be given its meaning here.
fn is_true(sentence: Str, before: Game, after: Game) -> Bool {
  (house, timing, left) = (before.selected, before.night.timing, after.night.resets_left)
  is_spent = left == before.night.resets_left - 1
  is_source = timing.secret.is_source(house)
  is_copying = timing.is_late(house) and timing.origins[house][0] != house
  faults_left = after.night.timing.unmended
  is_mended = timing.is_faulty(house) and faults_left.all(source => source.house != house)
  match sentence
      .replace("House {house + 1} ", "It ")
      .replace("{faults_left.size} more", "more")[..] {
    "It was on the beat, and that reset is gone" => not timing.is_late(house) and is_spent
    "It was on the beat, and that was your last reset" => not timing.is_late(house) and left == 0
    "It was only copying an error, and that reset is gone" => is_copying and is_spent
    "It is only a follower" => is_copying and not is_source
    "It will soon copy the error again" => copies_again(after, house)
    "That was a follower, and your last reset" => is_copying and not is_source and left == 0
    "It was just reset, so you keep that reset" => timing.is_held(house) and not is_spent
    "It is mended, with more to find" => is_mended
    "Too few resets are left to save tonight" => left < faults_left.size
    else => false
  }
}

test "whichever house I reset, and whenever, every sentence that I'm told of it is true" (
  play: Play,
  mends_first: Bool,
) {
  for moment in play.search_moments() {
    var before = copy moment
    if mends_first { reset_source(edit before) }
    if before.night.resets_left == 0 { return }

    for house in 0..house_count {
      select(edit before, house + 1)
      var after = copy before
      act(edit after, [:reset])
      if after.night.outcome() is not none { continue }
      for sentence in message_text(after).trim_suffix(".").split_text(". ") {
        expect is_true(sentence, before, after)
      }
    }
  }
}

type Millis = Int where 0 <= it <= 3999

test "whenever it begins, a hold lasts 2.75 to 3 seconds, and the rules promise no more" (
  start: Millis,
) {
  var game = Game.new(3)
  rules_card = screen_of(game)
  act(edit game, [:proceed])
  wait(edit game, Duration.from_ms(start))
  act(edit game, [:reset])

  var held = 0s
  while game.night.resets_left == 3 {
    wait(edit game, 1ms)
    held += 1ms
    act(edit game, [:reset])
  }

  expect 2750ms < held <= 3s
  expect held == 3s or rules_card.count("three seconds") == rules_card.count("about three seconds")
}

test "a pause over a saved night names its keys, keeps the reveal, and Enter only resumes it" {
  var player = watching(3)
  expect player.press("p").line(23) == "p resume   q quit"
  expect not player.press("\r").contains("Paused")
  saved = player.press("hhhjffr")
  expect saved.message().ends_with("You score 1,300.")
  expect saved.line(23) == "4←7 means that 4 followed 7   Enter go on   q quit"

  paused = player.press("p")
  expect paused.contains("Paused") and paused.contains("*16←13*")
  expect player.press("\r").cells() == saved.cells()
}

test "a small window stops naming r when the resets run out, and wraps its keys and its message" {
  var player = Player.new(5, (40, 16), :storm)
  screen = player.press("\rrlrlrlr")
  expect player.app.game.night.resets_left == 1
  expect screen.line(11) == "Too few resets are left to save tonight."
  expect [13, 14, 15].map(row => screen.line(row))
    == ["arrows choose   Space pin   r reset", "f skip   p pause   Enter end the night", "q quit"]

  expect player.press("lr").words(top: 13)
    == "arrows choose Space pin f skip p pause Enter end the night q quit"
  lost = player.press("\r")
  expect lost.line(11) == "Everyone went home. Houses 12 and 14"
    and lost.line(12) == "were at fault."
}

test "a tiny window names only p and q, and has no message" {
  var player = Player.new(3, (39, 16))
  expect player.screen().line(0) == "Enlarge to 80x24" and player.screen().line(1) == "q quits"
  expect player.press("\r").line(1) == "p pauses, q quits"
  expect player.press("p").line(1) == "p resumes, q quits"
  saved = player.press("phhhjffr")
  expect saved.line(1) == "p pauses, q quits" and saved.words(top: 4) == ""
  expect player.app.game.total() == 1300
}

test "the last screen gives each night's score and the total, and only q does anything there" {
  var player = Player.new(3)
  _ = player.press("\rrlrlrlr\r\r")
  for number in [8, 14, 18, 18] { _ = player.press("\rff" + keys_for(walk(1, number)) + "r\r") }

  screen = player.screen()
  expect screen.words(top: 15).starts_with(
    "Opening Night lost Carol Night 1,300 The Longest Night 1,200 The News Van 1,200 "
      + "Grand Finale 1,100 Total 4,800"
  )
  expect screen.line(21) == "Try --storm, for several faults a night."
    and screen.line(23) == "q quit"
  for key in ["\r", "f", "p", "r"] { expect player.press(key).cells() == screen.cells() }
}

test "each ordinary night has its own forecast" {
  expect Level.all.map(level => screen_of(reach(3, level)).line(21)) == [
    "Tonight the error spreads slowly, and not far.",
    "Some houses overdo what they copy: the tallest trace may be a follower's.",
    "The error spreads faster. Pin a suspect, and look for an earlier trace.",
    "The cameras are here, and the crowd won't wait long.",
    "The whole street will go astray, each house one step behind its leader.",
  ]
}

test "a storm has its own task and first forecast, and then the ordinary forecasts" {
  var player = Player.new(3, weather: :storm)
  expect player.screen().line(17)
    == "Its followers repeat its error. Compare traces, and reset each faulty house."
  expect player.screen().line(21)
    == "Tonight the errors spread slowly, but one can hide behind another."
  expect player.press("\rffhhhjrhkr\r").line(21)
    == "Some houses overdo what they copy: the tallest trace may be a follower's."
}
