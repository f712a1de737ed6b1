import ./helpers { Player, act, keys_for, reach, screen_of, wait, walk, watching }

test "the rules before a night say that a wrong guess costs a reset" {
  level = each(Level.all)
  weather = each(Weather.all)
  screen = screen_of(reach(3, level, weather))
  expect screen.line(19) == "A wrong guess costs a reset, even if the house is on the beat."
  expect screen.line(21) == forecast(level, weather)
}

test "only a storm's rules give the number of faults, and only its show counts those mended" {
  (level, faults) =
    each((Level.opening, 2), (Level.solstice, 2), (Level.news, 3), (Level.finale, 3))
  var storm = reach(3, level, :storm), ordinary = reach(3, level)
  expect screen_of(storm)
    .contains("Tonight has {faults} faults. A faulty house stops copying its leader.")
  expect not screen_of(ordinary).contains("fault")

  act(edit storm, [:proceed])
  act(edit ordinary, [:proceed])
  expect screen_of(storm).contains("Mended 0 of {faults}")
    and not screen_of(ordinary).contains("Mended")
}

type Millis = Int where 0 <= it <= 3999

test "whenever it begins, a hold lasts 2.75 to 3 seconds, and the rules promise no more" (
  start: Millis,
) {
  var game = Game.new(3)
  rules_card = screen_of(game)
  act(edit game, [:proceed])
  wait(edit game, Duration.from_ms(start))
  act(edit game, [:reset])

  var held = 0s
  while game.night.resets_left == 3 {
    wait(edit game, 1ms)
    held += 1ms
    act(edit game, [:reset])
  }

  expect 2750ms < held <= 3s
  expect held == 3s or rules_card.count("three seconds") == rules_card.count("about three seconds")
}

test "a pause over a saved night names its keys, keeps the reveal, and Enter only resumes it" {
  var player = watching(3)
  expect player.press("p").line(23) == "p resume   q quit"
  expect not player.press("\r").contains("Paused")
  saved = player.press("hhhjffr")
  expect saved.message().ends_with("You score 1,300.")
  expect saved.line(23) == "4←7 means that 4 followed 7   Enter go on   q quit"

  paused = player.press("p")
  expect paused.contains("Paused") and paused.contains("*16←13*")
  expect player.press("\r").cells() == saved.cells()
}

test "a small window stops naming r when the resets run out, and wraps its keys and its message" {
  var player = Player.new(5, (40, 16), :storm)
  screen = player.press("\rrlrlrlr")
  expect player.app.game.night.resets_left == 1
  expect screen.line(11) == "Too few resets are left to save tonight."
  expect [13, 14, 15].map(row => screen.line(row))
    == ["arrows choose   Space pin   r reset", "f skip   p pause   Enter end the night", "q quit"]

  expect player.press("lr").words(top: 13)
    == "arrows choose Space pin f skip p pause Enter end the night q quit"
  lost = player.press("\r")
  expect lost.line(11) == "Everyone went home. Houses 12 and 14"
    and lost.line(12) == "were at fault."
}

test "a tiny window names only p and q, and has no message" {
  var player = Player.new(3, (39, 16))
  expect player.screen().line(0) == "Enlarge to 80x24" and player.screen().line(1) == "q quits"
  expect player.press("\r").line(1) == "p pauses, q quits"
  expect player.press("p").line(1) == "p resumes, q quits"
  saved = player.press("phhhjffr")
  expect saved.line(1) == "p pauses, q quits" and saved.words(top: 4) == ""
  expect player.app.game.total() == 1300
}

test "the last screen gives each night's score and the total, and only q does anything there" {
  var player = Player.new(3)
  _ = player.press("\rrlrlrlr\r\r")
  for number in [8, 14, 18, 18] { _ = player.press("\rff" + keys_for(walk(1, number)) + "r\r") }

  screen = player.screen()
  expect screen.words(top: 15).starts_with(
    "Opening Night lost Carol Night 1,300 The Longest Night 1,200 The News Van 1,200 "
      + "Grand Finale 1,100 Total 4,800"
  )
  expect screen.line(21) == "Try --storm, for several faults a night."
    and screen.line(23) == "q quit"
  for key in ["\r", "f", "p", "r"] { expect player.press(key).cells() == screen.cells() }
}

test "each ordinary night has its own forecast" {
  expect Level.all.map(level => screen_of(reach(3, level)).line(21)) == [
    "Tonight the error spreads slowly, and not far.",
    "Some houses overdo what they copy: the tallest trace may be a follower's.",
    "The error spreads faster. Pin a suspect, and look for an earlier trace.",
    "The cameras are here, and the crowd won't wait long.",
    "The whole street will go astray, each house one step behind its leader.",
  ]
}

test "a storm has its own task and first forecast, and then the ordinary forecasts" {
  var player = Player.new(3, weather: :storm)
  expect player.screen().line(17)
    == "Its followers repeat its error. Compare traces, and reset each faulty house."
  expect player.screen().line(21)
    == "Tonight the errors spread slowly, but one can hide behind another."
  expect player.press("\rffhhhjrhkr\r").line(21)
    == "Some houses overdo what they copy: the tallest trace may be a follower's."
}
