// The card before a night, and the one after the season.
import ./helpers { Player, act, houses_astray, keys_for, reach, screen_of, source_number, walk }

// ---- The rules and the forecast

test "the rules before a night say that a wrong guess costs a reset" {
  level = each(Level.all)
  weather = each(Weather.all)
  screen = screen_of(reach(3, level, weather))
  expect screen.line(19) == "A wrong guess costs a reset, even if the house is on the beat."
  expect screen.line(21) == forecast(level, weather)
}

test "only a storm's rules give the number of faults, and only its show counts those mended" {
  (level, faults) =
    each((Level.opening, 2), (Level.solstice, 2), (Level.news, 3), (Level.finale, 3))
  var storm = reach(3, level, :storm), ordinary = reach(3, level)
  expect screen_of(storm)
    .contains("Tonight has {faults} faults. A faulty house stops copying its leader.")
  expect not screen_of(ordinary).contains("fault")

  act(edit storm, [:proceed])
  act(edit ordinary, [:proceed])
  expect screen_of(storm).contains("Mended 0 of {faults}")
    and not screen_of(ordinary).contains("Mended")
}

test "each ordinary night has its own forecast" {
  expect Level.all.map(level => screen_of(reach(3, level)).line(21)) == [
    "Tonight the error spreads slowly, and not far.",
    "Some houses overdo what they copy: the tallest trace may be a follower's.",
    "The error spreads faster. Pin a suspect, and look for an earlier trace.",
    "The cameras are here, and the crowd won't wait long.",
    "The whole street will go astray, each house one step behind its leader.",
  ]
}

test "a storm has its own task and first forecast, and then the ordinary forecasts" {
  var player = Player.new(3, weather: :storm)
  expect player.screen().line(17)
    == "Its followers repeat its error. Compare traces, and reset each faulty house."
  expect player.screen().line(21)
    == "Tonight the errors spread slowly, but one can hide behind another."
  expect player.press("\rffhhhjrhkr\r").line(21)
    == "Some houses overdo what they copy: the tallest trace may be a follower's."
}

// ---- The results

test "the last screen gives each night's score and the total, and only q does anything there" {
  var player = Player.new(3)
  _ = player.press("\rrlrlrlr\r\r")
  for number in [8, 14, 18, 18] { _ = player.press("\rff" + keys_for(walk(1, number)) + "r\r") }

  screen = player.screen()
  expect screen.words(top: 15).starts_with(
    "Opening Night lost Carol Night 1,300 The Longest Night 1,200 The News Van 1,200 "
      + "Grand Finale 1,100 Total 4,800"
  )
  expect screen.line(21) == "Try --storm, for several faults a night."
    and screen.line(23) == "q quit"
  for key in ["\r", "f", "p", "r"] { expect player.press(key).cells() == screen.cells() }
}

test "the season ends with each night's score" {
  var player = Player.new(5)
  _ = player.press("\r")
  _ = player.wait(2m)
  for _ in 0..4 {
    _ = player.press("\r\r")
    while houses_astray(player.app.game.night) == 0 { _ = player.wait(1s) }
    _ = player.go_to(source_number(player.app.game))
    expect player.press("r").contains("Found it!")
  }

  screen = player.press("\r")
  expect screen.contains("Opening Night         lost")
    and screen.contains("Carol Night          1,300")
  expect screen.contains("Total                4,800") and screen.contains("--seed 5")
}
