// The cards that take the place of the traces: the rules, and the season's results.
import extra/tui { Frame }
import ./game { Game, Phase }
import ./ink
import ./layout { card_text_row, divider_row }
import ./season { Level, Weather }

fn rules(game: Game) -> List<Text> {
  faults = game.night.timing.secret.sources.size
  (problem, task) = match game.weather {
    :ordinary => (
      "One will drift, and its followers will repeat the error a little later.",
      "Compare their traces, and reset the house that slipped first.",
    )
    :storm => (
      "Tonight has {faults} faults. A faulty house stops copying its leader.",
      "Its followers repeat its error. Compare traces, and reset each faulty house.",
    )
  }

  [
    "Each house secretly copies the beat of another, up to two doors away.",
    problem,
    task,
    "A follower that's reset only holds the beat for about three seconds.",
    "A wrong guess costs a reset, even if the house is on the beat.",
  ]
}

table forecast(level: Level, weather: Weather) -> Str {
  :opening  | :ordinary => "Tonight the error spreads slowly, and not far."
  :opening  | :storm    => "Tonight the errors spread slowly, but one can hide behind another."
  :carols   | _         => "Some houses overdo what they copy: the tallest trace may be a follower's."
  :solstice | _         => "The error spreads faster. Pin a suspect, and look for an earlier trace."
  :news     | _         => "The cameras are here, and the crowd won't wait long."
  :finale   | _         => "The whole street will go astray, each house one step behind its leader."
}

// A pause shows these too, so it can't be used to study the traces.
pub fn draw_rules(edit frame: Frame, game: Game) {
  draw_title(edit frame, game.phase)
  lines = rules(game)
  for row, line in lines {
    ink.centered(edit frame, card_text_row + row, line, ink.plain)
  }

  ink.centered(
    edit frame,
    card_text_row + lines.size + 1,
    forecast(game.level, game.weather),
    ink.selected,
  )
}

pub fn draw_results(edit frame: Frame, game: Game) {
  draw_title(edit frame, game.phase)
  scores = game.past_scores + [game.night.score()]
  for row, score in scores {
    points = if score == 0 { "lost" } else { score.with_commas() }
    line = Level.all[row].title.pad_end(20) + points.pad_start(6)
    ink.centered(
      edit frame,
      card_text_row + row,
      line,
      if score == 0 { ink.bad } else { ink.plain },
    )
  }

  total = "Total".pad_end(20) + game.total().with_commas().pad_start(6)
  ink.centered(edit frame, card_text_row + scores.size, total, ink.good)
  if game.weather is :ordinary {
    ink.centered(
      edit frame,
      layout.storm_offer_row,
      "Try --storm, for several faults a night.",
      ink.quiet,
    )
  }
}

pub table title(phase: Phase) -> Str {
  :briefing or :watching => "Keep the Street Together"
  :paused                => "Paused"
  :season_over           => "The season is over"
}

fn draw_title(edit frame: Frame, phase: Phase) {
  frame.put(0, divider_row, "─".repeat(layout.full_columns), ink.faint)
  ink.centered(edit frame, divider_row, " {title(phase)} ", ink.heading)
}
