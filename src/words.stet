// What the game tells the player: the cards between nights, and the two lines under the traces.
import extra/tui { Frame, Style }
import ./game { Game, Phase, ResetReport }
import ./ink
import ./layout { card_text_row, divider_row }
import ./season { Level, Weather }
import ./street { number_of }
import ./timing { Source }

const report_time = 4s

fn rules(game: Game) -> List<Text> {
  faults = game.night.timing.secret.sources.size
  (problem, task) = match game.weather {
    :ordinary => (
      "One will drift, and its followers will repeat the error a little later.",
      "Compare their traces, and reset the house that slipped first.",
    )
    :storm => (
      "Tonight has {faults} faults. A faulty house stops copying its leader.",
      "Its followers repeat its error. Compare traces, and reset each faulty house.",
    )
  }

  [
    "Each house secretly copies the beat of another, up to two doors away.",
    problem,
    task,
    "A follower that's reset only holds the beat for about three seconds.",
    "A wrong guess costs a reset, even if the house is on the beat.",
  ]
}

table forecast(level: Level, weather: Weather) -> Str {
  :opening  | :ordinary => "Tonight the error spreads slowly, and not far."
  :opening  | :storm    => "Tonight the errors spread slowly, but one can hide behind another."
  :carols   | _         => "Some houses overdo what they copy: the tallest trace may be a follower's."
  :solstice | _         => "The error spreads faster. Pin a suspect, and look for an earlier trace."
  :news     | _         => "The cameras are here, and the crowd won't wait long."
  :finale   | _         => "The whole street will go astray, each house one step behind its leader."
}

// The rules take the place of the traces, so a pause can't be used to study them.
pub fn draw_rules(edit frame: Frame, game: Game) {
  draw_title(edit frame, game.phase)
  lines = rules(game)
  for row, line in lines {
    ink.centered(edit frame, card_text_row + row, line, ink.plain)
  }

  ink.centered(
    edit frame,
    card_text_row + lines.size + 1,
    forecast(game.level, game.weather),
    ink.selected,
  )
}

pub fn draw_results(edit frame: Frame, game: Game) {
  draw_title(edit frame, game.phase)
  scores = game.past_scores + [game.night.score()]
  for row, score in scores {
    points = if score == 0 { "lost" } else { score.with_commas() }
    line = Level.all[row].title.pad_end(20) + points.pad_start(6)
    ink.centered(
      edit frame,
      card_text_row + row,
      line,
      if score == 0 { ink.bad } else { ink.plain },
    )
  }

  total = "Total".pad_end(20) + game.total().with_commas().pad_start(6)
  ink.centered(edit frame, card_text_row + scores.size, total, ink.good)
  draw_message(edit frame, game)
  if game.weather is :ordinary {
    ink.centered(
      edit frame,
      layout.storm_offer_row,
      "Try --storm, for several faults a night.",
      ink.quiet,
    )
  }
}

table title(phase: Phase) -> Str {
  :briefing or :watching => "Keep the Street Together"
  :paused                => "Paused"
  :season_over           => "The season is over"
}

fn draw_title(edit frame: Frame, phase: Phase) {
  frame.put(0, divider_row, "─".repeat(layout.full_columns), ink.faint)
  ink.centered(edit frame, divider_row, " {title(phase)} ", ink.heading)
}

// It goes on the line above the traces.
pub fn draw_mended_count(edit frame: Frame, game: Game) {
  timing = game.night.timing
  faults = timing.secret.sources.size
  frame.put(
    layout.mended_column,
    divider_row,
    " Mended {faults - timing.unmended.size} of {faults} ",
    ink.heading,
  )
}

pub fn draw_message(edit frame: Frame, game: Game) {
  (text, style) = message(game)
  ink.centered(edit frame, layout.message_row, text, style)
}

fn message(game: Game) -> (Text, Style) {
  if game.phase is :season_over {
    flags = if game.weather is :storm { "--storm --seed" } else { "--seed" }
    return ("{flags} {game.seed} plays these nights again.", ink.quiet)
  }

  tonight = game.night
  if tonight.outcome() is some(outcome) {
    culprits = culprits_text(tonight.timing.secret.sources)
    found = if game.weather is :storm { "Found them!" } else { "Found it!" }
    return match outcome {
      :saved => ("{found} {culprits} You score {tonight.score().with_commas()}.", ink.good)
      :lost => ("Everyone went home. {culprits}", ink.bad)
    }
  }

  if game.weather is :storm and tonight.is_hopeless() {
    return ("Too few resets are left to save tonight.", ink.bad)
  }

  if game.last_reset is some(report) {
    if tonight.is_hopeless() { return (hopeless_text(report), ink.bad) }
    if game.now - report.at < report_time {
      return (report_text(report, game.weather, tonight.timing.unmended.size), ink.selected)
    }
  }

  stake = "Tonight is worth {tonight.points_at_stake().with_commas()}."
  if tonight.is_losing_crowd() { return ("People are leaving! {stake}", ink.bad) }
  ("Whose trace leaves the beat first? {stake}", ink.plain)
}

fn culprits_text(sources: [Source]) -> Text {
  if sources is [only] {
    return "House {number_of(only.house)} had {only.fault.description}."
  }

  numbers = sources.map(source => "{number_of(source.house)}")
  last = numbers.size - 1
  "Houses {numbers[..last].join(", ")} and {numbers[last]} were at fault."
}

fn hopeless_text(report: ResetReport) -> Text {
  if report.result is :follower { return "That was a follower, and your last reset." }
  "House {number_of(report.house)} was on the beat, and that was your last reset."
}

// Any other result ends the night or its hopes, which has a message of its own.
fn report_text(report: ResetReport, weather: Weather, faults_left: Size) -> Text {
  name = "House {number_of(report.house)}"
  if report.result is :found_source { return "{name} is mended, with {faults_left} more to find." }
  if report.result is :on_beat { return "{name} was on the beat, and that reset is gone." }
  if report.result is :just_reset { return "{name} was just reset, so you keep that reset." }

  // In a storm, the error may be mended already, or this house may go wrong later. To say which
  // would give a source away.
  if weather is :storm {
    return "{name} was only copying an error, and that reset is gone."
  }

  "{name} is only a follower. It will soon copy the error again."
}

// The words of a window that's too small for the street and the cards.
pub fn draw_small(edit frame: Frame, game: Game) {
  if game.phase is not :watching {
    ink.centered(edit frame, layout.small_title_row, title(game.phase), ink.heading)
  }

  if game.phase is :watching | :season_over {
    (text, style) = message(game)
    ink.wrapped(edit frame, layout.small_message_row, text.words().list(), " ", style)
  }
}
