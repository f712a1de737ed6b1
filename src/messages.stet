// The one message that's under the traces, or under the season's results.
import extra/tui { Style }
import ./game { Game, ResetReport }
import ./ink
import ./night { Night, Outcome }
import ./street { number_of }
import ./timing { Source }

// How long a reset's message stays.
const report_time = 4s

pub data Message { text: Text, style: Style }

pub fn current(game: Game) -> Message? {
  match game.phase {
    :briefing | :paused => none
    :watching if game.night.outcome() is some(outcome) => outcome_message(game, outcome)
    :watching => reset_message(game) else worth_message(game.night)
    :season_over => season_message(game)
  }
}

fn season_message(game: Game) -> Message {
  flags = if game.weather is :storm { "--storm --seed" } else { "--seed" }
  Message { text: "{flags} {game.seed} plays these nights again.", style: ink.quiet }
}

fn outcome_message(game: Game, outcome: Outcome) -> Message {
  culprits = culprits_text(game.night.timing.secret.sources)
  match outcome {
    :saved => {
      found = if game.weather is :storm { "Found them!" } else { "Found it!" }
      score = game.night.score().with_commas()
      Message { text: "{found} {culprits} You score {score}.", style: ink.good }
    }
    :lost => Message { text: "Everyone went home. {culprits}", style: ink.bad }
  }
}

fn culprits_text(sources: [Source]) -> Text {
  if sources is [only] {
    return "House {number_of(only.house)} had {only.fault.description}."
  }

  numbers = sources.map(source => "{number_of(source.house)}")
  last = numbers.size - 1
  "Houses {numbers[..last].join(", ")} and {numbers[last]} were at fault."
}

// A reset's message goes after a few seconds, unless it left too few resets to save the night.
fn reset_message(game: Game) -> Message? {
  is_hopeless = game.night.is_hopeless()
  if is_hopeless and game.weather is :storm {
    return Message { text: "Too few resets are left to save tonight.", style: ink.bad }
  }

  report = try game.last_reset
  if not is_hopeless and game.now - report.at >= report_time { return none }
  Message {
    text: try report_text(report, game),
    style: if is_hopeless { ink.bad } else { ink.selected },
  }
}

fn report_text(report: ResetReport, game: Game) -> Text? {
  name = "House {number_of(report.house)}"
  was_last = game.night.resets_left == 0
  match report.result {
    :found_source => "{name} is mended, with {game.night.timing.unmended.size} more to find."
    :on_beat if was_last => "{name} was on the beat, and that was your last reset."
    :on_beat => "{name} was on the beat, and that reset is gone."
    :follower if was_last => "That was a follower, and your last reset."

    // In a storm, the error may be mended already, or this house may go wrong later. To say which
    // would give a source away.
    :follower if game.weather is :storm =>
      "{name} was only copying an error, and that reset is gone."
    :follower => "{name} is only a follower. It will soon copy the error again."
    :just_reset => "{name} was just reset, so you keep that reset."

    // The message that's already there says why these were refused.
    :none_left | :night_over => none
  }
}

fn worth_message(tonight: Night) -> Message {
  worth = "Tonight is worth {tonight.points_at_stake().with_commas()}."
  if tonight.is_losing_crowd() {
    Message { text: "People are leaving! {worth}", style: ink.bad }
  } else {
    Message { text: "Whose trace leaves the beat first? {worth}", style: ink.plain }
  }
}
