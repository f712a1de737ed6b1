// Which keys the screen names, and in what words.
import ./game { Game }
import ./layout { Layout }

// What stands between two hints. A small window may wrap there.
pub const gap = "   "

// All that the hints depend on, besides the window.
type Stage = briefing | searching | too_few_resets | no_resets | decided | paused | season_over

fn stage_of(game: Game) -> Stage {
  match game.phase {
    :briefing => :briefing
    :watching if game.night.outcome() is not none => :decided
    :watching if game.night.resets_left == 0 => :no_resets
    :watching if game.night.is_hopeless() => :too_few_resets
    :watching => :searching
    :paused => :paused
    :season_over => :season_over
  }
}

// A full window names the keys that matter most, a small one all that work, and a tiny one p and q.
table wording(window: Layout, stage: Stage) -> Str {
  :full  | :briefing       => "Enter start the show   q quit"
  :full  | :searching      => "arrows choose   Space pin   r reset   f skip   p pause   q quit"
  :full  | :too_few_resets => "r reset   Enter end the night   q quit"
  :full  | :no_resets      => "Enter end the night   q quit"
  :full  | :decided        => "4←7 means that 4 followed 7   Enter go on   q quit"
  :full  | :paused         => "p resume   q quit"
  :full  | :season_over    => "q quit"

  :small | :briefing       => "Enter start the show   q quit"
  :small | :searching      => "arrows choose   Space pin   r reset   f skip   p pause   q quit"
  :small | :too_few_resets => "arrows choose   Space pin   r reset   f skip   p pause   Enter end the night   q quit"
  :small | :no_resets      => "arrows choose   Space pin   f skip   p pause   Enter end the night   q quit"
  :small | :decided        => "arrows choose   Space pin   p pause   Enter go on   q quit"
  :small | :paused         => "Enter or p resume   q quit"
  :small | :season_over    => "q quit"

  :tiny  | :briefing       => "q quits"
  :tiny  | :searching      => "p pauses, q quits"
  :tiny  | :too_few_resets => "p pauses, q quits"
  :tiny  | :no_resets      => "p pauses, q quits"
  :tiny  | :decided        => "p pauses, q quits"
  :tiny  | :paused         => "p resumes, q quits"
  :tiny  | :season_over    => "q quits"
}

pub fn text(window: Layout, game: Game) -> Str { wording(window, stage_of(game)) }
