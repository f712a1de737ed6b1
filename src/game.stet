// A season in progress, and what the player can do to it. The caller says what time it is.
import ./night { Night, ResetResult }
import ./season { Level, Seed }
import ./street { House, door_of, doors, house_at, side_of }
import ./timing { tick_length }

pub const max_pins = 3

// The night's clock runs only while the player is watching.
pub type Phase = briefing | watching | paused | season_over

pub type Action = left | right | up | down | pin | reset | proceed | pause

pub data ResetReport { house: House, result: ResetResult, at: Duration }

pub type Game {
  pub readonly seed: Seed,
  pub readonly level: Level,
  pub readonly night: Night,
  pub readonly phase: Phase = :briefing,
  pub readonly past_scores: List<Int> = [],
  pub readonly selected: House = 0,
  // The houses whose traces stay on the screen, oldest first.
  pub readonly pins: List<House> = [],
  pub readonly last_reset: ResetReport? = none,
  pub readonly now: Duration = 0s,
  // How much of that time was spent watching this night.
  watched: Duration = 0s,
}
  claim 0s <= @watched <= @now

pub fn Game.new(seed: Seed) -> Game {
  Game { seed, level: :opening, night: Level.opening.night(seed) }
}

pub fn Game.total(self) -> Int { @past_scores.sum() + @night.score() }

// Runs every tick that's due, so it doesn't matter how often this is called.
pub fn Game.advance_to(edit self, now: Duration) uses nothing {
  require now >= @now

  claim @watched == old @watched + if @phase is :watching { now - old @now } else { 0s }
  claim @night.timing.ticks == max(ticks_in(@watched), (old @night).timing.ticks)
  claim identical(
    @night,
    night.after_ticks(old @night, @night.timing.ticks - (old @night).timing.ticks),
  )
  claim identical(self, Game { ..old self, night: @night, watched: @watched, now })

  if @phase is :watching { @watched += now - @now }
  @now = now
  @night.run_until(ticks_in(@watched))
}

fn ticks_in(time: Duration) -> Int { time.ms() / tick_length.ms() }

// **The frame rate doesn't matter.** Drawing an extra frame on the way to some moment leaves the
// game exactly as it would have been.
pub fn frames_change_nothing(game: Game, frame: Duration, now: Duration) -> ProofOnly<Bool> {
  require game.now <= frame <= now
  claim result

  var drawn = copy game, skipped = copy game
  drawn.advance_to(frame)
  spec first = drawn.night.timing.ticks - game.night.timing.ticks
  drawn.advance_to(now)
  skipped.advance_to(now)
  proof night.ticks_add_up(
    game.night,
    first,
    drawn.night.timing.ticks - game.night.timing.ticks - first,
  )
  proof_only(identical(drawn, skipped))
}

// The game catches up first, so a key lands on the tick when it was pressed, and not on the last
// one that was drawn.
pub fn Game.press(edit self, action: Action, now: Duration) uses nothing {
  @advance_to(now)
  match @phase {
    :briefing => if action is :proceed { @phase = :watching }
    :paused => if action is :proceed | :pause { @phase = :watching }
    :watching => @play(action)
    :season_over => {}
  }
}

fn Game.play(edit self, action: Action) {
  (door, side) = (door_of(@selected), side_of(@selected))
  match action {
    :left => @selected = house_at((door + doors - 1) % doors, side)
    :right => @selected = house_at((door + 1) % doors, side)
    :up => @selected = house_at(door, 0)
    :down => @selected = house_at(door, 1)
    :pin => @toggle_pin()
    :reset => {
      result = @night.reset(@selected)
      @last_reset = ResetReport { house: @selected, result, at: @now }
    }
    :proceed => @proceed()
    :pause => @phase = :paused
  }
}

fn Game.toggle_pin(edit self) {
  if @pins.find(@selected) is some(position) {
    @pins.remove(position)
    return
  }

  if @pins.size == max_pins { @pins.remove(0) }
  @pins.push(@selected)
}

fn Game.proceed(edit self) {
  if @night.is_hopeless() { return @night.give_up() }
  if @night.outcome() is none { return }

  level = @level.next() else {
    @phase = :season_over
    return
  }

  past_scores = @past_scores + [@night.score()]
  self = Game { seed: @seed, level, night: level.night(@seed), past_scores, now: @now }
}
