// A season in progress, and what the player can do to it. The caller says what time it is.
part replay

import ./night { Night, ResetResult }
import ./season { Level, Seed, Weather }
import ./street { House, door_of, doors, house_at, side_of }
import ./timing { tick_length }

pub const max_pins = 3
const skip_length = 5s

// The night's clock runs only while the player is watching.
pub type Phase = briefing | watching | paused | season_over

pub type Action = left | right | up | down | pin | reset | skip | proceed | pause

pub data ResetReport { house: House, result: ResetResult, at: Duration }

pub type Game {
  pub readonly seed: Seed,
  pub readonly weather: Weather,
  pub readonly level: Level,
  pub readonly night: Night,
  pub readonly phase: Phase = :briefing,
  pub readonly past_scores: List<Int> = [],
  pub readonly selected: House = 0,
  // The houses whose traces stay on the screen, oldest first.
  pub readonly pins: List<House> = [],
  pub readonly last_reset: ResetReport? = none,
  pub readonly now: Duration = 0s,
  // How much of that time was spent watching this night.
  time_watched: Duration = 0s,
  // How much further this night has been moved ahead.
  time_skipped: Duration = 0s,
}
  claim 0s <= @time_watched <= @now and @time_skipped >= 0s
  // The night has had a tick for each quarter of a second that it was watched or skipped.
  claim @night.timing.ticks == (@time_watched + @time_skipped).ms() / 250
  // Each night is played once, in order, and the season is over only when the last is decided.
  claim @past_scores.size == Int(@level)
  claim if @phase is :season_over { @level is :finale and @night.outcome() is not none }
  claim season.is_as_promised(@level, @weather, @night.timing.secret, @level.resets_in(@weather))
  // **There are never more resets than the night allows.**
  claim @night.resets_left <= @level.resets_in(@weather)
  claim @pins.size <= 3 and every house in @pins { @pins.count(pin => pin == house) == 1 }

pub fn Game.new(seed: Seed, weather: Weather = :ordinary) -> Game {
  claim result.seed == seed and result.weather == weather
  claim result.level is :opening and result.points() == 0
  claim result.is_fresh() and result.now == 0s

  Game { seed, weather, level: :opening, night: Level.opening.night(seed, weather) }
}

// Whether tonight is just as the seed dealt it, with its whole crowd and every reset.
spec fn Game.is_fresh(self) -> Bool {
  if @level.night(@seed, @weather) returns dealt and not identical(@night, dealt) { return false }
  @phase is :briefing
    and @time_watched == 0s
    and @time_skipped == 0s
    and @selected == 0
    and @pins.is_empty()
    and @last_reset is none
    and @night.outcome() is none
    and @night.crowd() == 40
    and @night.resets_left == @level.resets_in(@weather)
}

pub fn Game.total(self) -> Int {
  claim result == @points()

  @past_scores.sum() + @night.score()
}

// What the saved nights have scored, including tonight.
pub spec fn Game.points(self) -> Int { @past_scores.sum() + @night.score() }

// Runs every tick that's due, so it doesn't matter how often this is called.
pub fn Game.advance_to(edit self, now: Duration) uses nothing {
  require now >= @now

  claim @time_watched == old @time_watched + if @phase is :watching { now - old @now } else { 0s }
  claim @night.timing.ticks
    == max(ticks_in(@time_watched + @time_skipped), (old @night).timing.ticks)
  claim identical(
    @night,
    night.after_ticks(old @night, @night.timing.ticks - (old @night).timing.ticks),
  )
  claim identical(self, Game { ..old self, night: @night, time_watched: @time_watched, now })

  // **A fault shows before it costs points.** Waiting never touches the points that are won, and
  // lowers those at stake only while a source's trace holds four seconds of its fault.
  claim @points() == old @points()
  claim if @night.points_at_stake() != old @night.points_at_stake() { @night.has_warned() }

  // The night stands still unless it's being watched.
  claim if @phase is not :watching { identical(@night, old @night) }
  claim never panics

  if @phase is :watching { @time_watched += now - @now }
  @now = now
  @night.run_until(ticks_in(@time_watched + @time_skipped))
}

fn ticks_in(time: Duration) -> Int { time.ms() / tick_length.ms() }

// The game catches up first, so a key lands on the tick when it was pressed, and not on the last
// one that was drawn.
pub fn Game.press(edit self, action: Action, now: Duration) uses nothing {
  require now >= @now

  // Points are won only by resetting a source, and are never taken away.
  claim @points() == old @points()
    or (action is :reset
      and old @phase is :watching
      and (old @night).timing.secret.is_source(old @selected)
      and old @night.outcome() is none
      and @night.outcome() == :saved
      and @points() == old @points() + @night.points_at_stake())

  // Only the reset key spends a reset, and a spectator leaves without warning only if the player
  // gives up. This very press may have mended the fault that gave the warning.
  claim if @level == old @level and action is not :reset {
    @night.resets_left == (old @night).resets_left
  }

  claim if @level == old @level and @night.crowd() != old @night.crowd() {
    (any source in (old @night).timing.unmended { @night.timing.has_shown_fault(source.house) })
      or (action is :proceed and (old @night).resets_left < (old @night).timing.unmended.size)
  }

  // All that a press does is to catch up, and then respond to the action.
  claim any caught_up: Game {
    caught_up.has_only_waited(old self) and caught_up.now == now and @is_response(caught_up, action)
  }

  @advance_to(now)
  spec caught_up = self
  @respond(action)
  prove caught_up.has_only_waited(old self) and @is_response(caught_up, action)
}

fn Game.respond(edit self, action: Action) {
  spec before = old @night
  spec is_playing = old @phase is :watching and before.outcome() is none
  spec tries = action is :reset and is_playing and before.resets_left > 0
  spec mends = tries and before.timing.is_faulty(old @selected)
  spec wins = mends and before.timing.unmended.size == 1
  spec spends = mends or (tries and before.timing.holds[old @selected] == 0)
  spec skips = action is :skip and is_playing
  spec gives_up =
    action is :proceed and is_playing and before.resets_left < before.timing.unmended.size
  spec moves_on = action is :proceed
    and old @phase is :watching
    and before.outcome() is not none
    and old @level is not :finale

  // **Mending the last fault wins the night.** No other action changes the season's total.
  claim @points()
    == old @points() + if wins { 25 * before.crowd() + 100 * (before.resets_left - 1) } else { 0 }

  // A reset of a faulty house mends that fault alone, and nothing else mends or moves any.
  claim moves_on or @night.timing.secret == before.timing.secret
  claim moves_on
    or @night.timing.unmended
      == if mends {
        before.timing.unmended.filter(source => source.house != old @selected)
      } else {
        before.timing.unmended
      }

  // Only a skip adds to the traces, and no other key changes them.
  claim moves_on
    or skips
    or (@night.timing.traces == before.timing.traces
      and @night.timing.origins == before.timing.origins)

  // Only Enter leaves a night, once it's decided, and the next one starts afresh.
  claim Int(@level) == Int(old @level) + if moves_on { 1 } else { 0 }
  claim if moves_on {
    @is_fresh()
  } else if spends {
    @night.resets_left == before.resets_left - 1
      and @night.crowd() == before.crowd()
      and @night.timing.holds[old @selected] == 12
  } else if skips {
    // **A skip spends no reset and gives none back,** and costs no spectator without warning.
    @night.resets_left == before.resets_left
      and (@night.crowd() == before.crowd() or before.has_warned())
  } else if gives_up {
    @night.outcome() == :lost and @night.resets_left == before.resets_left
  } else {
    // Nothing else costs a reset or a spectator.
    identical(@night, before)
  }

  // A skip moves an undecided night five seconds ahead, and does nothing at any other time.
  claim moves_on or @time_skipped == old @time_skipped + if skips { 5s } else { 0s }
  claim if action is :skip and not is_playing { identical(self, old self) }

  // Away from the show, all that a key can do is to start it or resume it.
  spec resumes = (old @phase is :briefing | :paused and action is :proceed)
    or (old @phase is :paused and action is :pause)
  claim if old @phase is not :watching {
    identical(self, Game { ..old self, phase: if resumes { :watching } else { old @phase } })
  }

  // During the show, a pause always works, and nothing else stops the clock of an undecided night.
  claim if old @phase is :watching and action is :pause { @phase is :paused }
  claim if is_playing and action is not :pause { @phase is :watching }

  // Only the player chooses and pins houses, so neither can point at the source.
  claim moves_on or action is :left | :right | :up | :down or @selected == old @selected
  claim moves_on or action is :pin or @pins == old @pins
  claim every house in @pins { house == old @selected or (old @pins).has(house) }
  claim if old @phase is :watching {
    (door, side) = (old @selected / 2, old @selected % 2)
    match action {
      :left => @selected == (door + 9) % 10 * 2 + side
      :right => @selected == (door + 1) % 10 * 2 + side
      :up => @selected == door * 2
      :down => @selected == door * 2 + 1
      else => true
    }
  }

  claim @seed == old @seed and @weather == old @weather
  claim @now == old @now and (moves_on or @time_watched == old @time_watched)

  match @phase {
    :briefing => if action is :proceed { @phase = :watching }
    :paused => if action is :proceed | :pause { @phase = :watching }
    :watching => @play(action)
    :season_over => {}
  }
}

fn Game.play(edit self, action: Action) {
  (door, side) = (door_of(@selected), side_of(@selected))
  match action {
    :left => @selected = house_at((door + doors - 1) % doors, side)
    :right => @selected = house_at((door + 1) % doors, side)
    :up => @selected = house_at(door, 0)
    :down => @selected = house_at(door, 1)
    :pin => @toggle_pin()
    :reset => {
      result = @night.reset(@selected)

      // Once the resets are gone, the report of the last one stays.
      if result is not :none_left {
        @last_reset = ResetReport { house: @selected, result, at: @now }
      }
    }
    :skip => @skip()
    :proceed => @proceed()
    :pause => @phase = :paused
  }
}

fn Game.toggle_pin(edit self) {
  if @pins.find(@selected) is some(position) {
    @pins.remove(position)
    return
  }

  if @pins.size == max_pins { @pins.remove(0) }
  @pins.push(@selected)
}

fn Game.skip(edit self) {
  if @night.outcome() is not none { return }

  @time_skipped += skip_length
  @night.skip_until(ticks_in(@time_watched + @time_skipped))

  // The last reset is now that much longer ago, so its message goes as it would have.
  if edit @last_reset is some(report) { report.at -= skip_length }
}

fn Game.proceed(edit self) {
  if @night.is_hopeless() { return @night.give_up() }
  if @night.outcome() is none { return }

  level = @level.next() else {
    @phase = :season_over
    return
  }

  past_scores = @past_scores + [@night.score()]
  tonight = level.night(@seed, @weather)
  self = Game { seed: @seed, weather: @weather, level, night: tonight, past_scores, now: @now }
}
