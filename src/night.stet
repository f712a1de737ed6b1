// One night of the show: the spectators, the resets and the score.
part night_proofs

import ./street { House, house_count }
import ./timing { Secret, Source, Timing, Trace }

pub const full_crowd = 40
pub const points_per_spectator = 25
pub const points_per_spare_reset = 100

// How long the spectators take to notice a fault.
const warning_ticks = 16

// How many ticks of one house being off the beat it takes to drive one spectator away.
pub type Patience = Int where 1 <= it <= 1000

pub type Outcome = saved | lost

// The first three spend a reset, and the others are refusals.
pub type ResetResult = found_source | follower | on_beat | just_reset | none_left | night_over

pub type Night {
  pub readonly timing: Timing,
  // The traces that the player sees. They stop when the night is decided, and the timing doesn't.
  pub readonly traces: [Trace; house_count],
  pub readonly resets_left: Size,
  patience: Patience,
  // What's left of the whole crowd's patience.
  goodwill: Size,
  // How many ticks of each house's own fault were skipped. They're no part of its warning.
  fault_ticks_skipped: [Size; house_count] = [0; house_count],
}
  claim @goodwill <= full_crowd * @patience
  claim every house in 0..house_count { @fault_ticks_skipped[house] <= @timing.ticks }
  claim if @goodwill > 0 and not @timing.unmended.is_empty() { @traces == @timing.traces }
  // Everyone stays until some fault has been watched for four seconds, unless the player gives up.
  claim if every source in @timing.secret.sources { @ticks_watched(source) <= 16 } {
    @goodwill == 40 * @patience or (@goodwill == 0 and @resets_left < @timing.unmended.size)
  }

pub fn Night.new(secret: Secret, resets: Size, patience: Patience) -> Night {
  require not secret.sources.is_empty()
  claim result.crowd() == full_crowd and result.resets_left == resets and result.outcome() is none

  timing = Timing.new(secret)
  Night {
    traces: timing.traces,
    timing,
    resets_left: resets,
    patience,
    goodwill: full_crowd * patience,
  }
}

pub fn Night.crowd(self) -> Int {
  // A spectator stays until the last of their patience is gone.
  claim 0 <= result <= 40 and (result - 1) * @patience < @goodwill <= result * @patience

  @goodwill.ceil_div(@patience)
}

// This is none while the night is still being played.
pub fn Night.outcome(self) -> Outcome? {
  claim (result == :lost) == (@crowd() == 0)
  claim (result == :saved) == (@timing.unmended.is_empty() and @crowd() > 0)

  if @goodwill == 0 { :lost } else if @timing.unmended.is_empty() { :saved } else { none }
}

// The score that the night would get if its faults were mended as things stand. Each would take a
// reset, so only those beyond that are spare.
pub fn Night.points_at_stake(self) -> Int {
  claim result == 25 * @crowd() + 100 * max(@resets_left - @timing.unmended.size, 0)

  spare_resets = max(@resets_left - @timing.unmended.size, 0)
  @crowd() * points_per_spectator + spare_resets * points_per_spare_reset
}

pub fn Night.score(self) -> Int {
  // A night scores if, and only if, every fault was mended while somebody was still watching.
  claim (result > 0) == (@timing.unmended.is_empty() and @crowd() > 0)
  claim result == 0 or result == @points_at_stake()

  if @outcome() == :saved { @points_at_stake() } else { 0 }
}

// How many ticks have passed since this fault was due, apart from those that were skipped.
spec fn Night.ticks_watched(self, source: Source) -> Int {
  @timing.ticks - source.onset - @fault_ticks_skipped[source.house]
}

// Whether this house is unmended, and has shown its fault for four seconds that weren't skipped.
spec fn Night.has_warned_of(self, house: House) -> Bool {
  @timing.has_shown_fault(house)
    and any source in @timing.unmended { source.house == house and @ticks_watched(source) > 16 }
}

pub spec fn Night.has_warned(self) -> Bool {
  claim result == any source in @timing.unmended { @ticks_watched(source) > 16 }

  any house in 0..house_count { @has_warned_of(house) }
}

// How many houses are late with the error of such a fault.
spec fn Night.count_wearing(self) -> Int {
  range_list(0, house_count)
    .count(house => @timing.traces[house][0] > 0 and @has_warned_of(@timing.origins[house][0]))
}

// The lights go on after the night is decided, but the traces, crowd and score stay as they were.
pub fn Night.tick(edit self, is_skipped: Bool = false) {
  // **A fault shows before it costs points.** Nobody leaves, and the night is worth no less, until
  // a source's trace has shown its fault for the last four seconds.
  claim if @crowd() != old @crowd() { @has_warned() }
  claim @goodwill == old @goodwill or @has_warned()
  claim if @points_at_stake() != old @points_at_stake() { @has_warned() }
  claim @score() == old @score()

  // Waiting never brings back a spectator or a reset, and never mends or moves a fault.
  claim @crowd() <= old @crowd() and @resets_left == old @resets_left
  claim @timing.unmended == old @timing.unmended and @timing.secret == old @timing.secret
  claim if old @outcome() is not none { @outcome() == old @outcome() and @score() == old @score() }

  // The traces keep up with the street until the night is decided, and then stand still.
  claim @traces == if old @outcome() is none { @timing.traces } else { old @traces }

  // Every hold wears off, so resetting a follower helps only briefly.
  claim every house in 0..house_count {
    @timing.holds[house] == max((old @timing).holds[house] - 1, 0)
  }

  // Once its warning is over, every tick of an unmended fault costs goodwill.
  claim every source in @timing.unmended {
    if old @outcome() is none and @ticks_watched(source) > 16 { @goodwill < old @goodwill }
  }

  // Each tick of a fault counts toward its warning, unless it's skipped.
  claim @timing.ticks == (old @timing).ticks + 1
  claim every source in @timing.unmended {
    @ticks_watched(source)
      == (old self).ticks_watched(source)
        + if is_skipped and @timing.ticks > source.onset { 0 } else { 1 }
  }

  // **Each fault has its own warning,** whatever the others are doing: only the houses with the
  // error of one that's had it cost anything. Each spectator lasts as long as the last.
  claim @patience == old @patience
  claim @goodwill == max(old @goodwill - @count_wearing(), 0)

  is_decided = @outcome() is not none
  @timing.tick()
  if is_skipped { count_skipped_tick(edit @fault_ticks_skipped, @timing) }
  if is_decided { return }
  @traces = @timing.traces
  @goodwill = max(@goodwill - @houses_wearing(), 0)
}

fn count_skipped_tick(edit counts: [Size; house_count], timing: Timing) {
  claim every house in 0..house_count {
    counts[house] == (old counts)[house] + if timing.is_faulty(house) { 1 } else { 0 }
  }

  for house in 0..house_count {
    if timing.is_faulty(house) { counts[house] += 1 }
  }
}

// Runs the ticks that it takes for the night to have had this many.
pub fn Night.run_until(edit self, ticks: Size) {
  claim never panics
  claim terminates
  claim identical(self, after_ticks(old self, ticks - (old @timing).ticks))
  claim @timing.ticks == max(ticks, (old @timing).ticks)

  // However many ticks that is, they keep the rules of one.
  claim @points_at_stake() == old @points_at_stake()
    or (@points_at_stake() < old @points_at_stake() and @has_warned())
  claim @score() == old @score() and @resets_left == old @resets_left
  claim @timing.unmended == old @timing.unmended and @timing.secret == old @timing.secret
  claim if old @outcome() is not none { @outcome() == old @outcome() and @traces == old @traces }
  claim every house in 0..house_count { @timing.holds[house] <= (old @timing).holds[house] }

  while @timing.ticks < ticks { @tick() }
}

// Like `run_until`, for ticks that the player doesn't see go by.
pub fn Night.skip_until(edit self, ticks: Size) {
  claim never panics
  claim terminates
  claim @timing.ticks == max(ticks, (old @timing).ticks)

  // **Skipping never spends a reset, gives one back or mends a fault.**
  claim @score() == old @score() and @resets_left == old @resets_left
  claim @timing.unmended == old @timing.unmended and @timing.secret == old @timing.secret

  // **A fault shows before it costs points.** A skip costs nothing unless some fault's warning was
  // over before it, and it uses up none of any other's.
  claim @goodwill == old @goodwill or (@goodwill < old @goodwill and (old self).has_warned())
  claim every source in @timing.unmended {
    max(@ticks_watched(source), 0) == max((old self).ticks_watched(source), 0)
  }

  claim every house in 0..house_count {
    @timing.holds[house]
      == max((old @timing).holds[house] - (@timing.ticks - (old @timing).ticks), 0)
  }

  while @timing.ticks < ticks {
    invariant (old @timing).ticks <= @timing.ticks <= max(ticks, (old @timing).ticks)
    invariant @timing.unmended == old @timing.unmended
    invariant @goodwill == old @goodwill or (@goodwill < old @goodwill and (old self).has_warned())
    invariant every source in @timing.unmended {
      max(@ticks_watched(source), 0) == max((old self).ticks_watched(source), 0)
    }

    invariant every house in 0..house_count {
      @timing.holds[house]
        == max((old @timing).holds[house] - (@timing.ticks - (old @timing).ticks), 0)
    }

    @tick(is_skipped: true)
  }
}

pub fn Night.is_losing_crowd(self) -> Bool {
  claim result == (@outcome() is none and @count_wearing() > 0)

  @outcome() is none and @houses_wearing() > 0
}

// A late house wears on the crowd only with the error of an unmended fault that's had its warning.
fn Night.houses_wearing(self) -> Size {
  claim result == @count_wearing()
  claim if result > 0 { @has_warned() }

  // Some house wears whenever there's such a fault, since its own does.
  claim (result > 0) == any source in @timing.unmended { @ticks_watched(source) > 16 }

  var count: Size = 0
  for house in 0..house_count {
    invariant every source in @timing.unmended {
      if source.house < house and @ticks_watched(source) > 16 { count > 0 }
    }

    if @timing.is_late(house) and @is_noticed(@timing.origins[house][0]) { count += 1 }
  }

  count
}

fn Night.is_noticed(self, origin: House) -> Bool {
  claim result == @has_warned_of(origin)

  @timing.unmended.any(
    source => source.house == origin
      and @timing.ticks - source.onset - @fault_ticks_skipped[origin] > warning_ticks
  )
}

pub fn Night.reset(edit self, house: House) -> ResetResult {
  spec can_try = old @outcome() is none and old @resets_left > 0
  spec is_held = (old @timing).holds[house] > 0
  spec is_late = (old @timing).traces[house][0] > 0
  spec has_begun = (old @timing).is_faulty(house)
  spec mends = can_try and has_begun

  // **Trying a house always costs a reset,** unless it's still held by the last one.
  claim if can_try and not is_held { @resets_left == old @resets_left - 1 }

  // **Resetting a source whose fault has begun mends that fault alone,** and no other reset mends
  // any. Mending the last saves the night, and no other reset decides it.
  spec unmended = (old @timing).unmended
  claim @timing.unmended
    == if mends { unmended.filter(source => source.house != house) } else { unmended }
  claim @timing.unmended.size == unmended.size - if mends { 1 } else { 0 }
  claim @outcome()
    == if mends and unmended.size == 1 { some(Outcome.saved) } else { old @outcome() }

  // A held house is refused, unless it's faulty. A refusal changes nothing.
  claim if can_try and (has_begun or not is_held) {
    @resets_left == old @resets_left - 1 and @timing.holds[house] == 12
  } else {
    identical(self, old self)
  }

  // What the player is told is true, and doesn't give away a source whose fault hasn't begun.
  claim match result {
    :found_source => mends
    :follower => can_try and not is_held and is_late and not has_begun
    :on_beat => can_try and not is_held and not is_late
    :just_reset => can_try and is_held and not has_begun
    :none_left => old @outcome() is none and old @resets_left == 0
    :night_over => old @outcome() is not none
  }

  claim @crowd() == old @crowd() and @timing.secret == old @timing.secret

  // A reset holds only the chosen house, and leaves the evidence as it was.
  claim every other in 0..house_count {
    other == house or @timing.holds[other] == (old @timing).holds[other]
  }

  claim @timing.traces == (old @timing).traces and @timing.origins == (old @timing).origins
  claim @timing.ticks == (old @timing).ticks

  // That hold is all the help that it gives: the crowd is no more patient for it.
  claim identical(self, Night { ..old self, timing: @timing, resets_left: @resets_left })

  if @outcome() is not none { return :night_over }
  if @resets_left == 0 { return :none_left }
  is_faulty = @timing.is_faulty(house)
  if @timing.is_held(house) and not is_faulty { return :just_reset }

  @resets_left -= 1
  @timing.reset(house)
  if is_faulty { :found_source } else if @timing.is_late(house) { :follower } else { :on_beat }
}

// Each fault takes a reset. With too few left the night can't be saved, so there's no need to watch
// the crowd drain away.
pub fn Night.is_hopeless(self) -> Bool {
  @outcome() is none and @resets_left < @timing.unmended.size
}

pub fn Night.give_up(edit self) {
  require @is_hopeless()

  // Only a night that could never have been saved is given up.
  claim @outcome() == :lost and old @resets_left < (old @timing).unmended.size
  claim identical(self, Night { ..old self, goodwill: 0 })

  @goodwill = 0
}
