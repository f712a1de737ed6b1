// Each house's timing, tick by tick, as some houses drift and their followers copy them.
import ./fault { Fault, Slip, max_slip }
import ./street { House, Street, house_count }

pub const tick_length = 250ms
pub const trace_length = 64

// How long a reset holds a house. That keeps a follower on the beat, but not a faulty house.
pub const hold_ticks = 12

// A house's slip at each of the last ticks, with the newest first.
pub type Trace = [Slip; trace_length]

// How many ticks a house takes to copy its leader.
pub type Lag = Int where 1 <= it <= trace_length

// How much a house adds to an error that it copies, so that the worst trace needn't be the
// source's.
pub type Quirk = Int where -2 <= it <= 2

// A house that goes wrong, and how.
pub data Source {
  house: House,
  fault: Fault,
  onset: Size,  // how many ticks pass before the fault begins
}

pub type Sources = List<Source>
  where every first in 0..it.size {
    every second in 0..first { it[first].house != it[second].house }
  }

// What's decided before a night begins, and kept from the player until it's over.
pub data Secret {
  street: Street,
  sources: Sources,  // in the order of their starts
  lag: Lag,
  quirks: [Quirk; house_count],
}

pub fn Secret.is_source(self, house: House) -> Bool {
  @sources.any(source => source.house == house)
}

pub type Timing {
  pub readonly secret: Secret,
  pub readonly ticks: Size = 0,
  pub readonly traces: [Trace; house_count] = [[0; trace_length]; house_count],
  // For each bar of each trace, the source whose error it shows. It means nothing on the beat.
  pub readonly origins: [[House; trace_length]; house_count] = [[0; trace_length]; house_count],
  // How many more ticks each house ignores its leader for.
  pub readonly holds: [Size; house_count] = [0; house_count],
  // The faults that are still to be mended, begun or not.
  pub readonly unmended: List<Source>,
}
  claim every source in @unmended { @secret.sources.has(source) }
  // No two of them share a house. As a claim this never runs, where `Sources` is checked at each
  // change.
  claim every first in 0..@unmended.size {
    every second in 0..first { @unmended[first].house != @unmended[second].house }
  }
  // **A house is only ever late with an error of its own, or of a house that it follows.**
  claim every house in 0..house_count {
    every ago in 0..trace_length {
      @traces[house][ago] == 0 or @secret.street.is_downstream(house, @origins[house][ago])
    }
  }
  // That error is a source's, and never shows before its fault, or in a copy as early as that.
  claim every house in 0..house_count {
    every ago in 0..trace_length {
      @traces[house][ago] == 0 or any source in @secret.sources {
        source.house == @origins[house][ago]
          and ago + (if house == source.house { 0 } else { @secret.lag }) < @ticks - source.onset
      }
    }
  }
  // A source's trace shows every tick of its own fault until it's mended.
  claim every source in @unmended {
    every ago in 0..trace_length {
      if ago < @ticks - source.onset { @shows_own_error(source.house, ago) }
    }
  }
  // No house is ever held for more than three seconds.
  claim every house in 0..house_count { @holds[house] <= 12 }

pub fn Timing.new(secret: Secret) -> Timing { Timing { secret, unmended: secret.sources } }

pub fn Timing.slip(self, house: House) -> Slip { @traces[house][0] }

pub fn Timing.is_late(self, house: House) -> Bool { @slip(house) > 0 }
pub fn Timing.is_held(self, house: House) -> Bool { @holds[house] > 0 }

// Whether this house has a fault that has begun, and isn't yet mended.
pub fn Timing.is_faulty(self, house: House) -> Bool {
  // That's just when it's late with its own error, unless it's been mended since the last tick.
  claim result == (@shows_own_error(house, 0) and any source in @unmended { source.house == house })

  @unmended.any(source => source.house == house and @ticks > source.onset)
}

pub spec fn Timing.shows_own_error(self, house: House, ago: Int) -> Bool {
  0 <= ago < trace_length and @traces[house][ago] > 0 and @origins[house][ago] == house
}

// Whether this house's trace shows its own fault now, and at every tick of the last four seconds.
pub spec fn Timing.has_shown_fault(self, house: House) -> Bool {
  every ago in 0..=16 { @shows_own_error(house, ago) }
}

pub fn Timing.reset(edit self, house: House) {
  // A reset of a faulty house mends that fault alone. Any other lasts for 12 ticks.
  claim @unmended
    == if old @is_faulty(house) {
      (old @unmended).filter(source => source.house != house)
    } else {
      old @unmended
    }

  claim @unmended.size == (old @unmended).size - if old @is_faulty(house) { 1 } else { 0 }
  claim every other in 0..house_count {
    @holds[other] == if other == house { 12 } else { (old @holds)[other] }
  }

  claim identical(self, Timing { ..old self, holds: @holds, unmended: @unmended })

  @holds[house] = hold_ticks
  if @is_faulty(house) {
    @unmended = @unmended.filter(source => source.house != house)
  }
}

pub fn Timing.tick(edit self) {
  // A hold wears off, and then a house that isn't faulty is behind exactly when its leader was.
  claim every house in 0..house_count { @holds[house] == max((old @holds)[house] - 1, 0) }
  claim every house in 0..house_count {
    if not @is_faulty(house) {
      (@slip(house) > 0)
        == ((old @holds)[house] == 0
          and @secret.street.leaders[house] is some(leader)
          and (old @traces)[leader][@secret.lag - 1] > 0)
    }
  }

  // It has its leader's error, and is behind by as much as its leader was, plus its own quirk, as
  // far as a trace can show that.
  claim every house in 0..house_count {
    if not @is_faulty(house)
        and @secret.street.leaders[house] is some(leader)
        and @slip(house) > 0 {
      @slip(house) == ((old @traces)[leader][@secret.lag - 1] + @secret.quirks[house]).clamp(1, 16)
        and @origins[house][0] == (old @origins)[leader][@secret.lag - 1]
    }
  }

  // From its start until it's mended, a source's trace is just its fault, whether or not it's held.
  claim every source in @unmended {
    if old @ticks >= source.onset {
      @slip(source.house) == source.fault.slip_at(old @ticks - source.onset)
    }
  }

  // What a trace has shown is never rewritten, and nor is whose error it was.
  claim every house in 0..house_count {
    every ago in 1..trace_length {
      @traces[house][ago] == (old @traces)[house][ago - 1]
        and @origins[house][ago] == (old @origins)[house][ago - 1]
    }
  }

  var traces = @traces, origins = @origins
  for house in 0..house_count {
    invariant every done in 0..house { (traces[done][0], origins[done][0]) == @next_error(done) }
    invariant every done in 0..house {
      every ago in 1..trace_length {
        traces[done][ago] == @traces[done][ago - 1]
          and origins[done][ago] == @origins[done][ago - 1]
      }
    }

    (slip, origin) = @next_error(house)
    traces[house] = extended(@traces[house], slip)
    origins[house] = extended(@origins[house], origin)
  }

  for edit hold in @holds { hold = max(hold - 1, 0) }

  @traces = traces
  @origins = origins
  @ticks += 1
}

// How late the house will be at the next tick, and with whose error.
fn Timing.next_error(self, house: House) -> (Slip, House) {
  if @unmended.first_where(source => source.house == house) is some(own) and @ticks >= own.onset {
    return (own.fault.slip_at(@ticks - own.onset), house)
  }

  if @is_held(house) { return (0, house) }
  leader = @secret.street.leaders[house] else return (0, house)
  ago = @secret.lag - 1
  (copied(@traces[leader][ago], @secret.quirks[house]), @origins[leader][ago])
}

// A quirk changes the size of an error, but never makes one or hides one.
fn copied(slip: Slip, quirk: Quirk) -> Slip {
  claim (result == 0) == (slip == 0)

  if slip == 0 { 0 } else { (slip + quirk).clamp(1, max_slip) }
}

fn extended<T: Plain + Equal>(trace: [T; trace_length], newest: T) -> [T; trace_length] {
  claim result[0] == newest
  claim every ago in 1..trace_length { result[ago] == trace[ago - 1] }

  var next = [newest; trace_length]
  for ago in 1..trace_length { next[ago] = trace[ago - 1] }
  next
}
