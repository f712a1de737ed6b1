// Each house's timing, tick by tick, as one house drifts and its followers copy it.
import ./fault { Fault, Slip, max_slip }
import ./street { House, Street, house_count }

pub const tick_length = 250ms
pub const trace_length = 64

// How long a reset holds a house. That keeps a follower on the beat, but not the source.
pub const hold_ticks = 12

// A house's slip at each of the last ticks, with the newest first.
pub type Trace = [Slip; trace_length]

// How many ticks a house takes to copy its leader.
pub type Lag = Int where 1 <= it <= trace_length

// How much a house adds to an error that it copies, so that the worst trace needn't be the
// source's.
pub type Quirk = Int where -2 <= it <= 2

// What's decided before a night begins, and kept from the player until it's over.
pub data Secret {
  street: Street,
  source: House,
  fault: Fault,
  onset: Size,  // how many ticks pass before the fault begins
  lag: Lag,
  quirks: [Quirk; house_count],
}

pub type Timing {
  pub readonly secret: Secret,
  pub readonly ticks: Size = 0,
  pub readonly traces: [Trace; house_count] = [[0; trace_length]; house_count],
  // How many more ticks each house ignores its leader for.
  pub readonly holds: [Size; house_count] = [0; house_count],
  pub readonly is_mended: Bool = false,
}
  // **An error spreads only to the faulty house's followers.**
  claim every house in 0..house_count {
    @secret.street.is_downstream(house, @secret.source)
      or every ago in 0..trace_length { @traces[house][ago] == 0 }
  }
  // The source's trace shows nothing before the fault, and every tick of it until it's mended.
  claim every ago in 0..trace_length {
    if ago >= @ticks - @secret.onset {
      @traces[@secret.source][ago] == 0
    } else {
      @is_mended or @traces[@secret.source][ago] > 0
    }
  }
  // No other trace leaves the beat as early as the source's.
  claim every house in 0..house_count {
    every ago in 0..trace_length {
      house == @secret.source
        or @traces[house][ago] == 0
        or ago + @secret.lag < @ticks - @secret.onset
    }
  }
  // No house is ever held for more than three seconds.
  claim every house in 0..house_count { @holds[house] <= 12 }

pub fn Timing.new(secret: Secret) -> Timing { Timing { secret } }

pub fn Timing.slip(self, house: House) -> Slip { @traces[house][0] }

pub fn Timing.is_late(self, house: House) -> Bool { @slip(house) > 0 }
pub fn Timing.is_held(self, house: House) -> Bool { @holds[house] > 0 }

pub fn Timing.is_late_source(self, house: House) -> Bool {
  house == @secret.source and @is_late(house)
}

pub fn Timing.reset(edit self, house: House) {
  // Only a reset of the source while it's late mends the fault. Any other lasts for three seconds.
  claim @is_mended == (old @is_mended or (house == @secret.source and @traces[house][0] > 0))
  claim every other in 0..house_count {
    @holds[other] == if other == house { 12 } else { (old @holds)[other] }
  }

  claim identical(self, Timing { ..old self, holds: @holds, is_mended: @is_mended })

  @holds[house] = hold_ticks
  if @is_late_source(house) { @is_mended = true }
}

pub fn Timing.tick(edit self) {
  // A hold wears off, and then the house is behind exactly when its leader was.
  claim every house in 0..house_count { @holds[house] == max((old @holds)[house] - 1, 0) }
  claim every house in 0..house_count {
    if house != @secret.source and @secret.street.leaders[house] is some(leader) {
      (@slip(house) > 0)
        == ((old @holds)[house] == 0 and (old @traces)[leader][@secret.lag - 1] > 0)
    }
  }

  // It's behind by as much as its leader was, plus its own quirk, as far as a trace can show that.
  claim every house in 0..house_count {
    if house != @secret.source
        and @secret.street.leaders[house] is some(leader)
        and @slip(house) > 0 {
      @slip(house) == ((old @traces)[leader][@secret.lag - 1] + @secret.quirks[house]).clamp(1, 16)
    }
  }

  // Until it's mended, the source's trace is its fault, whether or not it's held.
  claim if not @is_mended and old @ticks >= @secret.onset {
    @slip(@secret.source) == @secret.fault.slip_at(old @ticks - @secret.onset)
  }

  // A source that's been mended stays on the beat.
  claim if @is_mended { @slip(@secret.source) == 0 }

  // What a trace has shown is never rewritten.
  claim every house in 0..house_count {
    every ago in 1..trace_length { @traces[house][ago] == (old @traces)[house][ago - 1] }
  }

  var traces = @traces
  for house in 0..house_count {
    invariant every done in 0..house { traces[done][0] == @next_slip(done) }
    invariant every done in 0..house {
      every ago in 1..trace_length { traces[done][ago] == @traces[done][ago - 1] }
    }

    traces[house] = extended(@traces[house], @next_slip(house))
  }

  for edit hold in @holds { hold = max(hold - 1, 0) }

  @traces = traces
  @ticks += 1
}

fn Timing.next_slip(self, house: House) -> Slip {
  if house == @secret.source {
    if @is_mended or @ticks < @secret.onset { return 0 }
    return @secret.fault.slip_at(@ticks - @secret.onset)
  }

  if @is_held(house) { return 0 }
  leader = @secret.street.leaders[house] else return 0
  copied(@traces[leader][@secret.lag - 1], @secret.quirks[house])
}

// A quirk changes the size of an error, but never makes one or hides one.
fn copied(slip: Slip, quirk: Quirk) -> Slip {
  claim (result == 0) == (slip == 0)

  if slip == 0 { 0 } else { (slip + quirk).clamp(1, max_slip) }
}

fn extended(trace: Trace, newest: Slip) -> Trace {
  claim result[0] == newest
  claim every ago in 1..trace_length { result[ago] == trace[ago - 1] }

  var next: Trace = [newest; trace_length]
  for ago in 1..trace_length { next[ago] = trace[ago - 1] }
  next
}
