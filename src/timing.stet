// Each house's timing, tick by tick, as one house drifts and its followers copy it.
import ./fault { Fault, Slip, max_slip }
import ./street { House, Street, house_count }

pub const tick_length = 250ms
pub const trace_length = 64

// A house's slip at each of the last ticks, with the newest first.
pub type Trace = [Slip; trace_length]

// How many ticks a house takes to copy its leader.
pub type Lag = Int where 1 <= it <= trace_length

// How much a house adds to an error that it copies, so that the worst trace needn't be the
// source's.
pub type Quirk = Int where -2 <= it <= 2

// What's decided before a night begins, and kept from the player until it's over.
pub data Secret {
  street: Street,
  source: House,
  fault: Fault,
  onset: Size,  // how many ticks pass before the fault begins
  lag: Lag,
  quirks: [Quirk; house_count],
}

pub type Timing {
  pub readonly secret: Secret,
  pub readonly ticks: Size = 0,
  pub readonly traces: [Trace; house_count] = [[0; trace_length]; house_count],
}
  // **An error spreads only to the faulty house's followers.**
  claim every house in 0..house_count {
    @secret.street.is_downstream(house, @secret.source)
      or every ago in 0..trace_length { @traces[house][ago] == 0 }
  }
  // The source's trace shows every tick of the fault, and nothing before it.
  claim every ago in 0..trace_length {
    (@traces[@secret.source][ago] > 0) == (ago < @ticks - @secret.onset)
  }
  // No other trace leaves the beat as early as the source's.
  claim every house in 0..house_count {
    every ago in 0..trace_length {
      house == @secret.source
        or @traces[house][ago] == 0
        or ago + @secret.lag < @ticks - @secret.onset
    }
  }

pub fn Timing.new(secret: Secret) -> Timing { Timing { secret } }

pub fn Timing.slip(self, house: House) -> Slip { @traces[house][0] }

pub fn Timing.tick(edit self) {
  var traces = @traces
  for house in 0..house_count { traces[house] = extended(@traces[house], @next_slip(house)) }

  @traces = traces
  @ticks += 1
}

fn Timing.next_slip(self, house: House) -> Slip {
  if house == @secret.source {
    return if @ticks < @secret.onset { 0 } else { @secret.fault.slip_at(@ticks - @secret.onset) }
  }

  leader = @secret.street.leaders[house] else return 0
  copied(@traces[leader][@secret.lag - 1], @secret.quirks[house])
}

// A quirk changes the size of an error, but never makes one or hides one.
fn copied(slip: Slip, quirk: Quirk) -> Slip {
  claim (result == 0) == (slip == 0)

  if slip == 0 { 0 } else { (slip + quirk).clamp(1, max_slip) }
}

fn extended(trace: Trace, newest: Slip) -> Trace {
  claim result[0] == newest
  claim every ago in 1..trace_length { result[ago] == trace[ago - 1] }

  var next: Trace = [newest; trace_length]
  for ago in 1..trace_length { next[ago] = trace[ago - 1] }
  next
}
