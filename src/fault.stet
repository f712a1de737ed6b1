// The ways in which a house's timer can go wrong.

pub const max_slip = 16
pub const slip_step = 50ms

// How far a house is behind the beat, in steps. It's also the height of a bar in its trace.
pub type Slip = Int where 0 <= it <= max_slip

// Each kind keeps changing shape, so that traces can still be compared after the start of the fault
// has scrolled away.
pub table Fault | description: Str {
  creep         | "a creeping timer"
  wobble        | "a wobbly timer"
  stumble       | "a stumbling timer"
}

const stumbles: [Slip; 9] = [2, 6, 3, 10, 7, 12, 4, 9, 5]

// How far behind the faulty house is, `age` ticks after it first slipped.
pub fn Fault.slip_at(self, age: Size) -> Slip {
  // A fault never hides, even for a tick.
  claim result >= 1

  match self {
    :creep => 1 + age % 36 / 3
    :wobble => 12 - (age % 33 * 2 / 3 - 11).abs()
    :stumble => stumbles[age / 5 % stumbles.size]
  }
}
