// The ways in which a house's timer can go wrong.

pub const max_slip = 16
pub const slip_step = 50ms

// How far a house is behind the beat, in steps. It's also the height of a bar in its trace.
pub type Slip = Int where 0 <= it <= max_slip

// Each kind keeps changing shape, so that traces can still be compared after the start of the fault
// has scrolled away.
pub table Fault | description: Str {
  creep         | "a creeping timer"
  wobble        | "a wobbly timer"
  stumble       | "a stumbling timer"
}

type LateSlip = Int where 1 <= it <= max_slip

// If a fault repeated itself on the screen, a distant follower could seem to be ahead of the
// source. So each of these shapes lasts for at least two minutes, and no stretch of it looks like
// another nearby, even as it starts again. The numbers mean nothing more, and fault.tests tries
// every stretch.

// It falls steadily behind, and then snaps some of the way back.
const creeps: List<LateSlip> = glides([
  (1, 12, 36),
  (6, 12, 17),
  (1, 8, 24),
  (1, 5, 15),
  (1, 12, 24),
  (5, 11, 14),
  (3, 9, 10),
  (4, 12, 13),
  (2, 7, 15),
  (2, 8, 10),
  (3, 12, 20),
  (7, 12, 24),
  (2, 12, 22),
  (1, 7, 10),
  (1, 10, 25),
  (6, 12, 14),
  (1, 10, 20),
  (1, 5, 10),
  (1, 5, 15),
  (1, 12, 18),
  (3, 10, 12),
  (6, 12, 14),
  (1, 6, 15),
  (1, 6, 18),
  (2, 12, 16),
  (3, 11, 13),
  (7, 12, 24),
  (1, 12, 18),
  (2, 6, 15),
  (1, 6, 9),
])

// It swings to and fro, without a jump.
const wobbles: List<LateSlip> = glides([
  (1, 12, 18),
  (11, 2, 15),
  (3, 12, 10),
  (11, 6, 6),
  (7, 12, 12),
  (11, 7, 7),
  (8, 11, 4),
  (10, 1, 10),
  (2, 5, 4),
  (4, 1, 4),
  (2, 7, 12),
  (6, 3, 10),
  (4, 12, 13),
  (11, 2, 10),
  (3, 12, 10),
  (11, 8, 6),
  (9, 12, 8),
  (11, 1, 11),
  (2, 5, 4),
  (4, 1, 10),
  (2, 9, 12),
  (8, 5, 8),
  (6, 12, 17),
  (11, 8, 8),
  (9, 12, 6),
  (11, 1, 11),
  (2, 9, 8),
  (8, 1, 8),
  (2, 5, 4),
  (4, 1, 4),
  (2, 5, 8),
  (4, 1, 8),
  (2, 12, 11),
  (11, 8, 8),
  (9, 12, 4),
  (11, 3, 22),
  (4, 10, 10),
  (9, 2, 8),
  (3, 6, 4),
  (5, 1, 7),
  (2, 12, 11),
  (11, 8, 8),
  (9, 12, 6),
  (11, 8, 4),
  (9, 12, 6),
  (11, 3, 9),
  (4, 7, 10),
  (6, 2, 7),
  (3, 6, 6),
  (5, 2, 4),
  (3, 12, 10),
  (11, 7, 5),
  (8, 12, 7),
  (11, 7, 10),
  (8, 11, 4),
  (10, 1, 10),
  (2, 6, 7),
  (5, 2, 8),
])

// It jumps to each of these, and stays there for five ticks.
const stumbles: List<LateSlip> = [
  2, 6, 3, 10, 7, 12, 4, 9, 5, 9, 2, 6, 3, 7, 4, 9, 12, 3, 10, 2, 6, 12, 4, 7, 4, 11, 8,
  11, 6, 3, 8, 2, 12, 2, 6, 12, 2, 8, 11, 7, 11, 4, 11, 5, 2, 8, 11, 2, 12, 8, 11, 2, 6, 12,
  3, 6, 2, 6, 12, 6, 2, 8, 4, 9, 12, 3, 8, 11, 8, 5, 2, 5, 12, 3, 7, 4, 7, 2, 12, 2, 5,
  12, 3, 11, 8, 11, 4, 12, 7, 3, 11, 8, 2, 8, 12, 7, 12, 3, 9, 4, 12, 2, 5, 8, 11, 2, 12, 9,
]

// Each glide goes evenly from its first slip to its last, in its number of ticks.
fn glides(parts: [(LateSlip, LateSlip, Size)]) -> List<LateSlip> {
  var slips = List<LateSlip>()
  for (first, last, ticks) in parts {
    (direction, heights) = ((last - first).sign(), (last - first).abs() + 1)
    for tick in 0..ticks { slips.push(first + direction * (tick * heights / ticks)) }
  }

  slips
}

// How far behind the faulty house is, `age` ticks after it first slipped.
pub fn Fault.slip_at(self, age: Size) -> Slip {
  // A fault never hides, even for a tick.
  claim result >= 1

  match self {
    :creep => creeps[age % creeps.size]
    :wobble => wobbles[age % wobbles.size]
    :stumble => stumbles[age / 5 % stumbles.size]
  }
}
