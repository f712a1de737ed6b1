// The five nights of a season, each harder than the last, and how a seed turns them into puzzles.
import random { Rng }
import ./fault { Fault }
import ./night { Night }
import ./street { House, Street, house_count }
import ./timing { Lag, Quirk, Secret, Source }

pub type Seed = u64

// `stay` is the ticks between one spectator leaving and the next, once the fault has spread fully.
pub table Level | title: Str | followers: Size | lag: Lag | max_quirk: Quirk | resets: Size
    | stay: Size {
  opening  | "Opening Night"     | 5  | 5 | 0 | 4 | 7
  carols   | "Carol Night"       | 8  | 4 | 1 | 4 | 6
  solstice | "The Longest Night" | 11 | 3 | 1 | 3 | 5
  news     | "The News Van"      | 14 | 2 | 2 | 3 | 4
  finale   | "Grand Finale"      | 19 | 1 | 2 | 2 | 4
}

// Every night opens with the whole street together for this many ticks. The source slips on the one
// after them, which is 4 to 8 seconds in.
const earliest_onset = 15
const latest_onset = 31

pub fn Level.number(self) -> Int { Int(self) + 1 }
pub fn Level.next(self) -> Level? { Level.all.get(Int(self) + 1) }

// Each night has its own stream of numbers, so nothing that the player does can change a later one.
pub fn Level.night(self, seed: Seed) -> Night uses nothing {
  claim is_as_promised(self, result.timing.secret, result.resets_left)
  claim result.timing.ticks == 0 and result.crowd() == 40 and result.outcome() is none

  var rng = random.stream(seed, Int(self))
  (street, house) = street_with_source(edit rng, @followers)
  fault = Fault.all[rng.below(Fault.all.size)]
  onset = rng.between(earliest_onset, latest_onset)
  var quirks: [Quirk; house_count] = [0; house_count]
  for edit quirk in quirks { quirk = rng.between(-@max_quirk, @max_quirk) }

  secret = Secret { street, sources: [Source { house, fault, onset }], lag: @lag, quirks }
  Night.new(secret, @resets, patience: (@followers + 1) * @stay)
}

// The figures in NOTES.md, night by night. They're written out again so that a slip in the Level
// table can't change them too.
pub spec fn is_as_promised(level: Level, secret: Secret, resets: Int) -> Bool {
  night = Int(level)
  [first] = secret.sources else return false
  secret.street.count_downstream(first.house) == [5, 8, 11, 14, 19][night]
    and secret.lag * 250 == [1250, 1000, 750, 500, 250][night]
    and resets == [4, 4, 3, 3, 2][night]
    and 4000 <= (first.onset + 1) * 250 <= 8000
    and (night > 0 or every quirk in secret.quirks { quirk == 0 })
}

// Draws streets and houses until the house has just this many followers, which takes a few dozen
// tries.
fn street_with_source(edit rng: Rng, followers: Size) -> (Street, House) {
  claim result.0.count_downstream(result.1) == followers

  loop {
    street = Street.new(edit rng)
    source: House = rng.below(house_count)
    if street.follower_count(source) == followers { return (street, source) }
  }
}
