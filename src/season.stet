// The five nights of a season, each harder than the last, and how a seed turns them into puzzles.
import random { Rng }
import ./fault { Fault }
import ./night { Night }
import ./street { House, Street, house_count }
import ./timing { Lag, Quirk, Secret, Source }

pub type Seed = u64

// A storm season has several faults a night.
pub type Weather = ordinary | storm

// `stay` is the ticks between one spectator leaving and the next, once the first fault has spread
// fully.
pub table Level | title: Str | followers: Size | lag: Lag | max_quirk: Quirk | resets: Size
    | stay: Size | storm_extras: Size {
  opening  | "Opening Night"     | 5  | 5 | 0 | 4 | 7 | 1
  carols   | "Carol Night"       | 8  | 4 | 1 | 4 | 6 | 1
  solstice | "The Longest Night" | 11 | 3 | 1 | 3 | 5 | 1
  news     | "The News Van"      | 14 | 2 | 2 | 3 | 4 | 2
  finale   | "Grand Finale"      | 19 | 1 | 2 | 2 | 4 | 2
}

// Every night opens with the whole street together for this many ticks. The first source slips on
// the one after them, which is 4 to 8 seconds in.
const earliest_onset = 15
const latest_onset = 31

// Each later fault begins this many ticks after the one before, which is 3 to 8 seconds.
const shortest_gap = 12
const longest_gap = 32

// A later source has at least this many followers, if any house that's left does.
const enough_followers = 3

pub fn Level.number(self) -> Int { Int(self) + 1 }
pub fn Level.next(self) -> Level? { Level.all.get(Int(self) + 1) }

fn Level.extra_faults(self, weather: Weather) -> Size {
  if weather is :storm { @storm_extras } else { 0 }
}

// Each extra fault brings the reset that mends it.
pub fn Level.resets_in(self, weather: Weather) -> Size { @resets + @extra_faults(weather) }

// Each night has its own streams of numbers, so nothing that the player does can change a later
// one. A storm draws from a second stream, and only adds to the ordinary night.
pub fn Level.night(self, seed: Seed, weather: Weather = :ordinary) -> Night uses nothing {
  claim is_as_promised(self, weather, result.timing.secret, result.resets_left)
  claim result.timing.ticks == 0 and result.crowd() == 40 and result.outcome() is none
  claim result.timing.unmended == result.timing.secret.sources

  var secret = @ordinary_secret(seed), rng = random.stream(seed, Level.all.size + Int(self))
  for _ in 0..@extra_faults(weather) {
    secret.sources = secret.sources + [later_source(edit rng, secret)]
  }

  Night.new(secret, @resets_in(weather), patience: (@followers + 1) * @stay)
}

fn Level.ordinary_secret(self, seed: Seed) -> Secret {
  claim is_as_promised(self, :ordinary, result, @resets)

  var rng = random.stream(seed, Int(self))
  (street, house) = street_with_source(edit rng, @followers)
  fault = Fault.all[rng.below(Fault.all.size)]
  onset = rng.between(earliest_onset, latest_onset)
  var quirks: [Quirk; house_count] = [0; house_count]
  for edit quirk in quirks { quirk = rng.between(-@max_quirk, @max_quirk) }

  Secret { street, sources: [Source { house, fault, onset }], lag: @lag, quirks }
}

fn later_source(edit rng: Rng, secret: Secret) -> Source {
  claim may_come_next(secret.street, secret.sources, result)

  street = secret.street
  free =
    List.filled_by(house_count, house => House(house)).filter(house => not secret.is_source(house))
  busiest =
    free.max_by(house => street.follower_count(house)) else panic("most houses have no fault")
  needed = min(enough_followers, street.follower_count(busiest))
  house = rng.choice(free.filter(house => street.follower_count(house) >= needed))
    else panic("the busiest house has enough followers")

  kinds = Fault.all.filter(kind => secret.sources.all(source => source.fault != kind))
  fault = rng.choice(kinds) else panic("no night has more faults than there are kinds")
  previous = secret.sources.last() else panic("the ordinary night has a fault")
  Source { house, fault, onset: previous.onset + rng.between(shortest_gap, longest_gap) }
}

// The figures in NOTES.md, night by night. They're written out again so that a slip in the Level
// table can't change them too.
pub spec fn is_as_promised(level: Level, weather: Weather, secret: Secret, resets: Int) -> Bool {
  (night, sources) = (Int(level), secret.sources)
  sources.size == (if weather is :storm { [2, 2, 2, 3, 3][night] } else { 1 })
    and resets == (if weather is :storm { [5, 5, 4, 5, 4] } else { [4, 4, 3, 3, 2] })[night]
    and secret.street.count_downstream(sources[0].house) == [5, 8, 11, 14, 19][night]
    and secret.lag * 250 == [1250, 1000, 750, 500, 250][night]
    and 4000 <= (sources[0].onset + 1) * 250 <= 8000
    and (night > 0 or every quirk in secret.quirks { quirk == 0 })
    and every later in 1..sources.size {
      may_come_next(secret.street, sources[..later], sources[later])
    }
}

// It begins 3 to 8 seconds after the last of the earlier faults, and shares no kind or house with
// any. Its house has three followers, or else as many as any that's left.
spec fn may_come_next(street: Street, earlier: [Source], next: Source) -> Bool {
  followers = street.count_downstream(next.house)
  earlier.last() is some(previous)
    and 3000 <= (next.onset - previous.onset) * 250 <= 8000
    and (every source in earlier { source.house != next.house and source.fault != next.fault })
    and every other in 0..house_count {
      followers >= 3
        or followers >= street.count_downstream(other)
        or any source in earlier { source.house == other }
    }
}

// Draws streets and houses until the house has just this many followers, which takes a few dozen
// tries.
fn street_with_source(edit rng: Rng, followers: Size) -> (Street, House) {
  claim result.0.count_downstream(result.1) == followers

  loop {
    street = Street.new(edit rng)
    source: House = rng.below(house_count)
    if street.follower_count(source) == followers { return (street, source) }
  }
}
