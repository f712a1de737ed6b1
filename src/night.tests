// The crowd and the score of one night, and a slow model of it. resets.tests, skips.tests and
// storms.tests have the rest of its rules.
import random
import ./helpers { Player, source_number }
import ./season { Level, Weather }
import ./street { Street }
import ./timing { Sources }

// When the fault of `night_for` begins.
pub const onset = 8

// A night on which the timekeeper drifts, so that every other house is a follower.
pub fn night_for(seed: u32, resets: Size = 3, patience: Patience = 100) -> Night {
  var rng = random.new(seed)
  street = Street.new(edit rng)
  source: House = street.leaders.find(none) else panic("every street has a timekeeper")
  sources: Sources = [Source { house: source, fault: :wobble, onset }]
  secret = Secret { street, sources, lag: 1, quirks: [0; house_count] }
  Night.new(secret, resets, patience)
}

pub fn run(edit night: Night, ticks: Size) {
  for _ in 0..ticks { night.tick() }
}

pub fn wait_until(edit night: Night, time: Duration) { night.run_until(time.ms() / 250) }

pub fn source_of(night: Night) -> House { night.timing.secret.sources[0].house }
pub fn follower_of(night: Night, nth: Size) -> House { (source_of(night) + nth) % house_count }

// Only this module can see a Night's private fields, so other tests use these.
pub fn patience_of(night: Night) -> Patience { night.patience }
pub fn wear_of(night: Night) -> Int { 40 * night.patience - night.goodwill }
pub fn with_resets(night: Night, resets_left: Size) -> Night { Night { ..night, resets_left } }

pub fn as_if_watched(night: Night) -> Night {
  Night { ..night, fault_ticks_skipped: [0; house_count] }
}

test "even the least patient crowd stays for four seconds after the fault first shows" {
  var night = night_for(1, patience: 1)
  run(edit night, onset + 1)
  expect night.timing.slip(source_of(night)) > 0
  run(edit night, 15)
  expect night.crowd() == 40
  night.tick()
  expect night.crowd() < 40
}

test "the fault is on the screen for four seconds before anyone leaves" (seed: u64) {
  var player = Player.new(seed), ticks_shown = 0
  _ = player.press("\r")
  var screen = player.go_to(source_number(player.app.game))
  while screen.contains("Spectators 40") {
    if screen.contains("ms late") { ticks_shown += 1 }
    screen = player.wait(250ms)
  }

  expect ticks_shown >= 16
}

test "a quick find scores the whole crowd and the spare resets, for good" {
  var night = night_for(1)
  run(edit night, onset + 1)
  expect night.reset(source_of(night)) == :found_source
  run(edit night, 500)
  expect night.outcome() == :saved and night.score() == 40 * 25 + 2 * 100
}

test "a slow find scores only those who stayed" {
  var night = night_for(1)

  // Fifty ticks of twenty houses astray drive ten spectators away.
  run(edit night, onset + 16 + 50)
  expect night.reset(source_of(night)) == :found_source and night.score() == 30 * 25 + 2 * 100
}

test "a fault that's left alone empties the street, and then it's too late" (seed: u32) {
  var night = night_for(seed)
  run(edit night, 300)
  expect night.reset(source_of(night)) == :night_over
  expect night.outcome() == :lost and night.crowd() == 0 and night.score() == 0
}

// A slow model of a night, from the rules' own words. It keeps no traces: it works out each house's
// error afresh, from the ticks at which houses were reset and mended.
type Model {
  secret: Secret,
  resets_left: Int,
  resets: List<(House, Int)> = [],
  mended_at: Map<House, Int> = Map(),
  watched_ticks: List<Int> = [],
  wear: Int = 0,
}

// The source whose error this house shows at this tick, and its size.
fn Model.error(self, house: House, tick: Int) -> (Source, Int)? {
  if tick <= 0 { return none }
  for source in @secret.sources {
    is_mended = @mended_at.get(house) is some(then) and then < tick
    if source.house == house and source.onset < tick and not is_mended {
      return (source, source.fault.slip_at(tick - source.onset - 1))
    }
  }

  if @resets.any(((held, then)) => held == house and then < tick <= then + 12) { return none }
  (source, slip) = try @error(try @secret.street.leaders[house], tick - @secret.lag)
  (source, min(max(slip + @secret.quirks[house], 1), 16))
}

fn Model.count_wearing(self, tick: Int) -> Int {
  List.filled_by(20, house => House(house)).count(house => {
    (source, _) = @error(house, tick) else return false
    times_seen = @watched_ticks.count(watched => watched > source.onset)
    250ms * (times_seen - 1) >= 4s and not @mended_at.has(source.house)
  })
}

fn Model.reset(edit self, house: House, tick: Int) {
  mends = not @mended_at.has(house)
    and @secret.sources.any(source => source.house == house and source.onset < tick)
  is_held = @resets.any(((held, then)) => held == house and tick < then + 12)
  if @resets_left == 0 or (is_held and not mends) { return }

  @resets_left -= 1
  @resets.push((house, tick))
  if mends { @mended_at[house] = tick }
}

type Delay = Int where 0 <= it <= 60

// Random houses would seldom be sources, so a guess can aim at one.
type Target = house(House) | source(u8)

// The Bool says whether the delay before the guess is skipped.
type Guesses = List<(Delay, Bool, Target)> where it.size <= 10

test "a night's slips, crowd and score agree with the model" (
  seed: u64,
  level: Level,
  weather: Weather,
  guesses: Guesses,
) {
  var night = level.night(seed, weather), tick = 0
  sources = copy night.timing.secret.sources
  var model = Model { secret: night.timing.secret, resets_left: night.resets_left }
  patience = [42, 54, 60, 60, 80][Int(level)]

  for (delay, is_skipped, target) in guesses + [(Delay(60), false, Target.source(0))] {
    for _ in 0..delay {
      night.tick(is_skipped)
      tick += 1
      if not is_skipped { model.watched_ticks.push(tick) }
      for house in 0..house_count {
        expect night.traces[house][0] == (model.error(house, tick).map(error => error.1) else 0)
      }

      model.wear += model.count_wearing(tick)
      expect night.crowd() == max(40 - model.wear / patience, 0)
      if night.crowd() == 0 { return }
      expect night.is_losing_crowd() == (model.count_wearing(tick) > 0)
    }

    house = match target {
      :house(any_house) => any_house
      :source(nth) => sources[nth % sources.size].house
    }

    _ = night.reset(house)
    model.reset(house, tick)
    faults_left = sources.size - model.mended_at.size
    expect night.resets_left == model.resets_left
    expect night.is_hopeless() == (model.resets_left < faults_left)
    expect night.score()
      == if faults_left == 0 { 25 * night.crowd() + 100 * model.resets_left } else { 0 }
    if faults_left == 0 { return }
  }
}
