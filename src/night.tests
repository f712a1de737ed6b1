import random
import ./street { Street, house_count }

const onset = 8

// A night on which the timekeeper drifts, so that every other house is a follower.
fn night_for(seed: u32, resets: Size = 3, patience: Patience = 100) -> Night {
  var rng = random.new(seed)
  street = Street.new(edit rng)
  source: House = street.leaders.find(none) else panic("every street has a timekeeper")
  secret = Secret { street, source, fault: :wobble, onset, lag: 1, quirks: [0; house_count] }
  Night.new(secret, resets, patience)
}

fn Night.run(edit self, ticks: Size) {
  for _ in 0..ticks { @tick() }
}

fn Night.source(self) -> House { @timing.secret.source }
fn Night.follower(self, nth: Size) -> House { (@source() + nth) % house_count }

test "even the least patient crowd stays for four seconds after the fault first shows" {
  var night = night_for(1, patience: 1)
  night.run(onset + 1)
  expect night.timing.slip(night.source()) > 0
  night.run(15)
  expect night.crowd() == 40
  night.tick()
  expect night.crowd() < 40
}

test "a quick find scores the whole crowd and the spare resets, for good" {
  var night = night_for(1)
  night.run(onset + 1)
  expect night.reset(night.source()) == :found_source
  night.run(500)
  expect night.outcome() == :saved and night.score() == 40 * 25 + 2 * 100
}

test "a slow find scores only those who stayed" {
  var night = night_for(1)

  // Fifty ticks of twenty houses astray drive ten spectators away.
  night.run(onset + 16 + 50)
  expect night.reset(night.source()) == :found_source and night.score() == 30 * 25 + 2 * 100
}

test "a fault that's left alone empties the street, and then it's too late" (seed: u32) {
  var night = night_for(seed)
  night.run(300)
  expect night.reset(night.source()) == :night_over
  expect night.outcome() == :lost and night.crowd() == 0 and night.score() == 0
}

test "resetting a follower slows the crowd's leaving, but only for a while" (seed: u32) {
  var helped = night_for(seed)
  helped.run(40)
  var ignored = copy helped
  expect helped.reset(helped.follower(1)) == :follower

  helped.run(40)
  ignored.run(40)
  expect helped.goodwill > ignored.goodwill and helped.houses_astray() == 20
}

test "a house that's on the beat costs a reset, and one that was just reset doesn't" {
  var night = night_for(1)
  expect night.reset(night.source()) == :on_beat and night.resets_left == 2
  night.run(40)
  expect night.reset(night.follower(1)) == :follower
  expect night.reset(night.follower(1)) == :just_reset and night.resets_left == 1
}

test "an early reset of the source changes nothing of its fault, or of the crowd" {
  var early = night_for(1)
  early.run(each(0..=onset))
  var left_alone = copy early
  expect early.reset(early.source()) == :on_beat

  early.run(40)
  left_alone.run(40)
  expect early == Night { ..left_alone, resets_left: 2 }
}

test "a late follower costs a reset, even if its leader's reset was about to reach it" {
  var night = night_for(1)
  night.run(40)
  leaders = night.timing.secret.street.leaders
  house: House = leaders.find_where(leader => leader is not none and leader != night.source())
    else panic("the street is more than one house deep")
  expect night.reset(leaders[house] else panic("it's a follower")) == :follower
  night.tick()

  var left_alone = copy night
  expect night.reset(house) == :follower and night.resets_left == 1
  night.run(30)
  left_alone.run(30)
  expect night.timing.traces == left_alone.timing.traces
}

test "the resets run out, even for the source" {
  var night = night_for(1, resets: 2)
  night.run(40)
  for nth in 1..=2 { expect night.reset(night.follower(nth)) == :follower }
  expect night.reset(night.source()) == :none_left and night.is_hopeless()
  night.give_up()
  expect night.outcome() == :lost and night.score() == 0
}

test "the last reset can save the night" {
  var night = night_for(1, resets: 1)
  night.run(onset + 1)
  expect night.reset(night.source()) == :found_source and night.score() == 1000
}
