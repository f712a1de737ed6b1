// How overlapping faults spread, wear on the crowd and are mended. season.tests has how they're
// dealt, and messages.tests what's said of them.
import ./game { storm_with }
import ./helpers { numbered }
import ./night { Night, ResetResult, wait_until, wear_of }

fn Night.reset_at(edit self, time: Duration, number: Int) -> ResetResult {
  wait_until(edit self, time)
  @reset(numbered(number))
}

fn Night.late_at(edit self, time: Duration, number: Int) -> Duration {
  wait_until(edit self, time)
  50ms * @timing.slip(numbered(number))
}

fn Night.crowd_at(edit self, time: Duration) -> Int {
  wait_until(edit self, time)
  @crowd()
}

test "mending one fault doesn't stop the next, which has its own warning" {
  var night = storm_with(8, :stumble, 10s).night
  expect night.reset_at(6100ms, 16) == :found_source and night.outcome() is none
  expect night.late_at(9750ms, 8) == 0s and night.late_at(10s, 8) > 0s
  expect night.late_at(11s, 4) == 0s and night.late_at(11250ms, 4) > 0s

  var quick = copy night
  expect quick.reset_at(13900ms, 8) == :found_source and quick.score() == 1300

  expect night.crowd_at(15750ms) == 40 and night.crowd_at(16s) == 39
  expect night.reset_at(30100ms, 8) == :found_source
  expect night.crowd() == 33 and night.score() == 1125
}

test "two faults that are left alone both wear on the crowd" {
  var night = storm_with(8, :stumble, 10s).night
  expect night.crowd_at(13900ms) == 38 and night.crowd_at(20100ms) == 31
  expect night.crowd_at(30100ms) == 21 and night.crowd_at(49s) > 0
  expect night.crowd_at(49250ms) == 0 and night.outcome() == :lost
}

test "a source that follows another is an ordinary house before its fault, and once it's mended" {
  var night = storm_with(17, :creep, 10s).night
  expect night.reset_at(8100ms, 17) == :follower
  expect night.late_at(8250ms, 17) == 0s and night.late_at(9750ms, 17) == 0s
  expect night.late_at(10s, 17) == 50ms and night.timing.is_held(numbered(17))
  expect night.reset_at(10100ms, 17) == :found_source
  expect night.late_at(10250ms, 17) == 0s and night.late_at(13s, 17) == 0s
  expect night.late_at(13250ms, 17) == 50ms * night.timing.traces[numbered(16)][5]
  expect night.reset_at(14100ms, 17) == :follower
  expect night.reset_at(20100ms, 16) == :found_source
  expect (night.crowd(), night.resets_left, night.score()) == (37, 1, 1025)
}

test "mending a leader leaves its follower's own fault" {
  var night = storm_with(17, :creep, 10s).night
  expect night.reset_at(20100ms, 16) == :found_source and night.crowd() == 35
  expect night.late_at(30s, 17) > 0s and night.late_at(30s, 18) > 0s
  expect night.reset_at(30100ms, 17) == :found_source
  expect night.crowd() == 31 and night.score() == 1075
}

test "a source that's mended goes on to copy the error of a later one that it follows" {
  var night = storm_with(11, :stumble, 8s).night
  expect night.reset_at(8600ms, 16) == :found_source
  expect night.late_at(8750ms, 16) == 0s and night.late_at(11500ms, 16) == 0s
  expect night.late_at(11750ms, 16) == 300ms
    and night.timing.origins[numbered(16)][0] == numbered(11)
  expect night.crowd_at(14s) == 40 and night.crowd_at(14250ms) == 39
  expect night.reset_at(20100ms, 11) == :found_source and night.score() == 1175
}

test "what's left of a mended fault's error costs nothing, though another fault is showing" {
  var night = storm_with(8, :stumble, 10s).night
  wait_until(edit night, 11100ms)
  expect night.is_losing_crowd() and night.reset(numbered(16)) == :found_source
  wear = wear_of(night)
  expect not night.is_losing_crowd() and night.late_at(12s, 17) > 0s

  wait_until(edit night, 13750ms)
  expect wear_of(night) == wear and not night.is_losing_crowd()
  night.tick()
  expect wear_of(night) > wear and night.is_losing_crowd()
}

test "with fewer resets than faults, begun or not, a fault can be mended but the night can't be saved" {
  var night = storm_with(8, :stumble, 10s).night
  for number in [1, 3, 5, 7] {
    expect not night.is_hopeless() and night.reset_at(1100ms, number) == :on_beat
  }

  expect night.is_hopeless() and night.resets_left == 1
  expect night.reset_at(6100ms, 16) == :found_source and night.is_hopeless()
  night.give_up()
  expect night.outcome() == :lost and night.score() == 0
}
