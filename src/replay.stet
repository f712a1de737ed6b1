// Why the frame rate can't change a score. Nothing here runs: it's only for the prover.
part of game

// An action, and the frames that were drawn since the one before it.
pub data Turn { frames: List<Duration>, action: Action, at: Duration }

// **The same seed and timed actions give the same game,** and so the same score. However many
// frames are drawn between the actions, and whenever, it ends as it would have with none.
pub fn replays_agree(seed: Seed, weather: Weather, turns: [Turn]) -> ProofOnly<Bool> {
  claim result

  var drawn = Game.new(seed, weather), undrawn = Game.new(seed, weather)
  for turn in turns {
    invariant identical(drawn, undrawn)

    for frame in turn.frames {
      invariant drawn.has_only_waited(undrawn)

      spec earlier = drawn
      drawn.advance_to(frame)
      proof waits_add_up(undrawn, earlier, drawn)
    }

    drawn.press(turn.action, turn.at)
    undrawn.press(turn.action, turn.at)
  }

  proof_only(identical(drawn, undrawn))
}

// **The frame rate doesn't matter.** Drawing an extra frame on the way to some moment leaves the
// game exactly as it would have been. `replays_agree` only compares the games just after an action,
// so this adds the moments in between, and those after the last, as when a night is left to be
// lost.
pub fn frames_change_nothing(game: Game, frame: Duration, now: Duration) -> ProofOnly<Bool> {
  require game.now <= frame <= now
  claim result

  var drawn = copy game, undrawn = copy game
  drawn.advance_to(frame)
  spec first = drawn.night.timing.ticks - game.night.timing.ticks
  drawn.advance_to(now)
  undrawn.advance_to(now)
  proof night.ticks_add_up(
    game.night,
    first,
    drawn.night.timing.ticks - game.night.timing.ticks - first,
  )
  proof_only(identical(drawn, undrawn))
}

// Whether this is `start` at a later time, with nothing pressed in between.
spec fn Game.has_only_waited(self, start: Game) -> Bool {
  @now >= start.now
    and @time_watched
      == start.time_watched + if start.phase is :watching { @now - start.now } else { 0s }
    and identical(
      @night,
      night.after_ticks(start.night, @night.timing.ticks - start.night.timing.ticks),
    )
    and identical(self, Game { ..start, night: @night, time_watched: @time_watched, now: @now })
}

proof fn waits_add_up(first: Game, second: Game, third: Game) {
  about second.has_only_waited(first), third.has_only_waited(second)

  require second.has_only_waited(first), third.has_only_waited(second)

  claim third.has_only_waited(first)

  night.ticks_add_up(
    first.night,
    second.night.timing.ticks - first.night.timing.ticks,
    third.night.timing.ticks - second.night.timing.ticks,
  )
}

// Whether this is what `action` makes of `before`.
spec fn Game.is_response(self, before: Game, action: Action) -> Bool {
  if responded(before, action) returns after { return identical(self, after) }
  false
}

// A spec function can't call a method that edits, so `is_response` needs `respond` in this form.
fn responded(take game: Game, action: Action) -> Game {
  game.respond(action)
  game
}
