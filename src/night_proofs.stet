// What holds over a whole night, whatever the player does. Nothing here runs: it's only for the
// prover.
part of night

// The player waits or skips until this tick, or resets a house.
pub type Move = wait(Size) | skip(Size) | reset(House)

// **Nobody can try more houses in a night than it has resets,** whichever they try and whenever.
pub fn tries_are_limited(
  secret: Secret,
  resets: Size,
  patience: Patience,
  moves: [Move],
) -> ProofOnly<Bool> {
  claim result

  var night = Night.new(secret, resets, patience), tried = Set<House>()
  for move in moves {
    invariant tried.size + night.resets_left <= resets
    invariant every other in 0..house_count { night.timing.holds[other] == 0 or tried.has(other) }

    match move {
      :wait(tick) => night.run_until(tick)
      :skip(tick) => night.skip_until(tick)
      :reset(house) => if night.reset(house) is not :none_left | :night_over { tried.add(house) }
    }
  }

  proof_only(tried.size <= resets)
}

// **Giving up never costs a night that could have been saved,** whatever would have been reset and
// whenever.
pub fn hopeless_is_never_saved(start: Night, moves: [Move]) -> ProofOnly<Bool> {
  require start.is_hopeless()
  claim result

  var night = copy start
  for move in moves {
    invariant night.resets_left < night.timing.unmended.size

    match move {
      :wait(tick) => night.run_until(tick)
      :skip(tick) => night.skip_until(tick)
      :reset(house) => _ = night.reset(house)
    }
  }

  proof_only(night.outcome() != :saved)
}

// **A night that's saved scores just what it was said to be worth,** if nobody else leaves and no
// more guesses are wrong.
pub fn worth_is_scored(start: Night, moves: [Move]) -> ProofOnly<Bool> {
  claim result

  var night = copy start, has_guessed_wrong = false
  for move in moves {
    invariant has_guessed_wrong
      or night.resets_left - night.timing.unmended.size
        == start.resets_left - start.timing.unmended.size

    match move {
      :wait(tick) => night.run_until(tick)
      :skip(tick) => night.skip_until(tick)
      :reset(house) => if night.reset(house) is :follower | :on_beat { has_guessed_wrong = true }
    }
  }

  is_kept = night.outcome() == :saved and night.crowd() == start.crowd() and not has_guessed_wrong
  proof_only(not is_kept or night.score() == start.points_at_stake())
}

// A spec function can't call a method that edits, so `after_ticks` needs a tick in this form.
fn ticked(take night: Night) -> Night {
  claim result.timing.ticks == (old night).timing.ticks + 1

  night.tick()
  night
}

// The night after this many ticks. It stands still at a tick that wouldn't return, so that no proof
// has to assume that one does.
pub spec fn after_ticks(night: Night, count: Int) -> Night {
  decreases count

  if count <= 0 { return night }
  before = after_ticks(night, count - 1)
  if ticked(before) returns next { return next }
  before
}

// It makes no difference how a run of ticks is divided.
pub proof fn ticks_add_up(night: Night, first: Int, second: Int) {
  require first >= 0, second >= 0
  claim identical(
    after_ticks(after_ticks(night, first), second),
    after_ticks(night, first + second),
  )
  decreases second

  if second > 0 { ticks_add_up(night, first, second - 1) }
}
