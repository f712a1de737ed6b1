# Notes

## Open questions about the spec
None.

## Rules that must always hold
1. Following never forms a circle, and a house only follows one that's nearby. Exactly one house
   keeps its own beat, and it can be the source too.
2. An error spreads only to the faulty house's followers, direct or not.
3. Every fault shows in the timing traces for four seconds before it costs me a point. But the night
   goes on where I can't see them: in a window under 33 by 4, on a terminal that's behind, or when
   another program stops the game.
4. Resetting the source while it's late saves an undecided night whenever I have a reset left, and
   nothing else saves it. Resetting a follower helps only briefly.
5. I never get more resets than the night allows. Trying a house always costs me one, so I can't try
   more houses in a night than it has resets.
6. The same seed and timed key presses give the same score, however fast my terminal draws. Ctrl-Z
   stops the clock until the game is brought back, and is outside this promise.
7. A fault doesn't repeat itself on the screen, however long I take.

## Other rules
- Each night has one fault, which begins 4 to 8 seconds in, and only ever makes a house late.
- A creep falls steadily behind and snaps back, a wobble swings without a jump, and a stumble jumps
  every 1.25 seconds. None touches the beat, and each kind has the same shape for every seed.
- Any two eight-second stretches of a fault that begin 4 to 16 seconds apart differ by at least
  150 ms at 8 or more of their 32 ticks. A shape starts again after two minutes or more, which is
  longer than any crowd stays, and far more than the traces show.
- From the first night to the fifth, the source has 5, 8, 11, 14 and 19 followers, the error takes
  1.25, 1, 0.75, 0.5 and 0.25 seconds to pass from house to house, and there are 4, 4, 3, 3 and 2
  resets.
- From the second night on, a follower may enlarge or shrink an error that it copies, but it never
  invents or hides one.
- Forty spectators come each night. The more houses are late, the faster they leave, and they don't
  come back.
- A reset of the source before its fault looks just like one of any other house that's on the beat.
- A reset that only rules a house out is spent, even if no trace changes.
- A reset's message stays for four seconds. That of the last one stays until the night is decided.
- With no resets left, Enter ends the night at once, as lost. A lost night doesn't end the season.
- A pause stops the night's clock, and hides the lights and the traces.
- A fourth pin replaces the oldest, and each night starts with none.
- A window under 80 by 24 shows only the traces, or as much of them as fits. It doesn't pause the
  game, so its size can't change a score.
- A terminal that can't keep up misses frames, but the night goes on and each key counts from when it
  arrived.
- Nothing is saved. Quitting keeps the points of the nights already won, and Ctrl-C exits with 130.
