# Notes

## Open questions about the spec
None.

## Rules that must always hold
1. Following never forms a circle, and a house only follows one that's nearby. Exactly one house
   keeps its own beat, and it can be the source too.
2. A house is only ever late with an error of its own, or of a house that it follows, directly or
   not.
3. Every fault shows in the timing traces for four seconds before it costs me a point, whatever the
   other faults are doing. Seconds that I skip aren't among the four, even though skipping can then
   leave more spectators than waiting, and no burst of keys takes any away. But the night goes on
   where I can't see them: in a window under 33 by 4, on a terminal that's behind, or when another
   program stops the game.
4. A night is saved exactly when I've mended every fault while someone is still watching. Resetting
   a source whose fault has begun mends that fault whenever the night is undecided and I have a reset
   left, and nothing else mends it. Resetting a follower helps only briefly.
5. I never get more resets than the night allows. Trying a house always costs me one, so I can't try
   more houses in a night than it has resets.
6. The same seed and timed key presses, f among them, give the same score: in any window, however fast
   my terminal draws, and however closely the keys follow each other. README.md gives the limit on a
   burst. Ctrl-Z stops the clock until the game is brought back, and is outside this promise.
7. A fault doesn't repeat itself on the screen, however long I take.
8. The seed alone decides a night's faults. Nothing that I do prevents or moves one on the night's
   clock.
9. Skipping never spends a reset, gives one back or mends a fault.
10. If nobody else leaves and I make no more wrong guesses, saving the night scores just what it was
    said to be worth.
11. What the game says of a reset is true, and gives away no unmended source.

## Other rules
- A night's first fault begins 4 to 8 seconds in, and an ordinary night has no other. A fault only
  ever makes a house late.
- A creep falls steadily behind and snaps back, a wobble swings without a jump, and a stumble jumps
  every 1.25 seconds. None touches the beat, and each kind has the same shape for every seed.
- Any two eight-second stretches of a fault that begin 4 to 16 seconds apart differ by at least
  150 ms at 8 or more of their 32 ticks. A shape starts again after two minutes or more, which is
  far more than the traces show.
- From the first night to the fifth, the first source has 5, 8, 11, 14 and 19 followers, an error
  takes 1.25, 1, 0.75, 0.5 and 0.25 seconds to pass from house to house, and an ordinary night has
  4, 4, 3, 3 and 2 resets.
- A storm night has the street, quirks, lag, crowd and first fault of that seed's ordinary night.
  Nights 1 to 3 have two faults, nights 4 and 5 have three, and each extra fault brings one reset.
- Each later fault begins 3 to 8 seconds after the one before began. It has a different kind and a
  different house from the night's others. That house has at least three followers, direct or not,
  or failing that the most of any that's left. It may lead another source, follow one, or neither.
- From its fault's start until it's mended, a source ignores its leader and shows just its own fault,
  without its quirk, held or not. Before and after, it's an ordinary house, and can be late by copying.
- From the second night on, a follower may enlarge or shrink an error that it copies, but it never
  invents or hides one.
- Forty spectators come each night. The more houses wear on them, the faster they leave, and they
  don't come back. A late house wears on them only if its error came from a fault that has had its
  four seconds and is still unmended. "People are leaving!" shows only while some house does.
- A reset of a source before its fault, or after it's mended, looks just like one of any other house.
  Only the lights, the traces and the crowd show that a fault has begun.
- Mending a fault spends a reset and holds the house. A lost night scores nothing, however many of
  its faults were mended.
- A reset that only rules a house out is spent, even if no trace changes.
- In a storm, a wrong guess at a late house says "House 10 was only copying an error, and that reset
  is gone.", whether or not that error is mended, and whether or not the house is a source.
- A reset's message stays for four seconds, so a skip ends it. On an ordinary night, that of the last
  one stays until the night is decided.
- Tonight is worth 25 for each spectator, and 100 for each reset that's left beyond one for each
  unmended fault, begun or not.
- During the show, f or F moves an undecided night five seconds ahead, even if it can't be saved, and
  keeps my choice and my pins. At any other time it does nothing. If the last spectator leaves on the
  way, the night is lost at that moment.
- A skip changes the traces, the holds and the faults just as waiting would, and the crowd too, except
  that a fault wears on nobody until I've watched it for four seconds. If it began during a skip, they
  count from the next quarter of a second. The lights' pattern and the snow don't jump.
- With fewer resets than unmended faults, begun or not, Enter ends the night at once, as lost, and r
  still works. In a storm, "Too few resets are left to save tonight." then replaces every other
  message until the night is decided. A lost night doesn't end the season.
- The rules before a storm night say how many faults it has, and the line above the traces counts
  those that are mended.
- The reveal stars every source, even one whose fault hadn't begun, and marks all their followers.
  It names the sources in the order of their starts.
- Once a night is decided, its traces stand still, and I can still choose and pin. The lights go on,
  so a street that's saved comes back to the beat.
- A pinned house's number has the color of its pinned trace, even while it's highlighted as the chosen
  one. In the reveal, the rest of its label keeps the color that marks a source or a follower.
- No snow falls on the rows of house numbers.
- A pause stops the night's clock, and hides the lights and the traces.
- A fourth pin replaces the oldest, and each night starts with none.
- A window under 80 by 24 has no street, rules card, count of mended faults or table of results. From
  40 by 16 up, it names a key just when it works. No window pauses the game, so its size can't change
  a score.
- A terminal that can't keep up misses frames, but the night goes on and each key counts from when it
  arrived.
- While a burst of skips is worked out, the screen shows the night as far as it has got, with the
  choice, the pins and the pause of every key that has arrived.
- Every key that came before q or Ctrl-C counts, and none that came after.
- Nothing is saved. Quitting keeps the points of the nights already won, and Ctrl-C exits with 130.
