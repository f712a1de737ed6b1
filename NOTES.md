# Notes

## Open questions about the spec
None.

## Rules that must always hold
1. Following never forms a circle, and a house only follows one that's nearby. Exactly one house
   keeps its own beat, and it can be the source too.
2. A house is only ever late with an error of its own, or of a house that it follows, directly or
   not.
3. Every fault shows in the timing traces for four seconds before it costs me a point, whatever the
   other faults are doing. Seconds that I skip aren't among the four, even though skipping can then
   leave more spectators than waiting, and no burst of keys takes any away. README.md's limits say
   where the night goes on unseen.
4. A night is saved exactly when I've mended every fault while someone is still watching. Resetting
   a source whose fault has begun mends that fault whenever the night is undecided and I have a reset
   left, and nothing else mends it, not even a skip. Resetting a follower helps only briefly.
5. I never get more resets than the night allows. Trying a house always costs me one, so I can't try
   more houses in a night than it has resets. Skipping never spends one or gives one back.
6. The seed alone decides a night's faults, and nothing that I do prevents or moves one on the night's
   clock. The same seed and timed key presses, f among them, give the same score: in any window,
   however fast my terminal draws, and however closely the keys follow each other. README.md's limits
   give the exceptions, which are a very long burst and Ctrl-Z.
7. A fault doesn't repeat itself on the screen, however long I take. Any two of its eight-second
   stretches that begin 4 to 16 seconds apart differ by at least 150 ms at 8 or more of their 32
   quarter seconds.
8. If nobody else leaves and I make no more wrong guesses, saving the night scores just what it was
   said to be worth.
9. What the game says of a reset is true, and gives away no unmended source. A reset of a source
   before its fault, or after it's mended, looks just like one of any other house. Only the lights, the
   traces and the crowd show that a fault has begun.

## Other rules
The nights:
- From the first night to the fifth, the first source has 5, 8, 11, 14 and 19 followers, an error
  takes 1.25, 1, 0.75, 0.5 and 0.25 seconds to pass from house to house, and an ordinary night has
  4, 4, 3, 3 and 2 resets. The first fault begins 4 to 8 seconds in.
- A storm's later source has at least three followers, direct or not, or failing that the most of any
  house that's left. It may lead another source, follow one, or neither.
- A fault only ever makes a house late, and its source shows it without a quirk. A creep falls steadily
  behind and snaps back, a wobble swings without a jump, and a stumble jumps every 1.25 seconds. None
  touches the beat. Each has the same shape for every seed, and starts again after two minutes or more.
- The more houses wear on the spectators, the faster they leave, and they don't come back. "People are
  leaving!" shows only while some house does.

Resets and skips:
- Mending a fault spends a reset and holds the house, as a wrong guess does.
- On a night that can't be saved, f still works, and so does r while a reset is left.
- A fault that begins during a skip gets its four seconds from the next quarter of a second. If the
  last spectator leaves during a skip, the night is lost at that moment. A skip keeps my choice and my
  pins, and the lights' pattern and the snow don't jump.

The screen:
- A reset's message stays for four seconds, so a skip ends it. Once too few resets are left, one
  message stays until the night is decided. It's the last reset's on an ordinary night, and "Too few
  resets are left to save tonight." in a storm.
- In a storm, a wrong guess at a late house says "House 10 was only copying an error, and that reset
  is gone.", whether or not that error is mended. The rules before the night say how many faults it
  has, and the line above the traces counts those that are mended.
- The reveal stars every source, even one whose fault hadn't begun, and marks all their followers. It
  names the sources in the order of their starts. I can still choose and pin, and the lights go on, so
  a street that's saved comes back to the beat.
- Each night starts with house 1 chosen and no pins, and a fourth pin replaces the oldest. A pinned
  house's number has the color of its trace, even while it's the chosen one. In the reveal, the rest of
  its label keeps the color that marks a source or a follower.
- A pause hides the lights and the traces, and I can't choose, pin or reset in it.
- No snow falls on the rows of house numbers.

The keys:
- R, F, P and Q work as r, f, p and q do.
- Ctrl-C quits as q does, but exits with 130. Every key that came before either counts, and none that
  came after.
