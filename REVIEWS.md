# Reviews

## 2027-01-07, at 532bc78
A second look at the same code, where the review below didn't go. One small bug, which takes a flood of
keys and a large window. That review's bug and its two gaps are still open. Times are from the Enter
that starts the show.

### Bug: after a flood of keys, the window's size changes the score
- **Input:** `--seed 3`. Press Enter, and `hhhj` at 0.5 s, which chooses house 16. At 4.7 s send 100
  down arrows at once, which leave the choice where it is. Press r at 4.8 s, and then q. Do it in a
  window of 80 by 24, and again in one of 320 by 90.
- **Right answer:** 0 points in both, since house 16 isn't late until 5 s. SPEC.md says that the same
  seed and timed key presses give the same score. NOTES.md says that each key counts from when it
  arrived, and README.md allows a wait of only "a few milliseconds in a very large window".
- **What it did:** it printed "Seed 3: 0 points" at 80 by 24, and "Seed 3: 1300 points" at 320 by 90,
  in four runs out of four. The r was answered about 300 ms late, and counted as if pressed then.
- **It can cost points too.** With 300 arrows at 20.1 s and r at 20.15 s, 80 by 24 always scored 1,150.
  320 by 90 answered about a second late, and scored 1,125 in two runs and 1,150 in two.
- **Who'd meet it:** a script that replays keys, or perhaps a player who scrolls, since many terminals
  send a wheel or a trackpad as arrows. I had no real wheel to try. A key held at 30 a second is fine.
  Each key took about 0.6 ms at 80 by 24 and 4 ms at 320 by 90, so a faster machine needs more arrows.

### For the owner to decide
1. **A window that's one row short takes resets without a word.** NOTES.md says that it shows only the
   traces. With `--seed 3` at 80 by 23, `rlrlrlr` spent all four resets, and r on the late source then
   did nothing. The screen said only "Enlarge to 80x24" and "p pauses, q quits", with most rows empty.
2. **A three-second hold can be as short as 2.75 seconds,** since it's 12 ticks. With `--seed 3`, r on
   house 1 at 1.22 s and again at 4.03 s cost two resets, where README.md's three seconds suggest one.

### What I tried
All but the last line were on the built program, on a pseudo-terminal and in real time.
- 32 whole seasons of both kinds, with random choices, pins, resets, skips and giving up, beside a
  separate model that shared only the deals and the faults' shapes. About 1,800 screens agreed with it
  in the crowd, resets, score, worth, every bar of every trace, and the reveal's numbers and stars.
- Job control in a real shell: Ctrl-Z and then a resize, `bg` or `kill`, Ctrl-Z twice or on a stalled
  terminal, SIGTSTP, and starting in the background. With no shell to return to, Ctrl-Z stops the game
  and its clock for a second.
- A terminal stalled for two minutes, and q, Ctrl-C and SIGTERM during a stall. If it's still stalled
  five seconds after SIGTERM, the library stops the game with a stack trace, on the alternate screen.
- Pipes in and out, a closed standard error, an empty environment, repeated flags, and Alt with keys
  that begin an escape sequence. Memory stayed under 4 MB for two minutes.
- In a caller that I didn't commit: every storm night of 20,000 seeds deals without a panic, and a
  night catches up with a whole day in about three seconds.

## 2027-01-07, at 7e51a67
One small bug, in a message. I found no wrong score, lost points or panic. Times are from the Enter
that starts the show.

### Bug: a storm says that a mended error will come back
- **Input:** `--storm --seed 5`. Press Enter, f and f. Reset house 12, and then at once house 10, which
  is still late with 12's error. As keys, that's Enter and then `ffllllljrhr`.
- **Right answer:** a wrong guess, with a message that's true. House 12 is mended, so there's no error
  left for house 10 to copy.
- **What it did:** it said "House 10 is only a follower. It will soon copy the error again." After three
  more presses of f, house 10 had been on the beat ever since its reset. The message tells the player
  that a fault above house 10 is still to be found, when the only one is mended. The score is right.

### For the owner to decide
These are known gaps, in NOTES.md or README.md, and each does what they say.
1. **Skipping can score more than waiting,** though the ticket has the crowd change "as if I had
   waited". With `--seed 3`, waiting until 30.1 s leaves 28 spectators, and r on 16 scores 1,000. Six
   presses of f at 0.1 s reach the same moment with 40, and score 1,300. So a player who skips at once
   gets every fault begun and spread, and then four free seconds to study them. It also makes f's cost
   jump: 100 presses at 8.6 s lose nobody, and at 9.1 s they lose the night.
2. **Points can go for a fault that was never on the screen.** With `--seed 3`, I kept the traces out
   of sight until 20 s in three ways: a window of 30 by 3, a terminal that took no output, and SIGSTOP.
   Each time, six spectators had left, so the night was worth 1,150 and not 1,300.

### What I tried
All but the last line were on the built program, on a pseudo-terminal and in real time.
- The scores and messages of the ticket's cases, apart from case 5. Perfect seasons of both kinds, by
  skipping. A storm with too few resets. Doubled r, f and Enter, keys after q, and a pause during a message.
- Stray and cut-off escape sequences, bad UTF-8, pasted keys, control keys, and keypad and lock keys.
- Windows from 0 by 0 to 1,000 by 1,000, with a reset 50 ms either side of a fault's start in the
  largest. 16 colors, no color, and bad values of `--seed`.
- Ctrl-C, Ctrl-Z, SIGTERM, SIGHUP, SIGINT, SIGQUIT, a closed terminal and no terminal.
- In a test, every storm night of 3,000 seeds, to see whether a later fault can pass for a copy of its
  leader all through its warning. With no resets, none did for more than 1.5 seconds.
