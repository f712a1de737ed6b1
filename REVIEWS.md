# Reviews

## 2027-01-07, at 7e51a67
One small bug, in a message. I found no wrong score, lost points or panic. Times are from the Enter
that starts the show.

### Bug: a storm says that a mended error will come back
- **Input:** `--storm --seed 5`. Press Enter, f and f. Reset house 12, and then at once house 10, which
  is still late with 12's error. As keys, that's Enter and then `ffllllljrhr`.
- **Right answer:** a wrong guess, with a message that's true. House 12 is mended, so there's no error
  left for house 10 to copy.
- **What it did:** it said "House 10 is only a follower. It will soon copy the error again." After three
  more presses of f, house 10 had been on the beat ever since its reset. The message tells the player
  that a fault above house 10 is still to be found, when the only one is mended. The score is right.

### For the owner to decide
These are known gaps, in NOTES.md or README.md, and each does what they say.
1. **Skipping can score more than waiting,** though the ticket has the crowd change "as if I had
   waited". With `--seed 3`, waiting until 30.1 s leaves 28 spectators, and r on 16 scores 1,000. Six
   presses of f at 0.1 s reach the same moment with 40, and score 1,300. So a player who skips at once
   gets every fault begun and spread, and then four free seconds to study them. It also makes f's cost
   jump: 100 presses at 8.6 s lose nobody, and at 9.1 s they lose the night.
2. **Points can go for a fault that was never on the screen.** With `--seed 3`, I kept the traces out
   of sight until 20 s in three ways: a window of 30 by 3, a terminal that took no output, and SIGSTOP.
   Each time, six spectators had left, so the night was worth 1,150 and not 1,300.

### What I tried
All but the last line were on the built program, on a pseudo-terminal and in real time.
- The scores and messages of the ticket's cases, apart from case 5. Perfect seasons of both kinds, by
  skipping. A storm with too few resets. Doubled r, f and Enter, keys after q, and a pause during a message.
- Stray and cut-off escape sequences, bad UTF-8, pasted keys, control keys, and keypad and lock keys.
- Windows from 0 by 0 to 1,000 by 1,000, with a reset 50 ms either side of a fault's start in the
  largest. 16 colors, no color, and bad values of `--seed`.
- Ctrl-C, Ctrl-Z, SIGTERM, SIGHUP, SIGINT, SIGQUIT, a closed terminal and no terminal.
- In a test, every storm night of 3,000 seeds, to see whether a later fault can pass for a copy of its
  leader all through its warning. With no resets, none did for more than 1.5 seconds.
