# Keep the Street Together

This is a watching game for the terminal. Twenty houses play a holiday light show, and all but one
secretly copy the beat of a neighbor. One house begins to drift, and its error spreads through the
houses that follow it. Your job is to find that house, the source, and reset it before the
spectators go home. A season has five nights, each harder than the last.

## Build it and start it
You need the Stet toolchain, and a UTF-8 terminal of at least 80 by 24 to see the street.

    stet build
    tmp/main            # five new nights
    tmp/main --seed 3   # the same five nights every time
    tmp/main --storm    # several faults a night, with or without --seed

Nothing is saved. When you quit, the game prints its seed and the points of the nights that you won.

## A first night
Run `tmp/main --seed 3`, and press Enter to start the show. Then type `ffhhhjr` within about five
seconds. Each `f` skips five seconds ahead, `hhhj` chooses house 16, and `r` resets it. The game says:

    Found it! House 16 had a wobbly timer. You score 1,300.

The traces now stand still, so you can see how you might have known. Press Space to pin house 16's
trace, and type `lk` to choose house 17:

    ─ Timing ──────────────── 12s ago ─────── 8s ago ──────── 4s ago ────────── now
      House 17            ┊       ┊       ┊       ┊       ┊       ┊       ┊    ▁▁▂▃
      550 ms late  .......┊.......┊.......┊.......┊.......┊.......┊▁▁▂▃▃▄▅▅▆▇▇█████
      House 16            ┊       ┊       ┊       ┊       ┊       ┊       ▁▁▂▃▃▄▃▃▂
      500 ms late  .......┊.......┊.......┊.......┊.......┊...▁▁▂▃▃▄▅▅▆▇▇██████████

Each trace has two rows and covers the last 16 seconds, and a taller bar means a later house. Your
bars will begin a column further left for each quarter of a second that you took before `r`. House
17 repeats house 16's trace a little further to the right, so it's a follower and can't be the
source.

Press `q`, and the game prints:

    Seed 3: 1300 points

## How to play
| Key | What it does |
|-|-|
| Arrows, or h j k l | Choose a house, and see its timing trace |
| Space | Pin or unpin its trace, up to three at once |
| r | Reset it |
| f | Skip five seconds ahead |
| Enter | Start a night, resume it, or go on to the next |
| p or ? | Pause and read the rules, or resume |
| q | Quit |

The lights show which houses are late, and the traces show when they became so. Go by which trace
left the beat first, and not by which is tallest. From the second night on, a follower may have a
quirk that enlarges or shrinks the error that it copies.

**Scoring.** Forty spectators come each night, and begin to leave once you've watched a fault for
four seconds. Resetting the source while it's late saves the night. That scores 25 for each
spectator who's still there, and 100 for each reset that you didn't use. If everyone leaves, the
night scores nothing. Either way, you then see who followed whom, and go on to the next night. A
perfect season is 6,100. "Tonight is worth" is what you'll score if nobody else leaves and you make
no more wrong guesses.

**Wrong guesses.** A wrong guess costs a reset, whether or not the house is late, and holds the
house on the beat for 2.75 to 3 seconds. While it's held, r on it is refused and free, so a double
tap costs one reset. Resetting the source before it's late is a wrong guess too, and neither
prevents nor delays its fault. Once it's late, another reset saves the night, even if it's still
held. If you have fewer resets than faults to mend, the game says so, and Enter ends the night as
lost.

**Skipping.** You can skip as often as you like during the show, until the night is decided. The
traces fill in, holds wear off, faults begin and the crowd leaves as if you had waited. The one
difference is that skipped seconds don't count toward a fault's four seconds of warning.

**Storms.** With `--storm`, each night is the seed's ordinary one with more faults. There are two in
all on nights 1 to 3, and three on nights 4 and 5. Each begins 3 to 8 seconds after the one before,
at another house and with another shape, and has its own four seconds of warning. Each extra fault
brings an extra reset, so a perfect season is still 6,100. A reset mends one fault, and you save the
night by mending them all. A lost night scores nothing, however many you mended.

A faulty house stops copying its leader, and shows just its own fault. So in a storm, a source can
hide among the followers of another, and you should look for a trace that stops repeating its
leader's. Before its fault and after it's mended, it's an ordinary house, and resetting it is a
wrong guess.

## Limits
- A window under 80 by 24 has no street, rules, count of mended faults or table of results. A small
  one, of at least 40 by 16, still has all four traces, the spectators, the resets, the score, the
  whole message and just the keys that work. A tiny one, under 40 by 16, shows as much of the traces as
  fits and says nothing of your resets or score, though every key still works.
- The night goes on where you can't see its traces, so you may get less than four seconds of warning.
  That happens in a window under 33 by 4, on a terminal that's behind and misses frames, and when
  another program stops the game.
- Otherwise a fault shows within 50 ms and the time to draw it. That time is about 10 ms at 320 by 90,
  and 200 ms at 1,000 by 1,000.
- Each key counts from when it arrived, in any window, and in a burst of up to 100,000 keys. Beyond
  that, the terminal keeps the rest until the game has room, and they count from then.
- A burst of f takes about a second for each 20,000 to work out. Its faults show at once, and so do
  your choice, pins and pause, but the answer to an r or an Enter behind it waits. So with over 50,000
  of them, a night that you start right behind the burst may not show all of its first warning.
- Ctrl-Z stops the clock until the game is back, so keys that include it may not give the same score
  each time.

## What's proved, and what's only tested
`stet prove` checks the proofs, and `stet test --scripts` runs the tests. What's proved holds in both
seasons, for every seed and whatever you do. The proofs begin at an action and its time, and end at the
game's state, so reading the keys and drawing the screen are only tested.

**The traces are honest.** It's proved that following never forms a circle, that a leader is at most
two doors away, and that a house is only late with an error of its own or of a house that it
follows. A source shows its fault until it's mended, and before any copy does. Any other house
repeats its leader unless it's held, and a quirk never invents or hides an error. No trace is
rewritten. It's only tested that a fault doesn't repeat itself on the screen, and that an ordinary
night can be won from its traces while they still show where the fault began.

**You get fair warning.** It's proved that waiting or skipping costs nothing until some fault has
been in its source's trace for four unskipped seconds, even if you were looking at another house. As
you wait after that, the crowd is worn down by just the houses that are late with such a fault's
error, until it's mended. A skip moves an undecided night five seconds ahead, and a pause stops it.
It's only tested how long the crowd lasts, and that a skip leaves the traces and the crowd as
"Skipping" says.

**Resets and points add up.** It's proved that a reset that you spend on a house whose fault has
begun mends that fault, and that nothing else mends or moves one. A wrong guess just spends a reset
and holds the house. You can't try more houses than the night has resets, and a skip never spends
one or gives one back. A night is saved exactly when every fault is mended while someone is
watching, and it then scores 25 for each spectator and 100 for each spare reset. Enter only gives up
a night that can't be saved. The perfect score of 6,100 is only tested.

**A seed always plays the same.** It's proved that the same seed and timed actions give the same
game, however often the screen is drawn. The five nights come in order, with the followers, speed of
spread, resets and faults' starts that NOTES.md gives. It's only tested that each key becomes the
right action at the moment when it arrives, even on a slow terminal or in a burst, and that Ctrl-Z
stops the clock.

**The screen tells the truth.** This is only tested. The tests check that each trace and each
house's lights are its own, that the messages and key hints are true in each size of window, and
that nothing else gives away an unmended source before the night is decided.

Waiting is proved never to crash the game's rules. Otherwise the proofs don't rule out a crash or a
hang, and it's only tested that a seed can deal its five nights. They rely on the claims of Stet's
own libraries. The game checks as it runs that its clock never goes backward, that it deals no two
of a night's faults to one house, and any index or arithmetic that the compiler can't prove safe.
