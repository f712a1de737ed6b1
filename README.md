# Keep the Street Together

A watching game for the terminal. Twenty houses play a holiday light show, each secretly copying the
beat of a neighbor. One begins to drift, and the error spreads through its followers. Find that
house and reset it before the spectators go home.

    stet build
    tmp/main            # five new nights
    tmp/main --seed 3   # the same five nights every time
    tmp/main --storm    # several faults a night, with or without --seed

It needs a UTF-8 terminal, of at least 80 by 24 to show the street. When you quit, it prints the seed
and your score.

## How to play
| Key | What it does |
|-|-|
| Arrows, or h j k l | Choose a house, and see its timing trace |
| Space | Pin or unpin its trace, up to three at once |
| r | Reset it |
| f | Skip five seconds ahead |
| Enter | Start a night, or go on to the next |
| p or ? | Pause, and read the rules |
| q | Quit |

The lights show which houses are late, and the traces show when they became so. A trace covers the
last 16 seconds, and a taller bar means a later house. A follower repeats its leader's trace a little
further to the right, so here house 10 can't be the source:

    House 14     .......┊...▁▁▂▃▃▄▅▅▆▇▇██
    House 10     .......┊......▁▁▂▃▃▄▅▅▆▇

Resetting the source while it's late saves the night, and scores 25 for each spectator who's still
there and 100 for each reset that you didn't use. If everyone leaves, the night scores nothing.
Either way, you then see who followed whom, and the traces stand still so that you can study them. The
five nights get harder, and a perfect season is 6,100. "Tonight is worth" is what you'll score if
nobody else leaves and you make no more wrong guesses.

A wrong guess costs a reset, whether or not the house is late, and holds it. A hold lasts from 2.75 to
3 seconds. While it's held, r on it is refused and free, so a double tap costs one reset. Resetting the
source before it's late is a wrong guess too, and neither prevents nor delays its fault. Once it's
late, another reset saves the night, even if it's still held.

Skipping is free, and you can do it as often as you like. The traces fill in, holds wear off, faults
begin and the crowd leaves as if you had waited. The one difference is that the crowd doesn't mind a
fault until you've watched it for four seconds, and seconds that you skip don't count.

## The storm season
With `--storm`, each night is the seed's ordinary one with more faults: two in all on nights 1 to 3,
and three on nights 4 and 5. Each begins 3 to 8 seconds after the one before, at another house and
with another shape. Each extra fault brings an extra reset, so a perfect season is still 6,100.

A faulty house stops copying its leader, and shows just its own fault. So a source can hide among the
followers of another: look for a trace that stops repeating its leader's. Before its fault and after
it's mended, it's an ordinary house, and resetting it is a wrong guess.

A reset mends one fault, and you save the night by mending them all. A lost night scores nothing,
however many you mended. Each fault has its own four seconds before the crowd minds it. Once you have
fewer resets than faults to mend, the game says so, and Enter ends the night.

## Limits
- A smaller window of at least 40 by 16 still has all four traces, the spectators, the resets, the
  score, the whole message and the keys that work. Under 40 by 16, the traces come first: it shows as
  much of them as fits, and says nothing of your resets or score, though every key still works.
- The night goes on where its traces can't be seen: in a window under 33 by 4, on a terminal that's
  behind, or when another program stops the game.
- Each key counts from when it arrived, in any window, and in a burst of up to 100,000 keys. Beyond
  that, the terminal keeps the rest until the game has room, and they count from then.
- A burst of f takes about a second for each 20,000 to work out. Its faults and your choice of house
  show at once, but the answer to an r or an Enter behind it waits. So with over 50,000 of them, a
  night that you start right behind the burst may not show all of its first warning.
- Ctrl-Z stops the clock until the game is back, so keys that include it may not give the same score
  each time.

## What's proved
These hold in both seasons, for every seed and whatever you do. They're about the game's state, and not
the screen. A tick is a quarter of a second of the night, watched or skipped.

The street and its traces:
- Following never forms a circle. One house keeps its own beat, and every other follows a house at
  most two doors away.
- A house is only ever late with an error of its own, or of a house that it follows, directly or not.
  A copy of an error always shows later than the fault began.
- From its fault's start until it's mended, a source shows just that fault, even if it's held.
- Any other house repeats its leader's trace, unless it's held. It may have a quirk, which enlarges or
  shrinks the error by a set amount, but it never invents an error or hides one.
- What a trace has shown is never rewritten, and the traces stand still once the night is decided.

The crowd and the score:
- Waiting or skipping costs you nothing until some fault has been in its source's trace for 4 seconds.
  Seconds that you skip don't count. The others do, even if you're looking at another house.
- From then until that fault is mended, each house that's late with its error wears on the crowd by the
  same amount at every tick. No other house does. How long the crowd lasts is only tested.
- The only other ways to lose points are a wrong guess, and ending a night with Enter. You can do that
  only with fewer resets than unmended faults, when the night can no longer be saved.
- A night is saved exactly when every fault is mended while someone is still watching. It scores 25
  for each spectator and 100 for each spare reset, and nothing else changes the season's total.
- If nobody else leaves and no more guesses are wrong, a night that's saved scores just what it was
  worth. That the message shows this figure is only tested.

Resets:
- You can reset a house only during the show, while the night is undecided and a reset is left. It
  always costs one, except that a held house with no fault to mend is refused, at no cost.
- Resetting a source whose fault has begun always mends that fault, and no other. Nothing else mends
  one, and an earlier reset neither prevents nor delays it.
- A follower that's reset is held for 12 ticks, and then copies its leader again. The reset does
  nothing more.
- Time never brings a reset back, and you can't try more houses in a night than it has resets.

The clock and the season:
- A skip moves an undecided night 5 seconds ahead during the show, and changes nothing at any other
  time. It never spends a reset, gives one back or mends a fault, and it keeps the choice and the pins.
- The night stands still before the show and in a pause, where all that you can do to it is to start
  or resume it. During the show, pausing always works, and no other action stops an undecided night.
- The five nights come in order, each as the seed deals it, with 40 spectators. NOTES.md gives each
  night's followers, speed of spread, resets, number of faults and when they may begin, and those
  figures are proved. The first night has no quirks.
- In a storm, each later fault has its own kind and its own house. That house has at least three
  followers, or else the most of any that's left.
- Each night starts with house 1 chosen, and the choice moves only as you direct it. Only the chosen
  house can become pinned.
- The same seed and timed actions, skips among them, give the same game and so the same score, however
  often the screen is drawn. The game's rules use no other clock or randomness.

### Where the proofs stop
- They begin at an action and its time. Turning keys into those, and drawing, are only tested.
- Two of the rules above are proved for waiting, but only tested within a skip. One is how fast the
  crowd leaves once some fault has had its 4 seconds, and which houses count. The other is that the
  traces stop at the moment when the night is lost.
- Waiting is proved never to crash the game's rules. Otherwise the proofs don't rule out a crash or a
  hang. In particular, that every seed can deal its five nights is only tested.
- They rely on the claims of Stet's own libraries.

## What's only tested
- That each key becomes the right action at the moment when it arrives, even if the terminal is slow
  or stalled, the window is too small or very large, or the key comes in or after a burst.
- That each row of traces is drawn for the house that it names, with a visible bar for each slip,
  and that each house's lights run on its own slip. A terminal that keeps up shows a fault within
  50 ms and the time to draw it, in any window of at least 33 by 4. That time is about 10 ms at 320 by
  90, and 200 ms at 1,000 by 1,000. On a terminal that's behind or under 33 by 4, you may see less
  than the 4 seconds of warning.
- That a burst of keys doesn't keep a fault off the screen.
- That keys and resizes don't put a slow terminal further and further behind.
- That nothing but the lights and the traces gives away an unmended source, or who follows whom,
  until the night is decided. The test compares every cell and its style between seeds. A pause shows
  no timing at all.
- That a skip leaves the same traces as waiting would, and the same crowd unless it covers part of a
  warning. That a warning still lasts 4 seconds on your own clock, and that a skip ends a reset's
  message.
- That a small window of at least 40 by 16 has a full one's figures and message, and names just the
  keys that work.
- That an early reset of a source looks like one of any other house, and that each sentence about a
  reset is true.
- That a storm night has the street, quirks, lag, crowd and first fault of the ordinary one.
- The header, the crowd, the messages, the count of mended faults, the key hints, the labels, the
  reveal, and the score that's printed at the end.
- That a fault doesn't repeat itself on the screen: any two eight-second stretches that begin 4 to
  16 seconds apart differ by at least 150 ms at 8 or more of their 32 ticks. The test tries every
  such pair.
- The shapes of the faults, that later nights do have quirks, how long the crowd stays, that an
  ordinary night can be won from its traces while they still show where the fault began, and that a
  perfect season of either kind is 6,100.
- That Ctrl-Z stops the clock.

## What's checked at run time
That the clock never goes backward, that no two of a night's faults share a house, and any
index or arithmetic that the compiler can't prove safe.
