# Keep the Street Together

A watching game for the terminal. Twenty houses play a holiday light show, each secretly copying the
beat of a neighbor. One begins to drift, and the error spreads through its followers. Find that
house and reset it before the spectators go home.

    stet build
    tmp/main            # five new nights
    tmp/main --seed 3   # the same five nights every time

It needs a UTF-8 terminal of at least 80 by 24. When you quit, it prints the seed and your score.

## How to play
| Key | What it does |
|-|-|
| Arrows, or h j k l | Choose a house, and see its timing trace |
| Space | Pin or unpin its trace, up to three at once |
| r | Reset it |
| Enter | Start a night, or go on to the next |
| p or ? | Pause, and read the rules |
| q | Quit |

The lights show which houses are late, and the traces show when they became so. A trace covers the
last 16 seconds, and a taller bar means a later house. A follower repeats its leader's trace a little
further to the right, so here house 10 can't be the source:

    House 14     .......┊...▁▁▂▃▃▄▅▅▆▇▇██
    House 10     .......┊......▁▁▂▃▃▄▅▅▆▇

Resetting the source saves the night, and scores 25 for each spectator who's still there and 100 for
each reset that you didn't use. Resetting a follower holds it for three seconds. If everyone leaves,
the night scores nothing. Either way, you then see who followed whom. The five nights get harder, and
a perfect season is 6,100.

## What's proved
These are about the game's state, for every seed. Time is counted in ticks, four to a second.
- Following never forms a circle. One house keeps its own beat, and every other follows a house at
  most two doors away.
- Only the source and its followers are ever off the beat, and no trace leaves the beat as early as
  the source's.
- No spectator is driven away until the source's trace has held the fault for 16 ticks, unless you
  end the night yourself. From then on, the crowd loses patience at every tick until it's decided.
- Only a reset of the source saves the night, and a night scores only if that came while somebody
  was still watching. A follower that's reset is held for 12 ticks, and then copies its leader again.
- A reset is spent exactly when the night is undecided, one is left, and the house is late and
  not already held. A refused reset changes nothing, and time never brings one back.
- An extra frame between two moments leaves the game exactly as it would have been without it. The
  compiler also checks that the rules read no clock or outside randomness. So the same seed and timed
  actions give the same score.

## What's only tested
- That keys become the right actions at the right times, and that a tick is a quarter of a second.
- All that's drawn: that each slip in a trace is a visible bar, the lights, the messages, and that
  who follows whom stays hidden until the night is decided.
- The amounts of the scores, each night's difficulty, and that every night can be won from its traces.

Indexes and arithmetic that the compiler can't prove safe are checked at run time.
