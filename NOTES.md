# Notes

## Open questions about the spec
- **Who leads the first house?** SPEC.md has every house follow another, and also rules out a
  circle. Twenty houses can't do both, so exactly one keeps its own beat. It can be the source too.
- **How long before it costs points must a fault show?** SPEC.md gives no time. It's four seconds
  here, so that a person can use the warning.

## Rules that must always hold
1. Following never forms a circle, and a house only follows one that's nearby.
2. An error spreads only to the faulty house's followers, direct or not.
3. Every fault shows in the timing traces for four seconds before it costs me a point.
4. Resetting the source wins the night, and resetting a follower helps only briefly.
5. I never get more resets than the night allows, and never lose one that did nothing.
6. The same seed and timed key presses give the same score, however fast my terminal draws.
