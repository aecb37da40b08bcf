# Notes

## Open questions
- **How fast does smell move, and how long does it last?** The spec doesn't say, but whether a log needs an extra kitchen depends on it. We chose a minute to leave a kitchen, two minutes a floor upward, four downward, and half an hour from the pan in all.
- **What if one extra kitchen isn't enough?** The spec speaks of one, but a shut stair door can separate two unexplained whiffs. We draw as few as will explain the log.
- **A log only fixes the latest time at which the extra door can have opened,** so the caption says "must have opened by".

## Rules that always hold
1. Every event in my log is on the poster once, and I can read all of it.
2. Smell never passes a door while it's shut.
3. Nobody smells a dish before it's cooking.
4. An extra kitchen appears if some whiff can't have come from a known one, and never otherwise.
5. The caption's time is right: if the extra door opened then, every whiff is explained, and a minute later would be too late.
6. The same log, or the same seed, always gives the same poster.
