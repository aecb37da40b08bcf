# Notes

## Open questions
- **How fast does smell move, and how long does it last?** The spec doesn't say, but whether a log needs an extra kitchen depends on it. We chose a minute to leave a kitchen, two minutes a floor upward, four downward, and half an hour from the pan in all.
- **What if one extra kitchen isn't enough?** The spec speaks of one, but a shut stair door can separate two unexplained whiffs. We draw as few as will explain the log. If two of them could each explain a whiff, one door may be able to open later only if the other opens earlier. We give one answer in which no door can open later by itself, and there may be others.
- **A log only fixes the latest time at which the extra door can have opened,** so the caption says "must have opened by".
- **Should a gap of over twelve hours always be refused?** A log that begins at 00:05 and goes on to 23:58 is read as one long day, though the lines may just be out of order around midnight.
- **Does shutting a shut door mean that it had been open?** We take it that it wasn't, and likewise for a cold stove. So a log that leaves out an `opens` or a `lights` may get an extra kitchen.

## Rules that always hold
1. Every event in my log is on the poster once, and I can read all of it.
2. Smell never passes a door while it's shut, going up or down.
3. Nobody smells a dish before it's cooking.
4. An extra kitchen appears if some whiff can't have come from a known one, and never otherwise. It never appears because of how I punctuated a dish's words.
5. The caption's time is right: if the extra door opened then, every whiff is explained, and a minute later would be too late. With several extra kitchens, that goes for each, given the others' places and times.
6. The same log, or the same seed, always gives the same poster.

## Other rules that a user would notice
- A line ends with LF or CR LF. Any other line break in the middle of one is refused, even in a comment.
- Events within one minute count as simultaneous, except that a door or a stove ends the minute as its last line leaves it.
- A time more than twelve hours before the previous one means that midnight has passed. After that, a time more than twelve hours ahead is refused as out of order. A log covers less than 24 hours.
- Opening an open door or turning off a cold stove is listed, and changes nothing. But any door that's logged as opened counts as open for that minute, even if it's also shut then. Lighting a lit stove adds a pan, and turning it off stops them all.
- Dishes match whatever invisible characters they hold. Turkish ı and İ count as i. Accents tell dishes apart, even those that Greek drops in capitals.
- Punctuation is Unicode's category P. So & / % * and ‼ are ignored, even where ‼ is drawn as an emoji, and "soup 1.5" is "soup 15". Symbols such as + and ´ count, and so does the letter ʼ.
- A dish that's nothing but punctuation is compared with its marks and the gaps between them: "??" isn't "?" or "? ?".
- If several flats fit a whiff, the freshest smell wins, then the lowest floor, then flat A. If several extra kitchens do, the lowest is named.
- If an extra door could open equally late in several places, the kitchen goes where its smell reaches its whiffs soonest in all, and then in the lowest.
- One extra kitchen can cook any number of dishes, and its door stays open. The highest possible one is under the roof.
- The house is one picture of the whole evening. A stove that was ever lit has a pan on it. A door that a trail passes is drawn open, and any other as the log leaves it.
- The glaze shows the traced trails, and not everywhere that a smell could have got to.
- Trails that share a stretch of stairs share its footprints, and each whiff's tile lists its own in the order they're walked.
- The poster grows downward to fit the log, and its lettering never shrinks.
- `--out` won't change the log that's being read, or an exact copy of it, even if the log comes by standard input.
