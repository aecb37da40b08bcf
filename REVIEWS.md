# Reviews

## 2027-01-07, of 7dbab70 (`--dish`)
One small bug, in where an extra kitchen goes on a tie. None in `--dish` or the tiles' order.

### Tried
- 6,000 random logs against a model written from README.md: every source, time, reason, hint and stove, that the kitchens are fewest and open last, and with `--dish` the blocks, footprints' numbers, neighbors, pans, heading and tiles' order. All agreed.
- 190,000 logs of stair doors and stray whiffs, against the rule for ties. Three broke it, one of them however "its whiffs" is read.
- 5,000 seeds against their printed logs, and four posters in Chromium, with crowded kitchens, Cyrillic, Hebrew and emoji.
- Odd dishes and `--dish` names, repeated and joined lines, midnight, CR, UTF-16, the program's own output as a log, clashing options, and output that can't be written.
- 100,000 events on 99 floors took 1 to 8 s, and a name of a million letters 1 s.

### Bug: with two extra kitchens, one can go to the wrong floor on a tie
```
floors 5
19:00 Bo: smells jam on 2
19:04 Bo: shuts stairs 4
19:15 Bo: smells jam on 4
19:39 Bo: opens stairs 4
19:40 Bo: smells jam on 5
19:42 Bo: smells jam on 2
19:44 Bo: smells jam on 3
```
**Right answer:** kitchens at 2½, by 18:58, and 4½, by 19:39. NOTES.md says that if a door could open equally late in several places, the kitchen goes where its smell reaches its whiffs soonest in all, and only then in the lowest. The lower kitchen alone explains all the whiffs but that of 19:40, and 18:58 is the latest for its door at either 1½ or 2½. Its smell needs 2 + 3 + 2 + 1 = 8 minutes to reach them from 2½, and 1 + 5 + 1 + 3 = 10 from 1½.

**What it did:** `--why` puts the lower kitchen at 1½, "between the first floor and the second". Take out the whiff of 19:40, which neither place can explain, and it moves to 2½. The answer still explains the log and its times are right, so only the rule for ties is broken.

### For the owner to decide
Each was seen. All but the last two are named in README.md or NOTES.md.
- **With `--dish`, the caption can give the followed dish another dish's place and time.** Take `floors 5`, `18:00 A: smells toast on 5` and `20:10 B: smells jam on 1`. `--dish jam` gives 4½, "by 17:59" and "On its stove: jam", with no word of the toast. The jam alone needs only 1½, by 20:08. This is the open question in NOTES.md.
- **Marks that look like punctuation can call for an extra kitchen, with no hint.** "shepherd's pie" isn't the same dish with ´, ʼ or a backtick for its apostrophe, and "stir-fry" isn't "stir−fry" with a minus sign. The other way round, "1/2 chicken" is "12 chicken".
- **`-o` replaces another log without asking.**
- **Runs of very wide characters are lost.** With 30 of Ǆ or ‱, the next tile covers the end of each line, and ‱ also overflows the caption's plaque.
- **Direction marks are refused.** NOTES.md says that dishes match whatever invisible characters they hold, but "onions" followed by U+200E exits with 1 and "a character that can't be printed". Text that's pasted from a chat can have one, and the message doesn't say which character it is.
- **Two slips in a log are accepted without a word.** `7:00 pm Ann: opens 1A` is read as 07:00, by "pm Ann". Two lines run together, as in `19:00 A: smells jam on 1 19:01 B: smells ham on 2`, are one whiff of a long dish on landing 2.
