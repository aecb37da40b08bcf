# Reviews

## 2027-01-07, of 7dbab70 (`--dish`)
One small bug, in where an extra kitchen goes on a tie. None in `--dish` or the tiles' order.

### Tried
- 6,000 random logs against a model written from README.md: every source, time, reason, hint and stove, that the kitchens are fewest and open last, and with `--dish` the blocks, footprints' numbers, neighbors, pans, heading and tiles' order. All agreed.
- 190,000 logs of stair doors and stray whiffs, against the rule for ties. Three broke it, one of them however "its whiffs" is read.
- 5,000 seeds against their printed logs, and four posters in Chromium, with crowded kitchens, Cyrillic, Hebrew and emoji.
- Odd dishes and `--dish` names, repeated and joined lines, midnight, CR, UTF-16, the program's own output as a log, clashing options, and output that can't be written.
- 100,000 events on 99 floors took 1 to 8 s, and a name of a million letters 1 s.

### Bug: with two extra kitchens, one can go to the wrong floor on a tie
```
floors 5
19:00 Bo: smells jam on 2
19:04 Bo: shuts stairs 4
19:15 Bo: smells jam on 4
19:39 Bo: opens stairs 4
19:40 Bo: smells jam on 5
19:42 Bo: smells jam on 2
19:44 Bo: smells jam on 3
```
**Right answer:** kitchens at 2½, by 18:58, and 4½, by 19:39. NOTES.md says that if a door could open equally late in several places, the kitchen goes where its smell reaches its whiffs soonest in all, and only then in the lowest. The lower kitchen alone explains all the whiffs but that of 19:40, and 18:58 is the latest for its door at either 1½ or 2½. Its smell needs 2 + 3 + 2 + 1 = 8 minutes to reach them from 2½, and 1 + 5 + 1 + 3 = 10 from 1½.

**What it did:** `--why` puts the lower kitchen at 1½, "between the first floor and the second". Take out the whiff of 19:40, which neither place can explain, and it moves to 2½. The answer still explains the log and its times are right, so only the rule for ties is broken.

### For the owner to decide
Each was seen. All but the last two are named in README.md or NOTES.md.
- **With `--dish`, the caption can give the followed dish another dish's place and time.** Take `floors 5`, `18:00 A: smells toast on 5` and `20:10 B: smells jam on 1`. `--dish jam` gives 4½, "by 17:59" and "On its stove: jam", with no word of the toast. The jam alone needs only 1½, by 20:08. This is the open question in NOTES.md.
- **Marks that look like punctuation can call for an extra kitchen, with no hint.** "shepherd's pie" isn't the same dish with ´, ʼ or a backtick for its apostrophe, and "stir-fry" isn't "stir−fry" with a minus sign. The other way round, "1/2 chicken" is "12 chicken".
- **`-o` replaces another log without asking.**
- **Runs of very wide characters are lost.** With 30 of Ǆ or ‱, the next tile covers the end of each line, and ‱ also overflows the caption's plaque.
- **Direction marks are refused.** NOTES.md says that dishes match whatever invisible characters they hold, but "onions" followed by U+200E exits with 1 and "a character that can't be printed". Text that's pasted from a chat can have one, and the message doesn't say which character it is.
- **Two slips in a log are accepted without a word.** `7:00 pm Ann: opens 1A` is read as 07:00, by "pm Ann". Two lines run together, as in `19:00 A: smells jam on 1 19:01 B: smells ham on 2`, are one whiff of a long dish on landing 2.

## 2027-01-07, of 0377d3c (a second look: files and the drawn picture)
Two bugs, in which `-o` loses some or all of the log that's being read. Each needs `-o` to name that log, so they'll be rare. I found none in the trails or the picture.

### Tried
- `-o` through links, to pipes, folders and standard output, past a limit on file size, and from 16 runs at once. Logs that grow while in use, a log cut at every byte, and the program piped into itself.
- 3,000 random logs with up to 12 extra kitchens. `--why` kept its answer when they were moved across midnight, had door and stove lines doubled, or were shuffled within a minute. On their posters, footprints' centers were always at least 28 pixels apart, and no number was parted from its word.
- Four posters in Chromium: the example, a kitchen under the roof, trails both ways past a kitchen, and the top of 99 floors with four-digit footprints.
- Runs of each of 2,295 characters, measured in Chromium in two fonts. Only Ǆ ǅ Ǌ Ǳ ǲ Ѭ ‱ overflow a tile, as README.md warns.
- 46 pairs of dishes' names, 30,000 more seeds, and the largest and smallest seeds. Nothing crashed.
- 50,000 different pans with 50,000 stray whiffs took 38 s, and 5,000 of each under 1 s. No real evening comes near that.

### Bug 1: `-o` destroys a log on standard input that has grown, or was partly read
```
{ echo 'floors 2'; yes '19:00 Bo: smells jam on 1' | head -50000; } > log
./upstairs -o log < log &
sleep 0.3; echo '19:01 Ann: opens 1A' >> log; wait
```
The log is long only to make the timing easy. This way needs no timing:
```
printf '# Tuesday\nfloors 2\n' > log
{ read -r title; ./upstairs -o log; } < log
```
**Right answer:** exit 2 with "--out would overwrite the log", and the log left alone. NOTES.md says that `--out` won't change the log that's being read, "even if the log comes by standard input". The first case does get that answer if no line is added, or if the log is given by name.

**What it did:** in both cases it exited with 0 and printed nothing. The log was gone, and the poster was in its place.

### Bug 2: after `--print-log -o` onto the log itself, later events are lost
```
printf 'floors 2\n' > log
exec 3>> log                      # something is still keeping the log
./upstairs log --print-log -o log
echo '19:00 Ann: opens 1A' >&3
```
**Right answer:** the log ends with Ann's line, whether the command is refused or not. README.md says that `-o` won't change the log that's being read. With a comment in the log, the command is refused and her line is kept.

**What it did:** it exited with 0, and the log holds only `floors 2`. What's written to the open log from then on never reaches the file, and nobody gets an error.

### For the owner to decide
- **A log that's tidied or filtered on its way in isn't protected.** `./upstairs log --print-log | ./upstairs -o log` replaces the log with its poster if the log has a comment. NOTES.md allows that, as "another log". Refusing to replace any file that reads as a log would be a simpler rule for a user.
- **The flags of Scotland and Wales are the same dish,** and the same as 🏴. So a pie named with one explains a whiff named with the other, and no extra kitchen appears. README.md says that emoji tell dishes apart, and the flags of France and Italy do. But these differ only in invisible characters, which NOTES.md says are ignored.
- **Full-width and half-width letters are other dishes.** "ｆｉｓｈ" isn't "fish", nor "ｶﾚｰ" "カレー", so they call for an extra kitchen.
- **A log that's cut short in its last line can be accepted.** With 12 floors, `smells onions on 12` becomes a whiff on landing 1. Only the missing line ending would give that away.
- **"the log isn't UTF-8" gives no line number,** unlike the other mistakes in a log.
