# Notes

## Open questions
- **Should dishes that are nothing but punctuation all be the same?** They aren't now: if Ann cooks "?" and Bo smells "!", there's an extra kitchen. So rule 4 only covers the punctuation of a dish that has words.

## Rules that always hold
1. Every event in my log is on the poster once, and I can read all of it.
2. Smell never passes a door while it's shut, going up or down.
3. Nobody smells a dish before it's cooking.
4. An extra kitchen appears if some whiff can't have come from a known one, and never otherwise. It never appears because of how I punctuated a dish's words.
5. The caption's time is right: if the extra door opened then, every whiff is explained, and a minute later would be too late. With several extra kitchens, that goes for each, given the others' places and times. They're as few as will do.
6. The same log, or the same seed, always gives the same poster.
7. Every time and reason is true of my log. A smell that keeps to those times leaves a cooking pan, passes only open doors and arrives in time, unfaded. A flat that's ruled out fails for the reason given.
8. The text of `--why` and the poster always agree.
9. With `--dish`, all the glaze and every footprint belong to that dish.
10. `-o` never changes a log.

## Other rules that a user would notice
- A line ends with LF or CR LF. Any other line break in the middle of one is refused, with its code, even in a comment. A comment may hold any other character that can't be printed.
- If a dish has both a `#` and what looks like another event, the message is about whichever begins first. An event that runs on from a comment is part of that comment.
- Events within one minute count as simultaneous, except that a door or a stove ends the minute as its last line leaves it.
- A time more than twelve hours before the previous one means that midnight has passed, so 19:00 followed by 07:00 is refused. A time more than twelve hours ahead is always refused. A log covers less than 24 hours.
- Opening an open door, shutting a shut one or turning off a cold stove is listed, and changes nothing. It never implies an earlier `opens` or `lights`. But any door that's logged as opened counts as open for that minute, even if it's also shut then. Lighting a lit stove adds a pan, and turning it off stops them all.
- Dishes match whatever invisible characters they hold. Turkish ı and İ count as i. Accents tell dishes apart, even those that Greek drops in capitals.
- Punctuation is Unicode's category P, and the four marks that README.md lists. So & / % * and ‼ are ignored, even where ‼ is drawn as an emoji, and "soup 1.5" is "soup 15". Other symbols, such as +, count. U+1FEF and U+1FFD, which Unicode takes for the backtick and ´, are ignored as those are, and ŉ is n, since its capital is ʼN.
- A dish that's nothing but punctuation is compared with its marks and the gaps between them: "??" isn't "?" or "? ?".
- If several flats fit a whiff, the freshest smell wins, then the lowest floor, then flat A. If several extra kitchens do, the freshest wins, then the lowest.
- A whiff's times list a stair door that's shut anywhere in the log, even after the whiff. Its reasons and hints likewise cover dishes that are lit after it.
- Only a whiff from an extra kitchen gets hints. One name may be anywhere in the other, even across words, so "tea" and "steak" hint at each other, as do "?" and "??". A name with nothing visible in it neither gives nor gets a hint.
- `no flat cooks this dish` counts as one of a tile's three reasons and hints.
- Wherever the poster's lettering wraps, a number stays with the word before it. That goes for floors, flats, times, runs of footprints and numbers in names. They only part if the word and its numbers are wider than a line. A list of footprints that's wider than a line breaks between runs, and leaves none alone.
- The ledge at a turn of the stair only reaches the wall where an extra kitchen opens onto it.
- A log only fixes the latest time at which an extra door can have opened, so the caption says "must have opened by".
- With several extra kitchens, the poster gives one arrangement in which no door can open later by itself, and there may be others. Its caption begins "Here is one way it could have been. Each time depends on the others.", and has clear space between one kitchen's lines and the next's.
- Ties between an extra kitchen's places are settled one kitchen at a time, from the lowest up. If that lets another door open later, it does, even in another place.
- One extra kitchen can cook any number of dishes, and its door stays open. The highest possible one is under the roof.
- The house is one picture of the whole evening. A stove that was ever lit has a pan on it. A door that a trail passes is drawn open, and any other as the log leaves it. With `--dish`, only that dish's trails count.
- With `--dish`, an extra kitchen that only other dishes need is drawn without glaze, and a caption's time may be set by a whiff that's left untraced.
- The glaze shows the traced trails, and not everywhere that a smell could have got to. With `--dish`, each stove that ever cooks that dish also has a little, even if nobody smelled it from there.
- Trails that share a stretch of stairs share its footprints, and each whiff's tile lists its own in the order they're walked.
- The log's tiles run from left to right, row by row. An untraced whiff's tile has the same color as any other whiff's.
- The poster grows downward to fit the log, and its lettering never shrinks.
- `-o` is refused for the file that's being read even if the log has a mistake. For any other log it's refused last, so a mistake in the input or in `--dish` is reported first.
- If `-o` names a file that can't be read, it may be a log, so it's left alone, with exit code 3. A byte order mark before `floors` is ignored on any of a file's lines.
