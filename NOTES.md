# Notes

## Rules that always hold
1. Every event in my log is on the poster once, and I can read all of it.
2. Every trail, time and reason is true of my log. Nobody smells a dish before it's cooking, and smell never passes a door while it's shut, going up or down. A smell that keeps to the times given arrives in time, unfaded. A flat that's ruled out fails for the reason given.
3. An extra kitchen appears if some whiff can't have come from a known one, and never otherwise. It never appears because of how I punctuated a dish's words. There are as few as will do.
4. The caption's "must have opened by" is right: if the extra door opened then, every whiff is explained, and a minute later would be too late. With several extra kitchens, that goes for each, given the others' places and times.
5. The same log, or the same seed, always gives the same poster.
6. The text of `--why` and the poster always agree.
7. With `--dish`, all the glaze and every footprint belong to that dish.
8. `-o` never changes a log. README.md says which files it takes for logs.

## Other rules that a user would notice
These are the ones that neither SPEC.md nor README.md gives.

### The log
- A line ends with LF or CR LF. Any other line break in the middle of one is refused, with its code, even in a comment.
- If a dish has both a `#` and what looks like another event, the message is about whichever begins first. An event that runs on from a comment is part of that comment.
- Events within one minute count as simultaneous, except that a door or a stove ends the minute as its last line leaves it.
- Opening an open door, shutting a shut one or turning off a cold stove is listed, and changes nothing, except that any door that's logged as opened counts as open for that minute. Lighting a lit stove adds a pan, and turning it off stops them all.

### Dishes
- Dishes match whatever invisible characters they hold. Turkish ı and İ count as i. Even the accents that Greek drops in capitals tell dishes apart.
- Punctuation is Unicode's category P, and the four marks that README.md lists. So & / % * and ‼ are ignored, even where ‼ is drawn as an emoji, and "soup 1.5" is "soup 15". Other symbols, such as +, count. U+1FEF and U+1FFD, which Unicode takes for the backtick and ´, are ignored as those are, and ŉ is n, since its capital is ʼN.
- A dish that's nothing but punctuation is compared with its marks and the gaps between them: "?" isn't "!", and "??" isn't "?" or "? ?".
- In a hint, one name may be anywhere in the other, even across words, so "tea" and "steak" hint at each other, as do "?" and "??". The other dish may be lit after the whiff. A name with nothing visible in it neither gives nor gets a hint.

### Kitchens
- If several flats fit a whiff, the freshest smell wins, then the lowest floor, then flat A. If several extra kitchens do, the freshest wins, then the lowest.
- One extra kitchen can cook any number of dishes, and its door stays open. The highest possible one is under the roof.
- Ties between an extra kitchen's places are settled one kitchen at a time, from the lowest up. If that lets another door open later, it does, even in another place.

### The poster
- The house is one picture of the whole evening. A stove that was ever lit has a pan on it. A door that a trail passes is drawn open, and any other as the log leaves it. With `--dish`, only that dish's trails count.
- The glaze shows the traced trails, and not everywhere that a smell could have got to. Each stove that ever cooks a dish that's followed also has a little, even if nobody smelled it from there.
- Trails that share a stretch of stairs share its footprints, and each whiff's card lists its own in the order they're walked.
- All whiffs' cards have the same color, traced or not. `no flat cooks this dish` counts as one of a card's three reasons and hints.
- Wherever the lettering wraps, a number stays with the word before it. That goes for floors, flats, times, runs of footprints and numbers in names. They only part if the word and its numbers are wider than a line. A list of footprints that's wider than a line breaks between runs, and leaves none alone.
- The poster grows downward to fit the log, and its lettering never shrinks.

### Saving
- `-o` is refused for the file that's being read even if the log has a mistake. For any other log it's refused last, so a mistake in the input or in `--dish` is reported first.
- If `-o` names a file that can't be read, it may be a log, so it's left alone, with exit code 3. A byte order mark before `floors` is ignored on any of a file's lines.
