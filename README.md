# Someone Is Cooking Upstairs

This command draws a poster of an evening in an apartment house. You give it a log of who lit a stove, which doors opened and who smelled what. It shows the house cut open on a wall of tiles, with each smell climbing the stairs as a yellow glaze and numbered footprints following it. Under the house, each event of the log has a card.

A *whiff* is one person's smelling one dish on one landing, at one time. The command traces each whiff back through open doors to a pan, and that way from pan to nose, with its times, is the whiff's *trail*. If some whiffs fit no known kitchen, the tiles bend apart to make room for an *extra kitchen*. The caption then says when its door must have opened, and what's on its stove.

## Drawing a poster
Run these commands in the project's folder. They build the program, write a short log and draw it.

```sh
stet build -o upstairs
cat > supper.log <<'END'
floors 6
19:00 Ann: lights 1A for onions
19:02 Ann: opens 1A
19:06 Bo: smells onions on 2
19:42 Zhu: smells plum jam on 5
END
./upstairs supper.log -o supper.svg
./upstairs supper.log --why
```

Open supper.svg in a browser to see the poster. The last command tells the same story in words. Bo's onions came from Ann's flat, but nobody in the log cooks plum jam, so there has to be another kitchen.

```text
19:06 Bo smells onions on landing 2, from 1A
  left the pan at 19:03
  passed the door of 1A at 19:04

19:42 Zhu smells plum jam on landing 5, from 4½
  left the pan at 19:40
  passed the door of 4½ at 19:41
  no flat cooks this dish

There is another kitchen, between the fourth floor and the fifth.
Its door must have opened by 19:41.
On its stove: plum jam
```

There are a few other things to try. With no log or seed the command reads standard input, and with no `-o` it prints.

```sh
./upstairs examples/quince-street.log -o quince.svg                # draw a longer evening
./upstairs examples/quince-street.log --dish onions -o onions.svg  # draw only where the onions went
./upstairs --seed 1 -o invented.svg                                # invent an evening, and draw it
./upstairs --seed 1 --print-log                                    # show that evening's log
```

It's proved that every trail is one that the log's events allow, and that an extra kitchen appears exactly when one is needed. Reading the log's text, wording the answer and drawing it are only tested. [What's proved, and what's tested](#whats-proved-and-whats-tested) has the details.

## The log
A log is a text file in UTF-8, with a line for each event. This one has every kind of line.

```
house 12 Quince Street
floors 6
# A comment has a line to itself.
19:02 Mrs Okafor: lights 2A for onions
19:05 Mrs Okafor: opens 2A
19:08 Mr Bell: smells onions on 3
19:09 Mr Bell: shuts stairs 4
19:12 Mrs Okafor: shuts 2A
19:30 Mrs Okafor: turns off 2A
```
The `house` line is optional. There are 1 to 99 floors, counted from the street, and each has a landing and two flats, A on the left and B on the right. `stairs 4` is the door at the top of the flight that climbs to floor 4. Events come in order of time, and may run past midnight. A time may be at most twelve hours ahead of the one before it, or less than twelve if midnight comes between them, and the whole log covers less than 24 hours. A line that breaks these limits is refused.

Dishes match whatever their case, spaces and punctuation, so "Stir-fry!" is "stir fry". The backtick (U+0060), ´ (U+00B4), ʼ (U+02BC) and the minus sign − (U+2212) count as punctuation, in hints and `--dish` too. Letters, accents, digits and emoji tell them apart: "onion" isn't "onions". Cards show each name as it was written. A dish with `#` in it is refused, since a comment needs its own line. People and houses may have one.

Each event needs its own line. So a dish or a `house` address is refused if it has a time in it (a digit, a colon and two digits) with another colon anywhere after it. "7:30 stew" and "soup: leek" are dishes.

A log is read as if its direction marks weren't there, wherever they stand: U+061C, U+200E, U+200F, U+202A to U+202E, and U+2066 to U+2069. So they're in no poster or text. Outside a comment, any other character that can't be printed is refused, and the message gives the first one's code, such as `U+0007`.

## How smell moves
- The flats' doors start shut, the stair doors open and the stoves off. A door is open from the minute it's opened up to, but not including, the minute it's shut, and always for at least a minute. The same goes for a stove.
- `shuts` never implies an earlier `opens`, nor `turns off` an earlier `lights`. So a log that leaves one out may get an extra kitchen.
- Smell takes a minute to get from the pan to the landing. It climbs half a flight in a minute, and sinks as far in two.
- A door need only be open in the minute that smell passes it. Coming out of a flat or climbing, that's the minute it reaches the landing. Sinking, it's the minute it leaves the landing, which may be the one it arrived in, and it reaches the turn two minutes later.
- Smell can wait anywhere, but it can only be noticed for 30 minutes after it leaves the pan.
- An extra kitchen opens onto the turn of the stair above a floor. There are as few as will explain the log. Of the places that would do, each takes the one where its door can stay shut longest, given the others. With several, another arrangement may explain the log too, and the caption says so.
- If a door could open as late in several places, add up the minutes that each whiff from an extra kitchen takes from that kitchen's door to the nose, as `--why` gives them. Given the others, the kitchen goes where that total is smallest, and then in the lowest such place.

## Saying why
`--why` writes text in place of the poster, and can't be given with `--print-log`. Each whiff gets a block, and the caption's lines come last.

    19:42 Madame Zhu smells onions on landing 5, from 4½
      left the pan at 19:40
      passed the door of 4½ at 19:41
      not from 1A: its smell had faded

The times follow the freshest smell that fits, passing each door as late as it can. A stair door on its way is listed if the log ever shuts it.

A whiff from an extra kitchen then has a reason for each flat that ever lights its dish, the nearest first, or else `no flat cooks this dish`. It's the first of these that applies:
1. `it is too far away`: it would take over 30 minutes, even with every door open.
2. `held back by` a door: the flat would fit with every door open. Going from the pan, this is the first that rules it out, taking earlier doors as logged and later ones as open.
3. `its smell had faded`: as of the whiff, the dish was last cooking there over 30 minutes ago.
4. `it was lit too late`.

Hints follow, for a dish whose name contains the whiff's or is contained in it: `2A cooks fried onions, which counts as another dish`. They never change who's blamed.

Each whiff's card on the poster has the same lines, but shows only three reasons and hints, and counts the rest.

## Following one dish
`--dish NAME` follows one dish, on the poster or in `--why`, and can't be given with `--print-log`. The name matches as dishes do in a log, and somebody in the log has to smell it.
- `--why` gives only the blocks of that dish's whiffs, and then the caption.
- On the poster, only that dish has glaze and footprints, which are numbered from 1. Other pans stay on their stoves, and a neighbor stands only where that dish was smelled. Any other whiff's card has just its time and its sentence.
- The heading ends with `On the trail of stir-fry`, spelled as in the dish's first whiff.
- The extra kitchens and their times are still those of the whole log. `On its stove` names only that dish, and is left out for a kitchen that isn't blamed for it.

## Saving, and exit codes
`-o` never replaces a file that it recognizes as a log. That's the file being read, or any existing file with a line whose first word, as a log is read, is `floors`. It may be another evening's, have mistakes or be the same as the output, and `--seed` makes no difference. The command then exits with 2, and leaves the file untouched. Other files, such as earlier posters and `--why` texts, are replaced.

`-o` doesn't recognize a log in UTF-16, or one whose `floors` line has only a bare CR between it and the line before. Such a log is replaced, unless it's the file being read. The check is made just before saving, so a log that another program begins there during the save itself isn't seen either.

The command exits with 1 for a mistake in the log. It exits with 2 for a wrong option, a log that it can't read or a `--dish` that nobody smells, and with 3 if it can't write.

## What's proved, and what's tested
The proofs hold for every log. They begin with its events, once those have been read, and end before anything is drawn or worded. They say nothing of which names count as the same dish.

The following is proved of the trails and the extra kitchens (`explain` in src/explain.stet, and src/harm.stet):
- Each whiff has a trail. It starts at a pan of that dish while it's cooking, or at an extra kitchen once its door is open. It passes only open doors, stays inside the house, moves no faster than smell does, and arrives in time and before it fades.
- So nobody smells a flat's dish before it's lit or before that flat's door has been opened, and no smell gets past a door that was shut all the while.
- Smell that comes down through a stair door passes it while it's open, and then takes at least four minutes a floor.
- If a flat's smell is on its landing while the stair door there is open, a whiff of it one floor down needs no extra kitchen, from four minutes later until it fades.
- There's an extra kitchen exactly when some whiff can't have come from any flat, and only such a whiff is blamed on one. Each is above a floor that the house has, and no fewer would do.
- The extra doors open in time to explain every such whiff. If any one opened later, even in another place, and the others stayed as they are, some whiff would be unexplained.
- No one kitchen could move, with its door opening as late and every whiff still explained, and so make the total of the minutes from door to nose smaller, or keep it equal and be lower. Each whiff counts by the freshest smell that any extra kitchen can send it. That those are the minutes that `--why` gives is only tested.
- Finding the trails and the extra kitchens always ends, and never crashes unless memory runs out.

The following is proved of the times and reasons (`Trail.stair_doors` in src/smell.stet, `alibis` in src/reasons.stet, and src/harm.stet):
- When a trail is said to pass a stair door, that door is open in that minute.
- For a whiff that fits no flat, every flat that ever lights its dish has a reason, and no other flat does. It's the first of the four that's true of the log, and a door that's named is the first to rule the flat out.
- A flat that has a reason can't have caused the whiff.

The following is proved of `--dish` (`Focus.on` in src/focus.stet, and `Scene.new` in src/scene.stet):
- A name is accepted exactly when somebody in the log smells that dish.
- Glaze and footprints are planned along all of that dish's trails, and no others. Working out which doorways and flights a trail covers is only tested.
- A flat's stove is chosen for glaze exactly when it's ever lit for that dish, and a landing for a neighbor exactly when that dish is smelled there.

Of `-o` (src/main.stet), it's proved that no file is changed unless the check for a `floors` line has first been made on it, and found none.

It's also proved that the events that are read are in order of time, and none is above the top floor. For an invented evening, that's checked on every run. The compiler checks that reading the log's text, inventing and drawing use no clock, file or fresh random number, so the same log or seed gives the same poster.

The rest is only tested, mostly on generated evenings and against a slow model in which smell spreads forward:
- The log's text is read as the right events, with none left out and each on the right side of midnight. Direction marks make no difference, and a bad line is refused.
- The right names count as the same dish. That's tried with every character in Unicode.
- The right flat or extra kitchen is blamed when several fit.
- Each whiff is shown with its own trail's times, they're the latest that work, and the right stair doors are listed.
- The reasons are in order, with one for each flat, and the hints are right.
- `--why` has the right words, the poster says the same, and each extra kitchen's stove has the right dishes.
- `--dish` keeps the right blocks and cards' notes, leaves the extra kitchens as they are, and is named in the heading.
- The picture is right. The tests read it back from the finished SVG, and find its rooms by the walls that are drawn:
  - The glaze, after clipping, only shows in kitchens with a pan and along the trails, and only crosses doors that are drawn open. That's checked at five points in each blob of glaze.
  - With `--dish`, only that dish has glaze, footprints and neighbors, and every pan stays.
  - Each door is drawn open or shut as the trails and the log say.
  - Each whiff's card names the right kitchen, and its footprints lead from there to its landing.
  - The caption gives each extra kitchen's floor and time. If there are several, it sets them apart, and says that this is one way it could have been.
  - Only an extra kitchen has a ledge that leads to it.
  - A floor, a flat or a time stays on the line of the word before it.
  - The log's cards run from left to right, row by row.
  - Each event appears once, with its lettering inside a card of its own. That goes by estimated widths, since the font is the viewer's. Runs of a few very wide characters, such as Ǆ and ‱, can overflow a card.
- Footprints are numbered in order, and keep apart.
- Invented evenings are valid logs, and need one extra kitchen at most.
- `-o` takes the right files for logs, and replaces the others.

## Running and finding the checks
`stet prove` proves the claims, and `stet test --scripts` runs the tests.

A rule's tests are beside the module that carries it out. So src/dish.tests has the matching of names, src/smell.tests how smell moves, src/siting.tests where extra kitchens go, src/ledger.tests the cards, and src/main.tests the options, files and exit codes. The scripts in test/ try the built program on real files and very large logs.

Four files only hold what the tests share. src/evenings.tests makes evenings, src/slow_model.tests works out their answers the slow way, src/picture.tests reads a poster back, and src/command.tests runs the command.
