# Someone Is Cooking Upstairs

A command that turns an apartment house's log of doors, pans and smells into a tiled SVG poster. It traces each whiff back through open doors to a pan. If some whiffs fit no known kitchen, the tiles bend apart to make room for another, and the caption says when its door must have opened.

    stet build -o upstairs
    ./upstairs examples/quince-street.log -o quince.svg   # draw a log
    ./upstairs --seed 1 -o invented.svg                   # invent an evening, and draw it
    ./upstairs --seed 1 --print-log                       # show that evening's log

With no log or seed it reads standard input, and with no `-o` it prints. It exits with 1 for a mistake in the log, 2 for a wrong option or a file that it can't read, and 3 if it can't write.

## The log
```
house 12 Quince Street
floors 6
# A comment has a line to itself.
19:02 Mrs Okafor: lights 2A for onions
19:05 Mrs Okafor: opens 2A
19:08 Mr Bell: smells onions on 3
19:09 Mr Bell: shuts stairs 4
19:12 Mrs Okafor: shuts 2A
19:30 Mrs Okafor: turns off 2A
```
`house` is optional. There are 1 to 99 floors, counted from the street, and each has a landing and two flats, A on the left and B on the right. `stairs 4` is the door at the top of the flight that climbs to floor 4. Events come in order of time, and may run past midnight.

## How smell moves
- The flats' doors start shut, the stair doors open and the stoves off. A door is open from the minute it's opened up to, but not including, the minute it's shut, and always for at least a minute. The same goes for a stove.
- Smell takes a minute to get from the pan to the landing. It climbs half a flight in a minute, and sinks as far in two. A door has to be open in the minute that such a move ends.
- Smell can wait anywhere, but it can only be noticed for 30 minutes after it leaves the pan.
- An extra kitchen opens onto the turn of the stair above a floor. There are as few as will explain the log. Of the places that would do, each takes the one where its door can stay shut longest.

## What's proved, and what's tested
Proved, for every log, of the trails and kitchens that the poster is drawn from (src/rules.stet has the terms):
- Each whiff's trail starts at a pan of that dish while it's cooking, passes doors only while they're open, moves no faster than smell does, and arrives in time.
- There's an extra kitchen exactly when some whiff can't be explained by any trail at all from a flat, and only such a whiff is blamed on one.

Both rest on one thing that's checked on every run, and not proved: that the extra kitchens, as they were placed, reach all of those whiffs.

Only tested:
- Reading the log, and working out from it which doors were open and which pans were on in each minute.
- That no fewer extra kitchens would do, and that no door could have opened later than its caption says. These are compared with a slow model in which smell spreads forward.
- The picture: each event appears once in a tile of its own, the glaze only crosses doors that are drawn open, and the footprints are numbered in order and keep apart. Lines are wrapped by estimated widths, since the font is the viewer's.
- Invented evenings, and that a seed repeats its poster.
