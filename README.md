# Someone Is Cooking Upstairs

A command that turns an apartment house's log of doors, pans and smells into a tiled SVG poster.

## The log
```
house 12 Quince Street
floors 6
# A comment has a line to itself.
19:02 Mrs Okafor: lights 2A for onions
19:05 Mrs Okafor: opens 2A
19:08 Mr Bell: smells onions on 3
19:09 Mr Bell: shuts stairs 4
19:12 Mrs Okafor: shuts 2A
19:30 Mrs Okafor: turns off 2A
```
`house` is optional. There are 1 to 99 floors, counted from the street, and each has a landing and two flats, A on the left and B on the right. `stairs 4` is the door at the top of the flight that climbs to floor 4. Events come in order of time, and may run past midnight.
