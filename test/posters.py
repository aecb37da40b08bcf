#!/usr/bin/env python3
# Reads the built program's posters with a real XML parser: invented ones, and very large ones.
import os
import re
import subprocess
import xml.etree.ElementTree as xml

SVG = "{http://www.w3.org/2000/svg}"


def run(*arguments, log=""):
    command = [os.environ["PROGRAM"], *arguments]
    return subprocess.run(command, input=log.encode(), stdout=subprocess.PIPE, check=True).stdout


def squeezed(text):
    return "".join(text.split())


def check_poster(log, dish=None):
    """Checks that each event is on the poster once, in order, and returns the caption."""
    options = ["--dish", dish] if dish else []
    poster = xml.fromstring(run(*options, log=log))
    events = [line for line in log.splitlines() if line[0].isdigit()]
    cards = poster.findall(f"{SVG}g[@class='event']")
    assert len(cards) == len(events), (len(cards), len(events))
    for event, card in zip(events, cards):
        time_and_name = event.rsplit(":", 1)[0].replace(" ", "")
        lettering = squeezed("".join(card.itertext()))
        assert lettering.startswith(time_and_name), (event, lettering)

    ids = {element.get("id") for element in poster.iter()}
    assert all(use.get("href")[1:] in ids for use in poster.iter(f"{SVG}use"))
    caption = "".join(poster.find(f"{SVG}g[@class='caption']").itertext())

    # The text of --why agrees with the poster, apart from how it's wrapped and what a card leaves out.
    *blocks, last = run("--why", *options, log=log).decode().split("\n\n")
    assert squeezed(caption) == squeezed(last)
    traced = f": smells {dish} on " if dish else ": smells "
    whiffs = [card for event, card in zip(events, cards) if traced in event]
    assert len(blocks) == len(whiffs)
    for block, card in zip(blocks, whiffs):
        lines = block.splitlines()[1:]
        room = 3 + sum(line.startswith(("  left ", "  passed ")) for line in lines)
        shown = lines[:room] + [f"and {len(lines) - room} more"] * (len(lines) > room)
        assert squeezed("".join(card.itertext())).endswith(squeezed("".join(shown))), block

    return caption


for seed in map(str, range(-2, 10)):
    assert run("--seed", seed) == run("--seed", seed)
    log = run("--seed", seed, "--print-log").decode()
    check_poster(log)
    for dish in sorted(set(re.findall(r"smells (.+) on", log))):
        check_poster(log, dish)

check_poster("floors 1\n19:00 <Zoë> & \"王\" " + "w" * 500 + ": smells ]]> on 1\n")

# The tallest house, with every stair door shut, needs a kitchen for each landing.
lines = ["floors 99"] + [f"18:00 Ann: shuts stairs {floor}" for floor in range(2, 100)]
lines += [f"19:00 Guest {number}: smells jam on {number % 99 + 1}" for number in range(20_000)]
assert check_poster("\n".join(lines)).count("There is another kitchen") == 99

# They're all still there when a dish from just one of them is followed.
caption = check_poster("\n".join(lines + ["19:00 Bo: smells plum jam on 50"]), "plum jam")
assert caption.count("There is another kitchen") == 99
assert caption.count("On its stove") == caption.count("On its stove: plum jam") == 1

# Every flat cooks the dish and one like it behind a shut door, so each whiff has 396 reasons and hints.
flats = [f"{floor}{side}" for floor in range(1, 100) for side in "AB"]
cooking = [f"18:00 Ann: lights {flat} for {dish}" for flat in flats for dish in ["jam", "plum jam"]]
check_poster("\n".join(["floors 99"] + cooking + lines[99:2099]))

# Each of 33 kitchens has two places that tie, and thousands of later whiffs to weigh them by.
bottoms = range(1, 99, 3)
tied = ["floors 99"] + [f"18:00 Ann: shuts stairs {floor}" for floor in bottoms[1:]]
tied += [f"19:00 Bo: smells jam on {floor + 2}" for floor in bottoms]
tied += [f"19:03 Bo: smells jam on {floor}" for floor in bottoms]
tied += [f"19:10 Ann: opens stairs {floor}" for floor in bottoms[1:]]
tied += [f"20:00 Cy: smells jam on {bottoms[number % 33] + 2}" for number in range(20_000)]
places = re.findall(r"from (\d+)½", run("--why", log="\n".join(tied)).decode())
assert sorted(set(map(int, places))) == [floor + 1 for floor in bottoms]


def clock(minute):
    return f"{minute // 60 % 24:02}:{minute % 60:02}"


def ordinal(floor):
    words = "first second third fourth fifth sixth seventh eighth ninth tenth eleventh twelfth thirteenth"
    if floor <= 13:
        return words.split()[floor - 1]
    return "roof" if floor == 100 else f"{floor}" + {1: "st", 2: "nd", 3: "rd"}.get(floor % 10, "th")


# The same house, with one whiff a minute from the top down. No smell can climb to a landing, so each
# kitchen is on the turn above its own, and has to open two minutes before the whiff.
smelled_at = {floor: 23 * 60 + 99 - floor for floor in range(99, 0, -1)}
lines = lines[:99] + [f"{clock(minute)} Bo: smells jam on {floor}" for floor, minute in smelled_at.items()]
remarks = re.findall(r"the (\w+) floor and the (\w+)\.\D*(\d\d:\d\d)", check_poster("\n".join(lines)))
assert remarks == [(ordinal(floor), ordinal(floor + 1), clock(smelled_at[floor] - 2)) for floor in range(1, 100)]
