#!/usr/bin/env python3
# Reads the built program's posters with a real XML parser: invented ones, and very large ones.
# The helpers come first. Each function named check_… makes its own log, and all are run at the end.
import os
import re
import subprocess
import xml.etree.ElementTree as xml

SVG = "{http://www.w3.org/2000/svg}"


def run(*arguments, log=""):
    command = [os.environ["PROGRAM"], *arguments]
    return subprocess.run(command, input=log.encode(), stdout=subprocess.PIPE, check=True).stdout


def squeezed(text):
    return "".join(text.split())


def read_back(log, dish=None):
    """Checks that each event is on the poster once, in order, and as --why has it. Returns the caption."""
    options = ["--dish", dish] if dish else []
    poster = xml.fromstring(run(*options, log=log))
    events = [line for line in log.splitlines() if line[0].isdigit()]
    cards = poster.findall(f"{SVG}g[@class='event']")
    assert len(cards) == len(events), (len(cards), len(events))
    for event, card in zip(events, cards):
        time_and_name = event.rsplit(":", 1)[0].replace(" ", "")
        lettering = squeezed("".join(card.itertext()))
        assert lettering.startswith(time_and_name), (event, lettering)

    ids = {element.get("id") for element in poster.iter()}
    assert all(use.get("href")[1:] in ids for use in poster.iter(f"{SVG}use"))
    caption = "".join(poster.find(f"{SVG}g[@class='caption']").itertext())

    # The text of --why agrees with the poster, apart from how it's wrapped and what a card leaves out.
    *blocks, last = run("--why", *options, log=log).decode().split("\n\n")
    assert squeezed(caption) == squeezed(last)
    traced = f": smells {dish} on " if dish else ": smells "
    whiffs = [card for event, card in zip(events, cards) if traced in event]
    assert len(blocks) == len(whiffs)
    for block, card in zip(blocks, whiffs):
        lines = block.splitlines()[1:]
        room = 3 + sum(line.startswith(("  left ", "  passed ")) for line in lines)
        shown = lines[:room] + [f"and {len(lines) - room} more"] * (len(lines) > room)
        assert squeezed("".join(card.itertext())).endswith(squeezed("".join(shown))), block

    return caption


def clock(minute):
    return f"{minute // 60 % 24:02}:{minute % 60:02}"


def ordinal(floor):
    words = "first second third fourth fifth sixth seventh eighth ninth tenth eleventh twelfth thirteenth"
    if floor <= 13:
        return words.split()[floor - 1]
    return "roof" if floor == 100 else f"{floor}" + {1: "st", 2: "nd", 3: "rd"}.get(floor % 10, "th")


def shut_house():
    """Returns the first lines of a log of the tallest house, with every stair door shut."""
    return ["floors 99"] + [f"18:00 Ann: shuts stairs {floor}" for floor in range(2, 100)]


def guests(count):
    """Returns this many whiffs of jam, on each of the 99 landings in turn."""
    return [f"19:00 Guest {number}: smells jam on {number % 99 + 1}" for number in range(count)]


def check_a_seed_repeats_its_poster_and_each_of_its_dishes_can_be_followed():
    for seed in map(str, range(-2, 10)):
        assert run("--seed", seed) == run("--seed", seed)
        log = run("--seed", seed, "--print-log").decode()
        read_back(log)
        for dish in sorted(set(re.findall(r"smells (.+) on", log))):
            read_back(log, dish)


def check_markup_and_long_words_in_names_leave_the_poster_well_formed():
    read_back("floors 1\n19:00 <Zoë> & \"王\" " + "w" * 500 + ": smells ]]> on 1\n")


def check_a_shut_house_needs_a_kitchen_for_each_landing():
    caption = read_back("\n".join(shut_house() + guests(20_000)))
    assert caption.count("There is another kitchen") == 99


def check_every_kitchen_stays_when_a_dish_from_just_one_is_followed():
    lines = shut_house() + guests(20_000) + ["19:00 Bo: smells plum jam on 50"]
    caption = read_back("\n".join(lines), "plum jam")
    assert caption.count("There is another kitchen") == 99
    assert caption.count("On its stove") == caption.count("On its stove: plum jam") == 1


def check_cards_count_the_reasons_and_hints_that_they_have_no_room_for():
    # Every flat cooks the dish and one like it behind a shut door, so each whiff has 396 of them.
    flats = [f"{floor}{side}" for floor in range(1, 100) for side in "AB"]
    cooking = [f"18:00 Ann: lights {flat} for {dish}" for flat in flats for dish in ["jam", "plum jam"]]
    read_back("\n".join(["floors 99"] + cooking + guests(2_000)))


def check_a_house_full_of_ties_has_each_kitchen_nearer_its_whiffs():
    # Each of 33 kitchens has two places that tie, and thousands of later whiffs to weigh them by.
    bottoms = range(1, 99, 3)
    lines = ["floors 99"] + [f"18:00 Ann: shuts stairs {floor}" for floor in bottoms[1:]]
    lines += [f"19:00 Bo: smells jam on {floor + 2}" for floor in bottoms]
    lines += [f"19:03 Bo: smells jam on {floor}" for floor in bottoms]
    lines += [f"19:10 Ann: opens stairs {floor}" for floor in bottoms[1:]]
    lines += [f"20:00 Cy: smells jam on {bottoms[number % 33] + 2}" for number in range(20_000)]
    places = re.findall(r"from (\d+)½", run("--why", log="\n".join(lines)).decode())
    assert sorted(set(map(int, places))) == [floor + 1 for floor in bottoms]


def check_the_caption_gives_each_of_99_kitchens_its_own_floor_and_time():
    # There's one whiff a minute, from the top down. No smell can climb to a landing, so each kitchen
    # is on the turn above its own, and has to open two minutes before the whiff.
    smelled_at = {floor: 23 * 60 + 99 - floor for floor in range(99, 0, -1)}
    whiffs = [f"{clock(minute)} Bo: smells jam on {floor}" for floor, minute in smelled_at.items()]
    caption = read_back("\n".join(shut_house() + whiffs))
    remarks = re.findall(r"the (\w+) floor and the (\w+)\.\D*(\d\d:\d\d)", caption)
    assert remarks == [(ordinal(floor), ordinal(floor + 1), clock(smelled_at[floor] - 2)) for floor in range(1, 100)]


for name, check in list(globals().items()):
    if name.startswith("check_"):
        check()
