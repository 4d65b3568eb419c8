#!/usr/bin/env python3
"""Fills a basket from a catalog far larger than any library's, with the plan sent to a file."""
import fcntl
import itertools
import os
import pty
import select
import signal
import struct
import termios
import time

CROPS, VARIETIES_PER_CROP, PICKS, GROWING = 500, 40, 60, 40
HEADER = ("crop,species,variety,pollination,first_year_days,sow_from,days_to_flower,"
          "flowering_days,days_to_seed,min_plants,sq_ft_per_plant")
DOWN, LEFT, RIGHT, HOME, END = "\x1b[B", "\x1b[D", "\x1b[C", "\x1b[H", "\x1b[F"
CLEAR = "\x15"

# Removes the basket's first row and brings it back, and then the same for its last.
REMOVE_AND_UNDO = "\t" + HOME + "xu" + END + "xu"


def garden_change(last_frost=None, first_frost=None, space=None, start=None):
    """Returns the keys that open the form, type over the answers that are given, and submit it."""
    answers = (last_frost, first_frost, space, start)
    return "g" + "".join("\r" if answer is None else f"{CLEAR}{answer}\r" for answer in answers)


# A first frost of Apr 1 moves every plant back a year and costs every choice. She agrees to both.
EARLY_FROST = garden_change(first_frost="Apr 1") + "xx"


def write_catalog():
    with open("large.csv", "w") as out:
        print(HEADER, file=out)
        for crop in range(CROPS):
            # Each letter is doubled, so that no two epithets are one slip apart.
            epithet = "".join(chr(ord("a") + int(digit)) * 2 for digit in f"{crop:03}") + "ensis"
            for n in range(VARIETIES_PER_CROP):
                habit = "self" if n % 5 == 4 else "insect"
                print(f"Crop {crop:03},Planta {epithet},Kind {n:02},{habit},,{n % 7},"
                      f"{30 + n % 11},{10 + n % 6},{60 + n % 13},5,1", file=out)


def start():
    pid, terminal = pty.fork()
    if pid == 0:
        fcntl.ioctl(0, termios.TIOCSWINSZ, struct.pack("HHHH", 24, 80, 0, 0))
        os.dup2(os.open("plan.txt", os.O_WRONLY | os.O_CREAT | os.O_TRUNC), 1)
        os.execv(os.environ["PROGRAM"], ["seeds", "large.csv"])
    return pid, terminal


def read(terminal):
    """Returns what the program draws next, which is nothing once it has ended."""
    assert select.select([terminal], [], [], 60)[0], "it drew nothing for a minute"
    try:
        return os.read(terminal, 65536)
    except OSError:
        return b""


def fill_basket(terminal, plant_count, last_keys):
    drawn = b""
    while b"Last spring frost" not in drawn:
        more = read(terminal)
        assert more, f"it ended early: {drawn}"
        drawn += more

    # The growing plants are of the first crop, and break its season into three.
    keys = "Feb 1\rDec 20\r9000\rJan 1\r" + RIGHT * 2
    keys += "".join(f"a{'mn'[n % 2]}{('Apr', 'Aug')[n // 2 % 2]} {1 + n % 9}\r" for n in range(plant_count))

    # Try every variety of the first crop, until its season is full. Then take one of each other crop.
    keys += ("\r" + DOWN) * VARIETIES_PER_CROP
    keys += (LEFT * 2 + DOWN + RIGHT * 2 + "\r") * PICKS + last_keys + "q"
    os.write(terminal, keys.encode())
    while read(terminal):
        pass


def visit(plant_count, last_keys):
    """Returns the plan."""
    began = time.monotonic()
    pid, terminal = start()
    try:
        fill_basket(terminal, plant_count, last_keys)
    except BaseException:
        os.kill(pid, signal.SIGKILL)
        raise

    _, status, usage = os.wait4(pid, 0)
    print(f"{time.monotonic() - began:.1f} s, {usage.ru_maxrss // 1024} MB")
    assert status == 0, status

    with open("plan.txt") as file:
        plan = file.read()
    assert plan.startswith("SEEDS THAT STAY TRUE") and "\x1b" not in plan, plan[:200]
    return plan


write_catalog()
plans = {}
for plant_count, last_keys in itertools.product((0, GROWING), ("", REMOVE_AND_UNDO)):
    plan = visit(plant_count, last_keys)
    assert plans.setdefault(plant_count, plan) == plan, "undoing a removal changed the plan"

    choices, _, growing = plan.partition("Already growing")
    assert growing.count("  Whose ") == plant_count, growing

    titles = [line for line in choices.splitlines() if line.startswith("Kind ")]
    crowded = [title for title in titles if "(Crop 000)" in title]
    assert len(titles) - len(crowded) == PICKS, len(titles)
    assert 10 < len(crowded) < VARIETIES_PER_CROP, len(crowded)

plan = visit(GROWING, EARLY_FROST)
assert plan.count("sown too early to date") == GROWING and "ripe" not in plan, plan[:2000]
