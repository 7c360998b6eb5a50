#!/usr/bin/env python3
# Checks that plans don't take too long, in the built program. Each limit is in seconds of processor
# time on the machine of README.md's figures, and is stretched for a slower one.
import math
import os
import random
import resource
import string
import subprocess
import sys

PROGRAM = os.environ["PROGRAM"]
LETTERS_AND_DIGITS = string.ascii_letters + string.digits
MOST_CARDS = [chr(0x4E00 + card) for card in range(255)]


def processor_time(lines, arguments, limit=600):
    """Runs the program on these lines, and stops it soon after the limit."""
    seconds = math.floor(limit) + 1
    before = os.times()
    done = subprocess.run(
        [PROGRAM, *arguments, "-"],
        input="".join(line + "\n" for line in lines).encode(),
        stdout=subprocess.DEVNULL,
        preexec_fn=lambda: resource.setrlimit(resource.RLIMIT_CPU, (seconds, seconds)),
    )
    used = os.times().children_user - before.children_user
    if done.returncode != 0 and used <= limit:
        sys.exit(f"{' '.join(arguments)}: ended with {done.returncode} after {used:.1f} s")
    return used


def random_lines(rng, cards, count, columns):
    return ["".join(rng.choices(cards, k=columns)) for _ in range(count)]


def maybe_careful(rng):
    return rng.choice([[], ["--careful"]])


def machine_slowness():
    """Times a simulation, in which the planner has no part."""
    lines = random_lines(random.Random(0), LETTERS_AND_DIGITS, 50_000, 26)
    return max(1, processor_time(lines, ["run", "--keep-order"]) / 0.4)


def expect_plan_within(limit, name, lines, *options):
    if processor_time(lines, ["plan", *options], limit * slowness) > limit * slowness:
        too_slow.append(f"{name}, {' '.join(options)}: took over {limit * slowness:.1f} s")


def check_many_kinds():
    lines = random_lines(random.Random(1), LETTERS_AND_DIGITS, 10_000, 26)
    expect_plan_within(14, "10,000 lines", lines, f"--layout={string.ascii_lowercase}")


def check_any_layout():
    """However a sign's drums are shared among kinds, 100,000 characters take only seconds."""
    rng = random.Random(2)
    for _ in range(10):
        columns = rng.randint(4, 40)
        kinds = rng.randint(2, min(columns, 26))
        layout = "".join(string.ascii_lowercase[column % kinds] for column in range(columns))
        cards = LETTERS_AND_DIGITS[: rng.randint(40, 62)]
        lines = random_lines(rng, cards, 100_000 // columns, columns)
        options = [f"--layout={layout}", f"--motors={rng.choice([1, 3, 8, 100])}"]
        expect_plan_within(4, f"{len(cards)} cards", lines, *options, *maybe_careful(rng))


def check_flash_cards():
    cards = list(MOST_CARDS)
    random.Random(1).shuffle(cards)
    expect_plan_within(5, "flash cards", cards, "--layout=a")
    expect_plan_within(5, "flash cards", cards, "--layout=a", "--careful")


def check_any_stepping():
    """However large drums step through their cards, they take only seconds."""
    rng = random.Random(3)
    for _ in range(24):
        cards = rng.sample(MOST_CARDS, rng.randint(200, 255))
        hold, laps = rng.randint(1, 3), rng.randint(1, 4)
        steps = [card for card in cards for _ in range(hold)] * laps
        start = rng.choice([0, rng.randrange(len(cards))])
        strays = rng.choices(cards, k=rng.choice([0, 0, 1, 3]))
        layout = rng.choice(["a", "aa", "ab", "abc"])
        lines = [card * len(layout) for card in strays + steps[start:]]
        name = f"{len(lines)} steps through {len(cards)} cards"
        expect_plan_within(5, name, lines, f"--layout={layout}", *maybe_careful(rng))


# Only an optimized build has this file beside it.
if not os.path.exists(PROGRAM + ".needs"):
    with open(os.environ["SKIP_FILE"], "w") as reason:
        reason.write("a development build can't be timed, so add --thorough")
    sys.exit()

slowness = machine_slowness()
too_slow = []
check_many_kinds()
check_any_layout()
check_flash_cards()
check_any_stepping()
sys.exit("\n".join(too_slow) or None)
