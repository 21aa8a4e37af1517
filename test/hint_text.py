#!/usr/bin/env python3
# Measures hints in Chromium. Each has to be large enough, and clear of everything else.
import re
from pathlib import Path

from browser import layout_faults, run, run_checks


def hint_faults(file, count):
    return layout_faults(file, "Hint: ", count, least_size=4, least_room=2)


def check_pack():
    run("--pack 3 --seed 6 --hints 2 --out mats.html")
    yield from hint_faults("mats.html", 3)


# The widest hint, beside the numbers of every count of marks, and under each of the two pictures that
# can end the longest legend.
def check_widest_hint():
    mats = []
    for marks in range(6, 25):
        for last in ["basil", "pineapple"]:
            toppings = f"pepperoni mushroom olive pepper {last}"
            run(f"--seed 4294967295 --cuts 2 --marks {marks} --hints 1 --out mat.svg {toppings}")
            mats.append(Path("mat.svg").read_text())

    widest = re.sub(r">Hint: [^<]*", ">Hint: cut from 20 to 24, and from 20 to 24.", "".join(mats))
    Path("widest.html").write_text(f'<meta charset="utf-8">{widest}')
    yield from hint_faults("widest.html", len(mats))


run_checks(check_pack, check_widest_hint)
