#!/usr/bin/env python3
# Measures a pack's labels and answer lines in Chromium. Each has to be large enough, and clear of
# everything else.
import re
from pathlib import Path

from browser import EXTREME_PACKS, layout_faults, make_pack, run_checks


def label_faults(size):
    for file in ["mats.html", "keys.html"]:
        yield from layout_faults(file, "Mat ", size, least_size=6, least_room=3)


def answer_line_faults(size):
    # No real pack has two digits in every mark's number.
    widest = re.sub(r"\b\d+-\d+\b", "20-24", Path("answers.svg").read_text())
    Path("widest.svg").write_text(widest)
    yield from layout_faults("widest.svg", "", size + 2, least_size=3, least_room=0.5)


def check_packs():
    for size, order in EXTREME_PACKS:
        make_pack(size, order)
        yield from label_faults(size)
        yield from answer_line_faults(size)


run_checks(check_packs)
