#!/usr/bin/env python3
# Prints sheets from Chromium with no setting changed, and measures the PDF. Each has to come out as
# one A4 landscape page, at full size.
import re
import zlib
from pathlib import Path

from browser import EXTREME_PACKS, chromium, make_pack, run, run_checks

MM_PER_POINT = 25.4 / 72

# Each number of cuts, from the emptiest sheet to the longest legend and footer.
ORDERS = [
    "--seed 0 --cuts 2 --marks 6 olive",
    "--seed 6",
    "--seed 148 --cuts 4 --marks 15",
    "--seed 4294967295 --cuts 2 --marks 24 pepperoni mushroom pepper basil pineapple",
    "--seed 6 --marks 24 --hints 2 pepperoni mushroom olive pepper basil",
]


def printed(sheet):
    pdf = Path(sheet).with_suffix(".pdf")
    pdf.unlink(missing_ok=True)
    chromium(f"--print-to-pdf={pdf}", sheet)
    return pdf.read_bytes()


def page_sizes(pdf):
    boxes = re.findall(rb"/MediaBox \[0 0 (\S+) (\S+)\]", pdf)
    return [tuple(round(float(side) * MM_PER_POINT) for side in box) for box in boxes]


def page_drawings(pdf):
    for number in re.findall(rb"/Contents (\d+) 0 R", pdf):
        start = pdf.index(b"stream\n", pdf.index(b"\n%s 0 obj" % number)) + len(b"stream\n")
        yield zlib.decompressobj().decompress(pdf[start:])


# The sheet's white background is the first thing that's filled, and each `cm` before it scales it.
def sheet_size(drawing):
    background = re.search(rb"0 0 (\S+) (\S+) re\nf\n", drawing)
    width, height = float(background[1]), float(background[2])
    for across, down in re.findall(rb"(\S+) 0 0 (\S+) \S+ \S+ cm", drawing[: background.start()]):
        width *= float(across)
        height *= abs(float(down))

    return round(width * MM_PER_POINT), round(height * MM_PER_POINT)


def printing_faults(file, page_count):
    pdf = printed(file)
    sheets = [sheet_size(drawing) for drawing in page_drawings(pdf)]
    if not page_sizes(pdf) == sheets == [(297, 210)] * page_count:
        yield f"{file} is {sheets} mm, on pages of {page_sizes(pdf)} mm"


def check_single_sheets():
    for order in ORDERS:
        run(f"{order} --out mat.svg --key key.svg")
        for sheet in ["mat.svg", "key.svg"]:
            yield from (f"{order}: {fault}" for fault in printing_faults(sheet, 1))


def check_packs():
    for size, order in EXTREME_PACKS:
        make_pack(size, order)
        yield from printing_faults("mats.html", size)
        yield from printing_faults("keys.html", size)
        yield from printing_faults("answers.svg", 1)


def check_hinted_pack():
    run("--pack 3 --seed 6 --hints 2 --out mats.html")
    yield from printing_faults("mats.html", 3)


run_checks(check_single_sheets, check_packs, check_hinted_pack)
