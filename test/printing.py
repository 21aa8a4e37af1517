#!/usr/bin/env python3
# Prints sheets from Chromium with no setting changed, and measures the PDF. Each has to come out as
# one A4 landscape page, at full size.
import os
import re
import shutil
import subprocess
import sys
import zlib
from pathlib import Path

MM_PER_POINT = 25.4 / 72


def printed(sheet):
    pdf = Path(sheet).with_suffix(".pdf")
    pdf.unlink(missing_ok=True)

    # Chromium's sandbox won't start as root, and it's only given our own files.
    flags = "--headless --no-sandbox --disable-background-networking --user-data-dir=profile"
    command = ["chromium", *flags.split(), f"--print-to-pdf={pdf}", sheet]
    subprocess.run(command, check=True, capture_output=True, timeout=120)
    return pdf.read_bytes()


def page_sizes(pdf):
    boxes = re.findall(rb"/MediaBox \[0 0 (\S+) (\S+)\]", pdf)
    return [tuple(round(float(side) * MM_PER_POINT) for side in box) for box in boxes]


# The sheet's white background is the first thing that's filled, and each `cm` before it scales it.
def sheet_size(pdf):
    drawing = zlib.decompress(re.search(rb"stream\n(.*?)\nendstream", pdf, re.S)[1])
    background = re.search(rb"0 0 (\S+) (\S+) re\nf\n", drawing)
    width, height = float(background[1]), float(background[2])
    for across, down in re.findall(rb"(\S+) 0 0 (\S+) \S+ \S+ cm", drawing[: background.start()]):
        width *= float(across)
        height *= abs(float(down))

    return round(width * MM_PER_POINT), round(height * MM_PER_POINT)


if not shutil.which("chromium"):
    Path(os.environ["SKIP_FILE"]).write_text("Chromium isn't installed")
    sys.exit()

# Each number of cuts, from the emptiest sheet to the longest legend and footer.
orders = [
    "--seed 0 --cuts 2 --marks 6 olive",
    "--seed 6",
    "--seed 148 --cuts 4 --marks 15",
    "--seed 4294967295 --cuts 2 --marks 24 pepperoni mushroom pepper basil pineapple",
]

failed = False
for order in orders:
    arguments = f"{order} --out mat.svg --key key.svg".split()
    subprocess.run([os.environ["PROGRAM"], *arguments], check=True)
    for sheet in ["mat.svg", "key.svg"]:
        pdf = printed(sheet)
        if page_sizes(pdf) != [(297, 210)] or sheet_size(pdf) != (297, 210):
            print(f"{order}: {sheet} is {sheet_size(pdf)} mm, on pages of {page_sizes(pdf)} mm")
            failed = True

sys.exit(failed)
