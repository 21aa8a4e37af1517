#!/usr/bin/env python3
# Prints sheets from Chromium with no setting changed, and measures the PDF. Each has to come out as
# one A4 landscape page, at full size. Labels, answers and hints are measured in the browser too.
import json
import os
import re
import shutil
import subprocess
import sys
import zlib
from pathlib import Path

MM_PER_POINT = 25.4 / 72


def chromium(*arguments):
    # Chromium's sandbox won't start as root, and it's only given our own files.
    flags = "--headless --no-sandbox --disable-background-networking --user-data-dir=profile"
    command = ["chromium", *flags.split(), *arguments]
    return subprocess.run(command, check=True, capture_output=True, timeout=120).stdout


def printed(sheet):
    pdf = Path(sheet).with_suffix(".pdf")
    pdf.unlink(missing_ok=True)
    chromium(f"--print-to-pdf={pdf}", sheet)
    return pdf.read_bytes()


def page_sizes(pdf):
    boxes = re.findall(rb"/MediaBox \[0 0 (\S+) (\S+)\]", pdf)
    return [tuple(round(float(side) * MM_PER_POINT) for side in box) for box in boxes]


def page_drawings(pdf):
    for number in re.findall(rb"/Contents (\d+) 0 R", pdf):
        start = pdf.index(b"stream\n", pdf.index(b"\n%s 0 obj" % number)) + len(b"stream\n")
        yield zlib.decompressobj().decompress(pdf[start:])


# The sheet's white background is the first thing that's filled, and each `cm` before it scales it.
def sheet_size(drawing):
    background = re.search(rb"0 0 (\S+) (\S+) re\nf\n", drawing)
    width, height = float(background[1]), float(background[2])
    for across, down in re.findall(rb"(\S+) 0 0 (\S+) \S+ \S+ cm", drawing[: background.start()]):
        width *= float(across)
        height *= abs(float(down))

    return round(width * MM_PER_POINT), round(height * MM_PER_POINT)


def printing_faults(file, page_count):
    pdf = printed(file)
    sheets = [sheet_size(drawing) for drawing in page_drawings(pdf)]
    if not page_sizes(pdf) == sheets == [(297, 210)] * page_count:
        yield f"{file} is {sheets} mm, on pages of {page_sizes(pdf)} mm"


# For each text that begins with `start`, finds its type's size, and its gap from the border and from
# the nearest other thing on its page, in millimeters. A round crust's box would reach the corners of
# the page, so a shape whose box is near is measured along its outline.
MEASURE = """
const mm = 25.4 / 96;
const gap = (a, b) => Math.max(a.left - b.right, b.left - a.right, a.top - b.bottom, b.top - a.bottom);
function gapTo(box, shape) {
  const fromBox = gap(box, shape.getBoundingClientRect());
  if (shape.tagName == "text" || fromBox * mm > 5) return fromBox;
  const length = shape.getTotalLength(), toScreen = shape.getScreenCTM();
  return Math.min(...Array.from({ length: 200 }, (_, step) => {
    const { x, y } = shape.getPointAtLength((length * step) / 200).matrixTransform(toScreen);
    return gap(box, new DOMRect(x, y));
  }));
}
const texts = [...document.querySelectorAll("text")].filter(text => text.textContent.startsWith(start));
document.body.textContent = JSON.stringify(texts.map(text => {
  const box = text.getBoundingClientRect(), page = text.ownerSVGElement;
  const border = page.querySelector("rect[stroke]").getBoundingClientRect();
  const others = [...page.querySelectorAll("text, circle, ellipse, line, path, polygon")]
    .filter(shape => shape != text && !shape.closest("[clip-path]"));
  const room = Math.min(
    box.left - border.left, border.right - box.right, box.top - border.top, border.bottom - box.bottom,
    ...others.map(shape => gapTo(box, shape)));
  const size = parseFloat(getComputedStyle(text).fontSize) * text.getScreenCTM().a;
  return [text.textContent, size * mm, room * mm];
}));
"""


def layout_faults(file, start, count, least_size, least_room):
    # DejaVu is far wider than the fonts that the sheets ask for, and may stand in for them.
    for style in ["", "text { font-family: 'DejaVu Sans' }"]:
        script = f"<style>{style}</style><script>const start = '{start}';{MEASURE}</script>"
        Path("measured.html").write_bytes(Path(file).read_bytes() + script.encode())
        texts = json.loads(re.search(rb"<body>(.*)</body>", chromium("--dump-dom", "measured.html"))[1])
        if len(texts) != count:
            yield f"{file} has {len(texts)} texts that begin with '{start}'"
        for text, size, room in texts:
            if size < least_size or room < least_room:
                yield f"'{text}' in {file} is in type of {size:.1f} mm, with {room:.1f} mm around it"


def run(arguments):
    subprocess.run([os.environ["PROGRAM"], *arguments.split()], check=True)


if not shutil.which("chromium"):
    Path(os.environ["SKIP_FILE"]).write_text("Chromium isn't installed")
    sys.exit()

# Each number of cuts, from the emptiest sheet to the longest legend and footer.
orders = [
    "--seed 0 --cuts 2 --marks 6 olive",
    "--seed 6",
    "--seed 148 --cuts 4 --marks 15",
    "--seed 4294967295 --cuts 2 --marks 24 pepperoni mushroom pepper basil pineapple",
    "--seed 6 --marks 24 --hints 2 pepperoni mushroom olive pepper basil",
]

faults = []
for order in orders:
    run(f"{order} --out mat.svg --key key.svg")
    for sheet in ["mat.svg", "key.svg"]:
        faults += [f"{order}: {fault}" for fault in printing_faults(sheet, 1)]

# The smallest pack has the widest list of toppings, and the largest has the longest answer lines.
packs = [
    (1, "--seed 0 --cuts 2 --marks 24" + " mushroom" * 5),
    (100, "--seed 4294967000 --cuts 4 --marks 14 olive basil"),
]

for size, order in packs:
    run(f"--pack {size} {order} --out mats.html --key keys.html --answers answers.svg")
    for file in ["mats.html", "keys.html"]:
        faults += printing_faults(file, size)
        faults += layout_faults(file, "Mat ", size, least_size=6, least_room=3)

    faults += printing_faults("answers.svg", 1)

    # No real pack has two digits in every mark's number.
    widest = re.sub(r"\b\d+-\d+\b", "20-24", Path("answers.svg").read_text())
    Path("widest.svg").write_text(widest)
    faults += layout_faults("widest.svg", "", size + 2, least_size=3, least_room=0.5)

run("--pack 3 --seed 6 --hints 2 --out mats.html")
faults += printing_faults("mats.html", 3)
faults += layout_faults("mats.html", "Hint: ", 3, least_size=4, least_room=2)

# The widest hint, beside the numbers of every count of marks, and under each of the two pictures that
# can end the longest legend.
mats = []
for marks in range(6, 25):
    for last in ["basil", "pineapple"]:
        toppings = f"pepperoni mushroom olive pepper {last}"
        run(f"--seed 4294967295 --cuts 2 --marks {marks} --hints 1 --out mat.svg {toppings}")
        mats.append(Path("mat.svg").read_text())

widest = re.sub(r">Hint: [^<]*", ">Hint: cut from 20 to 24, and from 20 to 24.", "".join(mats))
Path("widest.html").write_text(f'<meta charset="utf-8">{widest}')
faults += layout_faults("widest.html", "Hint: ", len(mats), least_size=4, least_room=2)

sys.exit("\n".join(faults) or None)
