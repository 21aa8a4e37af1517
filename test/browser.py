# What the scripts that look at sheets in Chromium share. A check yields a line for each fault.
import json
import os
import re
import shutil
import subprocess
import sys
from pathlib import Path

# The smallest pack has the widest list of toppings, and the largest has the longest answer lines.
EXTREME_PACKS = [
    (1, "--seed 0 --cuts 2 --marks 24" + " mushroom" * 5),
    (100, "--seed 4294967000 --cuts 4 --marks 14 olive basil"),
]


def run_checks(*checks):
    if not shutil.which("chromium"):
        Path(os.environ["SKIP_FILE"]).write_text("Chromium isn't installed")
        return

    sys.exit("\n".join(fault for check in checks for fault in check()) or None)


def run(arguments):
    subprocess.run([os.environ["PROGRAM"], *arguments.split()], check=True)


def make_pack(size, order):
    run(f"--pack {size} {order} --out mats.html --key keys.html --answers answers.svg")


def chromium(*arguments):
    # Chromium's sandbox won't start as root, and it's only given our own files.
    flags = "--headless --no-sandbox --disable-background-networking --user-data-dir=profile"
    command = ["chromium", *flags.split(), *arguments]
    return subprocess.run(command, check=True, capture_output=True, timeout=120).stdout


# For each text that begins with `start`, finds its type's size, and its gap from the border and from
# the nearest other thing on its page, in millimeters. A round crust's box would reach the corners of
# the page, so a shape whose box is near is measured along its outline.
MEASURE = """
const mm = 25.4 / 96;
const gap = (a, b) => Math.max(a.left - b.right, b.left - a.right, a.top - b.bottom, b.top - a.bottom);
function gapTo(box, shape) {
  const fromBox = gap(box, shape.getBoundingClientRect());
  if (shape.tagName == "text" || fromBox * mm > 5) return fromBox;
  const length = shape.getTotalLength(), toScreen = shape.getScreenCTM();
  return Math.min(...Array.from({ length: 200 }, (_, step) => {
    const { x, y } = shape.getPointAtLength((length * step) / 200).matrixTransform(toScreen);
    return gap(box, new DOMRect(x, y));
  }));
}
const texts = [...document.querySelectorAll("text")].filter(text => text.textContent.startsWith(start));
document.body.textContent = JSON.stringify(texts.map(text => {
  const box = text.getBoundingClientRect(), page = text.ownerSVGElement;
  const border = page.querySelector("rect[stroke]").getBoundingClientRect();
  const others = [...page.querySelectorAll("text, circle, ellipse, line, path, polygon")]
    .filter(shape => shape != text && !shape.closest("[clip-path]"));
  const room = Math.min(
    box.left - border.left, border.right - box.right, box.top - border.top, border.bottom - box.bottom,
    ...others.map(shape => gapTo(box, shape)));
  const size = parseFloat(getComputedStyle(text).fontSize) * text.getScreenCTM().a;
  return [text.textContent, size * mm, room * mm];
}));
"""


def layout_faults(file, start, count, least_size, least_room):
    # DejaVu is far wider than the fonts that the sheets ask for, and may stand in for them.
    for style in ["", "text { font-family: 'DejaVu Sans' }"]:
        script = f"<style>{style}</style><script>const start = '{start}';{MEASURE}</script>"
        Path("measured.html").write_bytes(Path(file).read_bytes() + script.encode())
        texts = json.loads(re.search(rb"<body>(.*)</body>", chromium("--dump-dom", "measured.html"))[1])
        if len(texts) != count:
            yield f"{file} has {len(texts)} texts that begin with '{start}'"
        for text, size, room in texts:
            if size < least_size or room < least_room:
                yield f"'{text}' in {file} is in type of {size:.1f} mm, with {room:.1f} mm around it"
