#!/usr/bin/env python3
# Prints the largest pack's HTML files with Chromium, on both papers, and measures the PDFs.
# Run it as `slow/print.py tmp/main`.
import re
import shutil
import subprocess
import sys
import tempfile
import zlib
from pathlib import Path

PAPERS = {"a4": (210.0, 297.0), "letter": (215.9, 279.4)}
MM_PER_POINT = 25.4 / 72
MM_PER_DOT = 25.4 / 300  # Chromium draws a page in these units.


def print_pages(file):
    """Returns each page's size in mm, and its drawing commands."""
    pdf = file.with_suffix(".pdf")
    subprocess.run(
        ["chromium", "--headless", "--no-sandbox", f"--user-data-dir={file.parent}/profile",
         f"--print-to-pdf={pdf}", file.as_uri()],
        check=True, capture_output=True, timeout=600)
    data = pdf.read_bytes()
    pages = []
    for width, height, number in re.findall(
            rb"/MediaBox \[0 0 (\S+) (\S+)\].*?/Contents (\d+) 0 R", data, re.S):
        start = data.index(b"stream\n", data.index(b"\n" + number + b" 0 obj")) + 7
        drawing = zlib.decompress(data[start:data.index(b"\nendstream", start)]).decode("latin1")
        pages.append(((float(width) * MM_PER_POINT, float(height) * MM_PER_POINT), drawing))
    return pages


def corners(drawing):
    """The coordinates of every line but the grain, including those of the clipping paths.

    Chromium leaves out a line of grain that's wholly clipped away, and for one that's just outside
    its half, rounding decides. src/booklet.tests compares the grain.
    """
    lines = [[float(n) for n in re.findall(r"[-.\d]+", line)]
             for line in re.findall(r"^\S+ \S+ m\n(?:\S+ \S+ l\n)+", drawing, re.M)]
    return [n for line in lines if line[::2] != list(range(0, 761, 20)) for n in line]


def are_near(first, second, tolerance):
    return len(first) == len(second) and all(abs(a - b) <= tolerance for a, b in zip(first, second))


def check(pack, kind, paper_size):
    with tempfile.TemporaryDirectory() as elsewhere:
        pages = print_pages(Path(shutil.copy(pack / f"{kind}s.html", elsewhere)))
    assert len(pages) == 99, f"{kind}s.html has {len(pages)} pages"

    for size, drawing in pages:
        assert are_near(size, paper_size, 0.2), f"a page is {size} mm"
        # The first transform sets up the dots, and the second takes the SVG's tenths of a mm to them.
        scale = float(re.findall(r"^(\S+) 0 0 \S+ \S+ \S+ cm$", drawing, re.M)[1]) * MM_PER_DOT * 10
        assert abs(scale - 1) < 0.001, f"a page is printed at {scale:.1%}"

    # Chromium rounds a lone SVG's size to whole pixels, which moves its far corner by 0.12 mm on A4.
    for number in [1, 2, 50, 99]:
        [(_, alone)] = print_pages(pack / f"{kind}-{number:02}.svg")
        expected = corners(alone)
        assert len(expected) > 1000 and are_near(corners(pages[number - 1][1]), expected, 0.2 / MM_PER_DOT), \
            f"page {number} of {kind}s.html isn't like its SVG"


for paper, paper_size in PAPERS.items():
    with tempfile.TemporaryDirectory() as folder:
        options = f"--easy 33 --medium 33 --hard 33 --pairs 6 --forgeries 6 --seed 1 --paper {paper}"
        subprocess.run([sys.argv[1], "--pack", folder, *options.split()], check=True, capture_output=True)
        for kind in ["sheet", "key"]:
            check(Path(folder), kind, paper_size)
            print(f"{kind}s.html prints right on {paper}")
