#!/usr/bin/env python3
"""Prints pages on Letter from a real browser, at its default margins, and measures the type in the PDF."""
import os
import re
import shutil
import subprocess
import zlib
from pathlib import Path
from xml.etree import ElementTree

from helpers.paper import smallest_above_foot


def print_on_letter(*options):
    """Returns the PDF's commands for drawing the sheet."""
    subprocess.run([os.environ["PROGRAM"], *map(str, options), "--out", "page.svg"], check=True)
    Path("page.pdf").unlink(missing_ok=True)
    subprocess.run(["chromium", "--headless", "--no-sandbox", "--user-data-dir=profile",
                    "--no-pdf-header-footer", "--print-to-pdf=page.pdf", "page.svg"],
                   check=True, capture_output=True, timeout=120)
    pdf = Path("page.pdf").read_bytes()
    assert re.findall(rb"/MediaBox (.*)", pdf) == [b"[0 0 612 792]"], "that isn't one sheet of Letter"
    streams = re.findall(rb"/FlateDecode\n/Length \d+>> stream\n(.*?)\nendstream", pdf, re.S)
    [drawing] = [text for text in map(zlib.decompress, streams) if b" Tf\n" in text]
    return drawing.decode("latin1").splitlines()


def upright_sizes(commands):
    """Yields the height in points of each run of type that isn't upside down."""
    scales = [1.0]
    for *operands, operator in filter(None, map(str.split, commands)):
        if operator == "q":
            scales.append(scales[-1])
        elif operator == "Q":
            scales.pop()
        elif operator == "cm":
            scales[-1] *= float(operands[3])
        elif operator == "Tf":
            size = float(operands[1])
        elif operator == "Tm" and (points := size * scales[-1] * float(operands[3])) > 0:
            yield points


if __name__ == "__main__":
    if not shutil.which("chromium"):
        Path(os.environ["SKIP_FILE"]).write_text("there's no chromium")
        raise SystemExit

    for grade in [6, 5, 4]:
        sizes = list(upright_sizes(print_on_letter("--seed", 9, "--grade", grade)))
        assert len(sizes) > 100 and min(sizes) >= 6, f"grade {grade} has type of {min(sizes):.1f} points"

        # The proofreader reads many more pages, so it has to measure them as the browser does.
        expected, _ = smallest_above_foot(ElementTree.parse("page.svg").getroot())
        assert abs(min(sizes) - expected) < 0.05, f"{min(sizes)} points in print, but {expected} by the SVG"
