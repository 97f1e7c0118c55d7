#!/usr/bin/env python3
"""Prints pages from a real browser, at its default margins. Each has to fit one sheet of any paper,
and its type is measured on Letter."""
import os
import re
import shutil
import subprocess
import zlib
from pathlib import Path
from xml.etree import ElementTree

from helpers.pages import svg_of
from helpers.paper import smallest_above_foot


def to_pdf(svg, *flags):
    Path("page.svg").write_bytes(svg)
    Path("page.pdf").unlink(missing_ok=True)
    subprocess.run(["chromium", "--headless", "--no-sandbox", "--user-data-dir=profile",
                    *flags, "--print-to-pdf=page.pdf", "page.svg"],
                   check=True, capture_output=True, timeout=120)
    return Path("page.pdf").read_bytes()


def check_one_sheet(paper, *options):
    # The command line can't choose the paper, so a style does what the print dialog would.
    style = f"<style>@page {{ size: {paper} }}</style>".encode()
    pdf = to_pdf(svg_of("--seed", 9, *options).replace(b"<defs>", style + b"<defs>"))
    sheets = len(re.findall(rb"/Type /Page$", pdf, re.M))
    assert sheets == 1, f"the page {options} takes {sheets} sheets of {paper}"


def drawing_commands(pdf):
    assert re.findall(rb"/MediaBox (.*)", pdf) == [b"[0 0 612 792]"], "that isn't one sheet of Letter"
    streams = re.findall(rb"/FlateDecode\n/Length \d+>> stream\n(.*?)\nendstream", pdf, re.S)
    [drawing] = [text for text in map(zlib.decompress, streams) if b" Tf\n" in text]
    return drawing.decode("latin1").splitlines()


def upright_sizes(commands):
    """Yields the height in points of each run of type that isn't upside down."""
    scales = [1.0]
    for *operands, operator in filter(None, map(str.split, commands)):
        if operator == "q":
            scales.append(scales[-1])
        elif operator == "Q":
            scales.pop()
        elif operator == "cm":
            scales[-1] *= float(operands[3])
        elif operator == "Tf":
            size = float(operands[1])
        elif operator == "Tm" and (points := size * scales[-1] * float(operands[3])) > 0:
            yield points


def check_type_on_letter(grade):
    # The browser's own header and footer aren't the page's type.
    svg = svg_of("--seed", 9, "--grade", grade)
    sizes = list(upright_sizes(drawing_commands(to_pdf(svg, "--no-pdf-header-footer"))))
    assert len(sizes) > 100 and min(sizes) >= 6, f"grade {grade} has type of {min(sizes):.1f} points"

    # The proofreader reads many more pages, so it has to measure them as the browser does.
    expected, _ = smallest_above_foot(ElementTree.fromstring(svg))
    assert abs(min(sizes) - expected) < 0.05, f"{min(sizes)} points in print, but {expected} by the SVG"


if __name__ == "__main__":
    if not shutil.which("chromium"):
        Path(os.environ["SKIP_FILE"]).write_text("there's no chromium")
        raise SystemExit

    for paper in ["letter", "A4", "A5", "A4 landscape"]:
        check_one_sheet(paper, "--grade", 4)
        check_one_sheet(paper, "--grade", 6)
    check_one_sheet("letter", "--grade", 5)
    check_one_sheet("A4", "--grade", 6, "--no-answers")
    for grade in [4, 5, 6]:
        check_type_on_letter(grade)
