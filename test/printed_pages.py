#!/usr/bin/env python3
"""Prints the built site to PDF and reads the pages back, since a page test isn't split into any."""
import json
import os
import sys

sys.dont_write_bytecode = True
from paper import chromium, pdf

LETTER, A4 = (8.5, 11), (8.27, 11.69)
PRODUCT = "Estate emulsion no. 229, two coats on a tinted primer, by brush"
STORAGE_KEY = "stet-account/:unsent/project"


def paint(number):
    return {"kind": "paint", "number": number}


def room(name, walls):
    """Each wall is 2 m square, and has the paint with its number."""
    numbers = range(1, walls + 1)
    measure = {"pieces": [{"width": 20_000, "height": 20_000, "count": 1}], "openings": []}
    finishes = [[it, paint(it)] for it in numbers]
    return {
        "name": name,
        "surfaces": [[it, {"name": f"Wall {it}", "measure": measure}] for it in numbers],
        "meetings": [],
        "schemes": [[0, {"name": "Scheme A", "finishes": finishes, "seed": 0}]],
        "chosen_id": 0,
        "next_id": walls + 1,
    }


def project(name, rooms):
    paints = max(len(it["surfaces"]) for it in rooms)
    look = {"pattern": "matte", "color": "#aab49a", "detail": "#808e72"}
    entries = [
        {"code": paint(it), "material": {"name": f"Paint {it}", "look": look, "product": PRODUCT}}
        for it in range(1, paints + 1)
    ]
    return {
        "name": name,
        "units": "metric",
        "library": [entries, [["paint", paints]]],
        "rooms": list(enumerate(rooms)),
        "next_id": len(rooms),
    }


def open_saved(tab, text):
    tab.run(f"localStorage.setItem({json.dumps(STORAGE_KEY)}, {json.dumps(text)})")
    tab.load()


def printed(tab, paper):
    tab.click("Print")
    tab.wait_for(".room-sheet")
    pages = pdf.pages_of(tab.print_to_pdf(paper))
    for page in pages:
        is_turned = abs(page.width - paper[1] * 72) < 1 and abs(page.height - paper[0] * 72) < 1
        assert is_turned, f"a page of {page.width} × {page.height} points isn't landscape {paper}"
    return pages


def count(page, words):
    """Case doesn't count, since the project's name is printed in capitals."""
    return page.text.casefold().count("".join(words.split()).casefold())


def before_schedule(pages):
    starts = [at for at, page in enumerate(pages) if page.text.startswith("Scheduleoffinishes")]
    assert len(starts) == 1, "the schedule doesn't start a page"
    return pages[:starts[0]]


def expect_whole_key(pages, walls):
    for it in range(1, walls + 1):
        line = f"P{it} Paint {it} Wall {it} · {PRODUCT} 4.00 m²"
        assert sum(count(page, line) for page in pages) == 1, f"P{it} isn't keyed once and whole"


def expect_named(pages, names):
    assert pages, f"{names} has no page"
    for page in pages:
        missing = [it for it in names if not count(page, it)]
        assert not missing, f"a page doesn't name {missing}: {page.text[:60]}"


def check_example(tab):
    pages = printed(tab, LETTER)
    headings = ["Living room Warm plaster", "Kitchen Sea glass", "Bedroom Garden"]
    found = [[it for it in headings if count(page, it)] for page in before_schedule(pages)]
    assert len(pages) == 4 and found == [[it] for it in headings], found

    open_saved(tab, "[1, 2")
    tab.wait_for(".unreadable")
    assert printed(tab, LETTER) == pages, "the notice changes the printout"


def check_long_keys(tab):
    for walls in [14, 40]:
        open_saved(tab, json.dumps(project("Job", [room("Den", walls)])))
        for paper in [LETTER, A4]:
            pages = before_schedule(printed(tab, paper))
            expect_whole_key(pages, walls)
            expect_named(pages, ["Den", "Scheme A", "Job"])


if __name__ == "__main__":
    for check in [check_example, check_long_keys]:
        with chromium.open_tab(os.environ["SITE"]) as tab:
            check(tab)
