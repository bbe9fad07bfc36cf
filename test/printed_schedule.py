#!/usr/bin/env python3
"""Prints long schedules to PDF, and reads back how they're split into pages."""
import json
import os
import sys

sys.dont_write_bytecode = True
from paper import chromium
from printed_pages import (A4, LETTER, before_schedule, count, expect_named, open_saved, printed,
                           project, room, toggle_client_copy)

TITLE = "Schedule of finishes"
FULL_HEADS = "Code Material Kind Product Where Area to finish"
CLIENT_HEADS = "Code Material Kind Where"


def schedules_of(tab, job):
    """The schedule's pages and its column heads, on each paper, in full and as a client copy."""
    open_saved(tab, json.dumps(job))
    for heads in [FULL_HEADS, CLIENT_HEADS]:
        if heads == CLIENT_HEADS:
            toggle_client_copy(tab)
        for paper in [LETTER, A4]:
            pages = printed(tab, paper)
            yield pages[len(before_schedule(pages)):], heads


def pages_with(pages, words):
    """A page's number is here once for each time that it has the words."""
    return [at for at, page in enumerate(pages) for _ in range(count(page, words))]


def rooms_in_six_paints(rooms):
    return project("Job", [room(f"Room {it}", 6) for it in range(1, rooms + 1)])


def check_lines_stay_whole(tab):
    for pages, heads in schedules_of(tab, rooms_in_six_paints(8)):
        for wall in range(1, 7):
            [own] = pages_with(pages, f"P{wall} Paint {wall}")
            found = [pages_with(pages, f"Room {it}: Wall {wall}") for it in range(1, 9)]
            assert found == [[own]] * 8, f"P{wall} is on page {own}, and its places on {found}"
        expect_named(pages, [TITLE, "Job", heads])


def check_lines_taller_than_a_page(tab):
    for pages, heads in schedules_of(tab, rooms_in_six_paints(60)):
        expect_named(pages, [TITLE, "Job", heads])
        for place in (f"Room {it}: Wall {wall}" for it in range(1, 61) for wall in range(1, 7)):
            assert len(pages_with(pages, place)) == 1, f"{place} isn't printed once"


def check_bare_surfaces_are_under_a_heading(tab):
    for walls in range(17, 22):
        den = room("Den", walls + 1)
        den["surfaces"][-1][1]["name"] = "Trim"
        den["schemes"][0][1]["finishes"].pop()
        for pages, _ in schedules_of(tab, project("Job", [den])):
            assert count(pages[-1], "Still without a material. Den: Trim.")
            expect_named(pages, [TITLE, "Job"])


if __name__ == "__main__":
    for check in [check_lines_stay_whole, check_lines_taller_than_a_page,
                  check_bare_surfaces_are_under_a_heading]:
        with chromium.open_tab(os.environ["SITE"]) as tab:
            check(tab)
