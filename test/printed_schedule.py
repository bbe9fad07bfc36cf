#!/usr/bin/env python3
"""Prints long schedules to PDF, and reads back how they're split into pages."""
import itertools
import random
import sys

sys.dont_write_bytecode = True
from paper.jobs import Job, Room, Surface, numbered_walls, paint, room_of_walls
from paper.printing import (PAPERS, before_schedule, count, expect_named, open_job, printed,
                            run_checks, toggle_client_copy)

TITLE = "Schedule of finishes"
FULL_HEADS = "Code Material Kind Product Where Area to finish"
CLIENT_HEADS = "Code Material Kind Where"
MARGIN = 11 / 25.4 * 72


def schedules_of(tab, job):
    """The schedule's pages and its column heads, on each paper, in full and as a client copy."""
    open_job(tab, job)
    for heads in [FULL_HEADS, CLIENT_HEADS]:
        if heads == CLIENT_HEADS:
            toggle_client_copy(tab)
        for paper in PAPERS:
            pages = printed(tab, paper)
            yield pages[len(before_schedule(pages)):], heads


def pages_with(pages, words):
    """A page's number is here once for each time that it has the words."""
    return [at for at, page in enumerate(pages) for _ in range(count(page, words))]


def expect_legible(pages):
    for page in pages:
        for it in page.runs:
            assert MARGIN - 1 < it.bottom and it.top < page.height - MARGIN + 1, f"{it} is cut off"
        for a, b in itertools.combinations(page.runs, 2):
            is_across = min(a.right, b.right) > max(a.left, b.left)
            is_level = min(a.top, b.top) > max(a.bottom, b.bottom)
            assert not (is_across and is_level), f"{a} is printed over {b}"


def rooms_in_six_paints(rooms):
    return Job("Job", [room_of_walls(f"Room {it}", 6) for it in range(1, rooms + 1)])


def check_lines_stay_whole(tab):
    for pages, heads in schedules_of(tab, rooms_in_six_paints(8)):
        for wall in range(1, 7):
            [own] = pages_with(pages, f"P{wall} Paint {wall}")
            found = [pages_with(pages, f"Room {it}: Wall {wall}") for it in range(1, 9)]
            assert found == [[own]] * 8, f"P{wall} is on page {own}, and its places on {found}"
        expect_named(pages, [TITLE, "Job", heads])


def check_lines_taller_than_a_page(tab):
    for pages, heads in schedules_of(tab, rooms_in_six_paints(60)):
        expect_named(pages, [TITLE, "Job", heads])
        expect_legible(pages)
        for place in (f"Room {it}: Wall {wall}" for it in range(1, 61) for wall in range(1, 7)):
            assert len(pages_with(pages, place)) == 1, f"{place} isn't printed once"


def check_bare_surfaces_are_under_a_heading(tab):
    for walls in range(17, 22):
        den = Room("Den", numbered_walls(walls) + [Surface("Trim", None)])
        for pages, _ in schedules_of(tab, Job("Job", [den])):
            assert count(pages[-1], "Still without a material. Den: Trim.")
            expect_named(pages, [TITLE, "Job"])


def drawn_job(seed):
    """A job, and the surfaces on each line of its schedule. The last line is of the bare ones."""
    draw = random.Random(seed)
    rooms = [Room(f"Room {it}", []) for it in range(draw.choice([2, 12, 45]))]
    lines = [[] for _ in range(draw.randint(3, 12))]
    for number, line in enumerate(lines, 1):
        material = paint(number) if number < len(lines) else None
        for _ in range(draw.choice([1, 1, 3, 8, 20, draw.randint(30, 50), 90])):
            room = draw.choice(rooms)
            line.append(f"[{number}/{len(line)}]")
            name = line[-1] + draw.choice(["", "", " window reveal and architrave"])
            room.surfaces.append(Surface(name, material))

    return Job(draw.choice(["Job", "Job " + "W" * 56]), rooms), lines


def check_drawn_schedules(tab):
    for seed in range(6):
        job, lines = drawn_job(seed)
        starts = [f"P{it} Paint {it}" for it in range(1, len(lines))] + ["Still without a material"]
        for pages, heads in schedules_of(tab, job):
            expect_named(pages, [TITLE, job.name])
            expect_legible(pages)
            used = set()
            for start, surfaces in zip(starts, lines):
                found = [pages_with(pages, it) for it in [start, *surfaces]]
                assert all(len(it) == 1 for it in found), f"seed {seed}: {start} is on {found}"

                # Only a line that had a whole page to itself, and didn't fit that, may run on.
                own = {at for [at] in found}
                assert len(own) == 1 or not own & used, f"seed {seed}: {start} is cut, over {own}"
                assert found[0] == [min(own)], f"seed {seed}: {start} doesn't begin its line"
                if start != starts[-1]:
                    expect_named([pages[at] for at in own], [heads])
                used |= own
            assert len(used) == len(pages), f"seed {seed}: only the pages {used} have a line"


run_checks(check_lines_stay_whole, check_lines_taller_than_a_page,
           check_bare_surfaces_are_under_a_heading, check_drawn_schedules)
