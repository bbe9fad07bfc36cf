#!/usr/bin/env python3
"""Prints the built site to PDF and reads the pages back, since a page test isn't split into any."""
import sys

sys.dont_write_bytecode = True
from paper.jobs import PRODUCT, Job, Material, Room, Surface, numbered_walls, paint, room_of_walls
from paper.printing import (A4, LETTER, PAPERS, before_schedule, count, expect_named, open_job,
                            open_saved, printed, run_checks, toggle_client_copy)


def expect_whole_key(pages, walls, is_client_copy=False):
    for it in range(1, walls + 1):
        line = f"P{it} Paint {it} Wall {it}" + ("" if is_client_copy else f" · {PRODUCT} 4.00 m²")
        assert sum(count(page, line) for page in pages) == 1, f"P{it} isn't keyed once and whole"


def expect_note_accompanied(pages, name):
    """Every board has a label with a percentage, and so has every line of a key."""
    noted = [page for page in pages if count(page, "Swatches are in proportion")]
    assert [count(page, "Swatches are") for page in noted] == [1], f"{name} hasn't just one note"
    assert count(noted[0], "%"), f"the note has no board or key line with it: {noted[0].text}"


def check_example(tab):
    pages = printed(tab, LETTER)
    headings = ["Living room Warm plaster", "Kitchen Sea glass", "Bedroom Garden"]
    found = [[it for it in headings if count(page, it)] for page in before_schedule(pages)]
    assert len(pages) == 4 and found == [[it] for it in headings], found

    open_saved(tab, "[1, 2")
    tab.wait_for(".unreadable")
    assert printed(tab, LETTER) == pages, "the notice changes the printout"


def check_long_keys(tab):
    for walls, is_client_copy in [(14, False), (40, False), (70, False), (19, True), (70, True)]:
        open_job(tab, Job("Job", [room_of_walls("Den", walls)]), is_client_copy)
        for paper in PAPERS:
            pages = printed(tab, paper)
            has_product = any(count(page, "Estate") for page in pages)
            assert has_product != is_client_copy, "only the full sheets have products"
            sheet = before_schedule(pages)
            expect_whole_key(sheet, walls, is_client_copy)
            expect_named(sheet, ["Den", "Scheme A", "Job", "Wall"])


# These run from rooms with space to spare, through those with only a footnote or a pair too many,
# to keys and lists of neighbors that take several pages. Forms allow 60 letters, and W is the widest.
def check_every_page_names_one_room(tab):
    sizes = [(it, False) for it in [1, 12, 13, 14, 18, 19, 20, 27, 40]]
    sizes += [(it, True) for it in [5, 8, 9, 20]]
    for padding in ["", " by the garden door" * 3, "W" * 60]:
        def padded(name):
            return (name + padding)[:60]

        job = padded("Job")
        names = [[padded(f"Den {at}."), padded(f"Idea {at}."), job] for at in range(len(sizes))]
        rooms = [room_of_walls(den, walls, [idea], all_meet)
                 for (den, idea, _), (walls, all_meet) in zip(names, sizes)]
        open_job(tab, Job(job, rooms))
        for paper in PAPERS:
            pages = before_schedule(printed(tab, paper))
            for page in pages:
                named = [it[0] for it in names if count(page, it[0])]
                assert len(named) == 1, f"a page names the rooms {named}: {page.text[:60]}"
            for it, (walls, _) in zip(names, sizes):
                own_pages = [page for page in pages if count(page, it[0])]
                expect_named(own_pages, it)
                expect_whole_key(own_pages, walls)
                expect_note_accompanied(own_pages, it[0])


def check_names_longer_than_forms_allow(tab):
    den, idea, job = (it + " by the garden door" * 30 for it in ["Den", "Idea", "Job"])
    open_job(tab, Job(job, [room_of_walls(den, 40, [idea])]))
    expect_named(before_schedule(printed(tab, A4)), [den[:60], idea[:60], job[:60]])


# One more wall sends each of these on to a second page.
def check_fullest_single_pages(tab):
    fullest = [(LETTER, 18, False), (A4, 18, False), (LETTER, 11, True), (A4, 10, True)]
    for paper, walls, all_meet in fullest:
        open_job(tab, Job("Job", [room_of_walls("Den", walls, all_meet=all_meet)]))
        assert len(before_schedule(printed(tab, paper))) == 1, f"{walls} walls run on, on {paper}"


def check_key_goes_under_the_board(tab):
    open_job(tab, Job("Job", [room_of_walls("Den", 14)]))
    for paper in PAPERS:
        pages = before_schedule(printed(tab, paper))
        assert len(pages) == 1, f"14 walls take {len(pages)} pages, on {paper}"
        expect_whole_key(pages, 14)


def room_in_one_paint(name, walls):
    """Its key has one line, which the longest names make as tall as a page at about 20 walls."""
    names = (f"Wall {it} ".ljust(60, "W") for it in range(1, walls + 1))
    return Room(name, [Surface(it, paint(1)) for it in names])


# With 19 walls the key just fills the first page, and with 58 the second.
def check_note_never_has_a_page_to_itself(tab):
    rooms = [room_of_walls(f"Den {it}.", it) for it in [*range(15, 26), 58]]
    rooms += [room_in_one_paint(f"Hall {it}.", it) for it in range(5, 26)]
    open_job(tab, Job("Job", rooms))
    for paper in PAPERS:
        pages = before_schedule(printed(tab, paper))
        expect_named(pages, ["Scheme A", "Job"])
        for name in (it.name for it in rooms):
            expect_note_accompanied([page for page in pages if count(page, name)], name)


def room_with_accents(name, scheme, accents):
    large = Surface(f"Wall {accents + 1}", paint(accents + 1), size=(100, 40))
    return Room(name, numbered_walls(accents) + [large], (scheme,))


# The board floats beside the key, and a float that didn't fit would be sent to the next page.
def check_tall_boards_start_their_sheets(tab):
    short_names = ["Den", "Scheme A", "Job"]
    long_names = [(it + " BY THE GARDEN DOOR" * 3)[:60] for it in ["DEN", "IDEA", "JOB"]]
    for (den, scheme, job), is_client_copy in [(short_names, False), (long_names, True)]:
        for accents in [6, 13, 40]:
            open_job(tab, Job(job, [room_with_accents(den, scheme, accents)]), is_client_copy)
            for paper in PAPERS:
                pages = before_schedule(printed(tab, paper))
                on_first = count(pages[0], "Enlarged")
                assert on_first == accents, f"{accents} callouts are split, on {paper}"
                expect_whole_key(pages, accents, is_client_copy)
                expect_named(pages, [den, scheme, job, "Wall"])


def den_with_rug():
    oak = Material("wood", 1, "Oak parquet", "herringbone", "Harlow Mills 204")
    chalk = Material("paint", 1, "Chalk", "matte", "Estate emulsion")
    wool = Material("fabric", 1, "Berber wool", "diamond", "Hand-knotted")
    return Room("Den", [
        Surface("Floor", oak, size=(5, 4)),
        Surface("Walls", chalk, size=(18, 2.5), openings=(("door", (1, 2)), ("window", (1.5, 2)))),
        Surface("Rug", wool, size=(3, 2), laid_over="Floor"),
    ], meetings=(("Floor", "Walls"),))


def check_client_copy(tab):
    for units, sign in [("metric", "m²"), ("imperial", "ft²")]:
        secrets = [sign, "%", "in view", "to finish", "pairs", "Swatches are", "Harlow", "Estate",
                   "Hand-knotted"]
        open_job(tab, Job("Job", [den_with_rug()], units))
        for paper in PAPERS:
            full = printed(tab, paper)
            assert all(any(count(page, it) for page in full) for it in secrets), full

            toggle_client_copy(tab)
            pages = printed(tab, paper)
            shown = [it for it in secrets if any(count(page, it) for page in pages)]
            assert len(pages) == 2 and not shown, f"{len(pages)} pages, which show {shown}"
            expect_named(pages, ["Job", "Chalk", "Oak parquet", "Berber wool"])
            expect_named(pages[:1], ["Den", "Scheme A"])

            toggle_client_copy(tab)
            assert printed(tab, paper) == full, "unticking doesn't bring back the full sheets"


# The browser's own menu prints whichever screen is showing.
def check_other_screens(tab):
    schemes = ["Idea A", "Idea B", "Idea C"]
    for walls in [4, 20]:
        open_job(tab, Job("Job", [room_of_walls("Den", walls, schemes, all_meet=True)]))
        for paper in PAPERS:
            expect_named(printed(tab, paper, "Design"), ["Den", "Idea A", "Job"])
            pages = printed(tab, paper, "Compare")
            expect_named(pages, ["Den", "Job"])
            for page in pages:
                assert any(count(page, it) for it in schemes), f"no scheme: {page.text[:60]}"


run_checks(check_example, check_long_keys, check_every_page_names_one_room,
           check_names_longer_than_forms_allow, check_fullest_single_pages,
           check_key_goes_under_the_board, check_note_never_has_a_page_to_itself,
           check_tall_boards_start_their_sheets, check_client_copy, check_other_screens)
