#!/usr/bin/env python3
"""Prints the built site to PDF and reads the pages back, since a page test isn't split into any."""
import itertools
import json
import os
import sys

sys.dont_write_bytecode = True
from paper import chromium, pdf

LETTER, A4 = (8.5, 11), (8.27, 11.69)
PRODUCT = "Estate emulsion no. 229, two coats on a tinted primer, by brush"
STORAGE_KEY = "stet-account/:unsent/project"


def paint(number):
    return {"kind": "paint", "number": number}


def room(name, walls, schemes=("Scheme A",), all_meet=False):
    """Each wall is 2 m square, and has the paint with its number."""
    numbers = range(1, walls + 1)
    measure = {"pieces": [{"width": 20_000, "height": 20_000, "count": 1}], "openings": []}
    finishes = [[it, paint(it)] for it in numbers]
    pairs = itertools.combinations(numbers, 2) if all_meet else []
    return {
        "name": name,
        "surfaces": [[it, {"name": f"Wall {it}", "measure": measure}] for it in numbers],
        "meetings": [{"first": first, "second": second} for first, second in pairs],
        "schemes": list(enumerate({"name": it, "finishes": finishes, "seed": 0} for it in schemes)),
        "chosen_id": 0,
        "next_id": walls + len(schemes),
    }


def project(name, rooms):
    paints = max(len(it["surfaces"]) for it in rooms)
    look = {"pattern": "matte", "color": "#aab49a", "detail": "#808e72"}
    entries = [
        {"code": paint(it), "material": {"name": f"Paint {it}", "look": look, "product": PRODUCT}}
        for it in range(1, paints + 1)
    ]
    return {
        "name": name,
        "units": "metric",
        "library": [entries, [["paint", paints]]],
        "rooms": list(enumerate(rooms)),
        "next_id": len(rooms),
    }


def layered_job(units):
    """A floor, walls with a door and a window that meet it, and a rug that's laid over it."""
    def size(width, height):
        return {"width": round(width * 10_000), "height": round(height * 10_000), "count": 1}

    job = project("Job", [room("Den", 3)])
    den = job["rooms"][0][1]
    floor, walls, rug = (surface for _, surface in den["surfaces"])
    openings = [{"kind": "door", "size": size(1, 2)}, {"kind": "window", "size": size(1.5, 2)}]
    floor.update(name="Floor", measure={"pieces": [size(5, 4)], "openings": []})
    walls.update(name="Walls", measure={"pieces": [size(18, 2.5)], "openings": openings})
    rug.update(name="Rug", measure={"pieces": [size(3, 2)], "openings": []}, host_id=1)
    den["meetings"] = [{"first": 1, "second": 2}]

    materials = [("wood", "Oak parquet", "herringbone", "Harlow Mills 204"),
                 ("paint", "Chalk", "matte", "Estate emulsion"),
                 ("fabric", "Berber wool", "diamond", "Hand-knotted")]
    for entry, finish, (kind, name, pattern, product) in zip(
            job["library"][0], den["schemes"][0][1]["finishes"], materials):
        entry["code"] = finish[1] = {"kind": kind, "number": 1}
        look = {**entry["material"]["look"], "pattern": pattern}
        entry["material"] = {"name": name, "look": look, "product": product}
    job["library"][1] = [[kind, 1] for kind, *_ in materials]
    return {**job, "units": units}


def open_saved(tab, text):
    tab.run(f"localStorage.setItem({json.dumps(STORAGE_KEY)}, {json.dumps(text)})")
    tab.load()


def printed(tab, paper, screen="Print"):
    tab.click(screen)
    tab.wait_for({"Print": ".room-sheet", "Design": ".stage", "Compare": ".compare"}[screen])
    pages = pdf.pages_of(tab.print_to_pdf(paper))
    for page in pages:
        is_turned = abs(page.width - paper[1] * 72) < 1 and abs(page.height - paper[0] * 72) < 1
        assert is_turned, f"a page of {page.width} × {page.height} points isn't landscape {paper}"
    return pages


def toggle_client_copy(tab):
    tab.click("Print")
    tab.wait_for(".room-sheet")
    tab.click("Client copy")
    tab.wait_for(".desk:has(:checked):not(:has(.basis)), .desk:has(.basis):not(:has(:checked))")


def count(page, words):
    """Case doesn't count, since the project's name is printed in capitals."""
    return page.text.casefold().count("".join(words.split()).casefold())


def before_schedule(pages):
    start = next(at for at, page in enumerate(pages) if count(page, "Schedule of finishes"))
    top = max(pages[start].runs, key=lambda it: it.top)
    assert top.text == "Scheduleoffinishes", "the schedule doesn't start a page"
    return pages[:start]


def expect_whole_key(pages, walls):
    for it in range(1, walls + 1):
        line = f"P{it} Paint {it} Wall {it} · {PRODUCT} 4.00 m²"
        assert sum(count(page, line) for page in pages) == 1, f"P{it} isn't keyed once and whole"


def expect_named(pages, names):
    assert pages, f"{names} has no page"
    for page in pages:
        missing = [it for it in names if not count(page, it)]
        assert not missing, f"a page doesn't name {missing}: {page.text[:60]}"


def expect_note_accompanied(pages, name):
    """Every board has a label with a percentage, and so has every line of a key."""
    noted = [page for page in pages if count(page, "Swatches are in proportion")]
    assert [count(page, "Swatches are") for page in noted] == [1], f"{name} hasn't just one note"
    assert count(noted[0], "%"), f"the note has no board or key line with it: {noted[0].text}"


def check_example(tab):
    pages = printed(tab, LETTER)
    headings = ["Living room Warm plaster", "Kitchen Sea glass", "Bedroom Garden"]
    found = [[it for it in headings if count(page, it)] for page in before_schedule(pages)]
    assert len(pages) == 4 and found == [[it] for it in headings], found

    open_saved(tab, "[1, 2")
    tab.wait_for(".unreadable")
    assert printed(tab, LETTER) == pages, "the notice changes the printout"


def check_long_keys(tab):
    for walls in [14, 40, 70]:
        open_saved(tab, json.dumps(project("Job", [room("Den", walls)])))
        for paper in [LETTER, A4]:
            pages = before_schedule(printed(tab, paper))
            expect_whole_key(pages, walls)
            expect_named(pages, ["Den", "Scheme A", "Job"])


# These run from rooms with space to spare, through those with only a footnote or a pair too many,
# to keys and lists of neighbors that take several pages. Forms allow 60 letters, and W is the widest.
def check_every_page_names_one_room(tab):
    sizes = [(it, False) for it in [1, 12, 13, 14, 18, 19, 20, 27, 40]] + [(it, True) for it in [5, 8, 9, 20]]
    for padding in ["", " by the garden door" * 3, "W" * 60]:
        def padded(name):
            return (name + padding)[:60]

        job = padded("Job")
        names = [[padded(f"Den {at}."), padded(f"Idea {at}."), job] for at in range(len(sizes))]
        rooms = [room(it[0], walls, [it[1]], meet) for it, (walls, meet) in zip(names, sizes)]
        open_saved(tab, json.dumps(project(job, rooms)))
        for paper in [LETTER, A4]:
            pages = before_schedule(printed(tab, paper))
            for page in pages:
                named = [it[0] for it in names if count(page, it[0])]
                assert len(named) == 1, f"a page names the rooms {named}: {page.text[:60]}"
            for it, (walls, _) in zip(names, sizes):
                own_pages = [page for page in pages if count(page, it[0])]
                expect_named(own_pages, it)
                expect_whole_key(own_pages, walls)
                expect_note_accompanied(own_pages, it[0])


def check_names_longer_than_forms_allow(tab):
    den, idea, job = (it + " by the garden door" * 30 for it in ["Den", "Idea", "Job"])
    open_saved(tab, json.dumps(project(job, [room(den, 40, [idea])])))
    expect_named(before_schedule(printed(tab, A4)), [den[:60], idea[:60], job[:60]])


# One more wall sends each of these on to a second page.
def check_fullest_single_pages(tab):
    fullest = [(LETTER, 18, False), (A4, 18, False), (LETTER, 11, True), (A4, 10, True)]
    for paper, walls, all_meet in fullest:
        open_saved(tab, json.dumps(project("Job", [room("Den", walls, all_meet=all_meet)])))
        assert len(before_schedule(printed(tab, paper))) == 1, f"{walls} walls run on, on {paper}"


def check_key_goes_under_the_board(tab):
    open_saved(tab, json.dumps(project("Job", [room("Den", 14)])))
    for paper in [LETTER, A4]:
        pages = before_schedule(printed(tab, paper))
        assert len(pages) == 1, f"14 walls take {len(pages)} pages, on {paper}"
        expect_whole_key(pages, 14)


def room_in_one_paint(name, walls):
    """Its key has one line, which the longest names make as tall as a page at about 20 walls."""
    den = room(name, walls)
    for number, surface in den["surfaces"]:
        surface["name"] = f"Wall {number} ".ljust(60, "W")
    den["schemes"][0][1]["finishes"] = [[it, paint(1)] for it in range(1, walls + 1)]
    return den


# With 19 walls the key just fills the first page, and with 58 the second.
def check_note_never_has_a_page_to_itself(tab):
    rooms = [room(f"Den {it}.", it) for it in [*range(15, 26), 58]]
    rooms += [room_in_one_paint(f"Hall {it}.", it) for it in range(5, 26)]
    open_saved(tab, json.dumps(project("Job", rooms)))
    for paper in [LETTER, A4]:
        pages = before_schedule(printed(tab, paper))
        expect_named(pages, ["Scheme A", "Job"])
        for name in (it["name"] for it in rooms):
            expect_note_accompanied([page for page in pages if count(page, name)], name)


def room_with_accents(name, accents, scheme="Scheme A"):
    den = room(name, accents + 1, [scheme])
    wall = {"width": 1_000_000, "height": 400_000, "count": 1}
    den["surfaces"][-1][1]["measure"] = {"pieces": [wall], "openings": []}
    return den


# The board floats beside the key, and a float that didn't fit would be sent to the next page.
def check_tall_boards_start_their_sheets(tab):
    for accents in [6, 13, 40]:
        open_saved(tab, json.dumps(project("Job", [room_with_accents("Den", accents)])))
        for paper in [LETTER, A4]:
            pages = before_schedule(printed(tab, paper))
            assert count(pages[0], "Enlarged") == accents, f"{accents} callouts are split, on {paper}"
            expect_whole_key(pages, accents)


def check_client_copy(tab):
    for units, sign in [("metric", "m²"), ("imperial", "ft²")]:
        secrets = [sign, "%", "in view", "to finish", "pairs", "Swatches are", "Harlow", "Estate",
                   "Hand-knotted"]
        open_saved(tab, json.dumps(layered_job(units)))
        for paper in [LETTER, A4]:
            full = printed(tab, paper)
            assert all(any(count(page, it) for page in full) for it in secrets), full

            toggle_client_copy(tab)
            pages = printed(tab, paper)
            shown = [it for it in secrets if any(count(page, it) for page in pages)]
            assert len(pages) == 2 and not shown, f"{len(pages)} pages, which show {shown}"
            expect_named(pages, ["Job", "Chalk", "Oak parquet", "Berber wool"])
            expect_named(pages[:1], ["Den", "Scheme A"])

            toggle_client_copy(tab)
            assert printed(tab, paper) == full, "unticking doesn't bring back the full sheets"


def check_long_client_keys(tab):
    for walls in [19, 70]:
        open_saved(tab, json.dumps(project("Job", [room("Den", walls)])))
        toggle_client_copy(tab)
        for paper in [LETTER, A4]:
            pages = printed(tab, paper)
            assert not any(count(page, "Estate") for page in pages), "a product is printed"
            sheet = before_schedule(pages)
            expect_named(sheet, ["Den", "Scheme A", "Job", "Wall"])
            for it in range(1, walls + 1):
                line = f"P{it} Paint {it} Wall {it}"
                assert sum(count(page, line) for page in sheet) == 1, f"P{it} isn't keyed once"


def check_tall_client_boards(tab):
    den, idea, job = ((it + " BY THE GARDEN DOOR" * 3)[:60] for it in ["DEN", "IDEA", "JOB"])
    for accents in [6, 13, 40]:
        open_saved(tab, json.dumps(project(job, [room_with_accents(den, accents, idea)])))
        toggle_client_copy(tab)
        for paper in [LETTER, A4]:
            pages = before_schedule(printed(tab, paper))
            assert count(pages[0], "Enlarged") == accents, f"{accents} callouts are split, on {paper}"
            expect_named(pages, [den, idea, job, "Wall"])


# The browser's own menu prints whichever screen is showing.
def check_other_screens(tab):
    schemes = ["Idea A", "Idea B", "Idea C"]
    for walls in [4, 20]:
        open_saved(tab, json.dumps(project("Job", [room("Den", walls, schemes, all_meet=True)])))
        for paper in [LETTER, A4]:
            expect_named(printed(tab, paper, "Design"), ["Den", "Idea A", "Job"])
            pages = printed(tab, paper, "Compare")
            expect_named(pages, ["Den", "Job"])
            for page in pages:
                assert any(count(page, it) for it in schemes), f"no scheme: {page.text[:60]}"


if __name__ == "__main__":
    for check in [check_example, check_long_keys, check_every_page_names_one_room,
                  check_names_longer_than_forms_allow, check_fullest_single_pages,
                  check_key_goes_under_the_board, check_note_never_has_a_page_to_itself,
                  check_tall_boards_start_their_sheets, check_client_copy, check_long_client_keys,
                  check_tall_client_boards, check_other_screens]:
        with chromium.open_tab(os.environ["SITE"]) as tab:
            check(tab)
