"""Opens a job in the built site, prints it, and finds words on its pages."""
import concurrent.futures
import json
import os

from . import chromium, jobs, pdf

LETTER, A4 = (8.5, 11), (8.27, 11.69)
PAPERS = [LETTER, A4]
STORAGE_KEY = "stet-account/:unsent/project"


def run_checks(*checks):
    """Each check gets a browser of its own. Two run at once, which keeps a script under a minute."""
    def run(check):
        with chromium.open_tab(os.environ["SITE"]) as tab:
            check(tab)

    with concurrent.futures.ThreadPoolExecutor(2) as pool:
        for outcome in [pool.submit(run, it) for it in checks]:
            outcome.result()


def open_saved(tab, text):
    tab.run(f"localStorage.setItem({json.dumps(STORAGE_KEY)}, {json.dumps(text)})")
    tab.load()


def open_job(tab, job, is_client_copy=False):
    open_saved(tab, jobs.saved_text(job))
    if is_client_copy:
        toggle_client_copy(tab)


def toggle_client_copy(tab):
    tab.click("Print")
    tab.wait_for(".room-sheet")
    tab.click("Client copy")
    tab.wait_for(".desk:has(:checked):not(:has(.proportion-note)), "
                 ".desk:has(.proportion-note):not(:has(:checked))")


def printed(tab, paper, screen="Print"):
    tab.click(screen)
    tab.wait_for({"Print": ".room-sheet", "Design": ".stage", "Compare": ".compare"}[screen])
    pages = pdf.pages_of(tab.print_to_pdf(paper))
    for page in pages:
        is_turned = abs(page.width - paper[1] * 72) < 1 and abs(page.height - paper[0] * 72) < 1
        assert is_turned, f"a page of {page.width} × {page.height} points isn't landscape {paper}"
    return pages


def count(page, words):
    """Case doesn't count, since the project's name is printed in capitals."""
    return page.text.casefold().count("".join(words.split()).casefold())


def before_schedule(pages):
    start = next(at for at, page in enumerate(pages) if count(page, "Schedule of finishes"))
    top = max(pages[start].runs, key=lambda it: it.top)
    assert top.text == "Scheduleoffinishes", "the schedule doesn't start a page"
    return pages[:start]


def expect_named(pages, names):
    assert pages, f"{names} has no page"
    for page in pages:
        missing = [it for it in names if not count(page, it)]
        assert not missing, f"a page doesn't name {missing}: {page.text[:60]}"
