#!/usr/bin/env python3
"""Prints rounds and "To ask" from Chromium, and reads back what fell on each page.

A scene has the print styles, but isn't split into pages, so only this can see a page break.
"""
import os
import sys
import tempfile
from pathlib import Path

sys.dont_write_bytecode = True

from paper_tools.home import new_home
from paper_tools.pdf_text import pages, squeezed
from paper_tools.printer import PAPERS, find_chromium, new_printer

WAKING = 1
STAFF_ONLY = "For staff only. Keep this where visitors can't read it."
NAMES = [
    f"{name} Marsh"
    for name in """Ada Bert Cora Dora Eric Flo Gwen Harold Iris Jack Kay Len Mabel Ned Olive Percy
        Queenie Rose Stan Tom Una Vera Wilf Xena Yvonne Zack""".split()
]

problems = []


def expect(is_right, problem):
    if not is_right:
        problems.append(problem)


def has(text, *phrases):
    return all(squeezed(it) in text for it in phrases)


def under(name, printed, names):
    """What's between this name and the next, or else the foot of its page."""
    [page] = [it for it in printed if has(it, name)]
    rest = page.split(squeezed(name))[1]
    for other in names:
        rest = rest.split(squeezed(other))[0]
    return rest


def printouts(home, printer, path):
    printer.open(home.manager, path)
    return [(paper, pages(printer.pdf(paper))) for paper in PAPERS]


def admit_marshes(home):
    return {name: home.admit(name, str(i + 1)) for i, name in enumerate(NAMES)}


def whoever_has_the_guess_it_stays_with_their_name(home, printer):
    ids = admit_marshes(home)
    for resident in ids.values():
        home.answer(resident, WAKING, "Before 7")
    for name, resident in ids.items():
        home.strike_out(resident, WAKING)
        home.guess(resident, WAKING, "Nina Marsh", "Before 7")
        for paper, printed in printouts(home, printer, f"/rounds?question={WAKING}"):
            case = f"On {paper}, with a guess for {name}"
            top = [STAFF_ONLY, "When do you like to wake up?", "This copy is from", "Ada Marsh"]
            expect(has(printed[0], *top), f"{case}, page 1 lacks the heading or Ada")
            is_labelled = has(under(name, printed, NAMES), "Guess", "Nina Marsh (Niece)")
            expect(is_labelled, f"{case}, the guess isn't under the name")
            expect(all(has(it, "Before 7 (26)") for it in printed), f"{case}, a page has no group")
        home.answer(resident, WAKING, "Before 7")


def words_and_headings_stay_with_their_name(home, printer):
    words = {}
    for name, resident in admit_marshes(home).items():
        if name == "Yvonne Marsh":
            home.guess(resident, WAKING, "Nina Marsh", "Before 7")
        else:
            words[name] = "Up with the lark\nCurtains open\nThen leave me be"
            home.answer(resident, WAKING, "Before 7", words[name])

    for paper, printed in printouts(home, printer, f"/rounds?question={WAKING}"):
        for name, said in words.items():
            expect(has(under(name, printed, NAMES), said), f"On {paper}, {name} has lost words")

    headings = [it["heading"] for it in home.manager.call("questions/list")]
    assert len(headings) == 18 and headings[0] == "Waking"
    for paper, printed in printouts(home, printer, "/to-ask"):
        expect(has(printed[0], STAFF_ONLY, "Yvonne Marsh"), f'On {paper}, "To ask" starts late')
        for name in NAMES:
            due = headings[1:] if name in words else headings
            expect(has(under(name, printed, NAMES), *due), f"On {paper}, {name} has lost headings")


def run(test, *arguments):
    with tempfile.TemporaryDirectory(ignore_cleanup_errors=True) as folder:
        with new_home(folder) as home, new_printer(folder) as printer:
            test(home, printer, *arguments)


if __name__ == "__main__":
    if not find_chromium():
        Path(os.environ["SKIP_FILE"]).write_text("Chromium isn't installed.")
        sys.exit()
    run(whoever_has_the_guess_it_stays_with_their_name)
    run(words_and_headings_stay_with_their_name)
    sys.exit("\n".join(problems) or None)
