#!/usr/bin/env python3
"""Prints rounds, a sheet and "To ask" from Chromium, and reads back what fell on each page.

A scene has the print styles, but isn't split into pages, so only this can see a page break.
"""
import os
import random
import sys
import tempfile
from collections import Counter
from dataclasses import dataclass
from pathlib import Path

sys.dont_write_bytecode = True

from paper_tools.home import new_home
from paper_tools.pdf_text import pages, squeezed
from paper_tools.printer import PAPERS, find_chromium, new_printer

WAKING = 1
STAFF_ONLY = "For staff only. Keep this where visitors can't read it."
NAMES = [
    f"{name} Marsh"
    for name in """Ada Bert Cora Dora Eric Flo Gwen Harold Iris Jack Kay Len Mabel Ned Olive Percy
        Queenie Rose Stan Tom Una Vera Wilf Xena Yvonne Zack""".split()
]

problems = []


def expect(is_right, problem):
    if not is_right:
        problems.append(problem)


def has(text, *phrases):
    return all(squeezed(it) in text for it in phrases)


def page_of(name, printed):
    found = [it for it in printed if has(it, name)]
    assert len(found) == 1, f"{name} is on {len(found)} pages"
    return found[0]


def under(name, printed, names):
    """What's between this name and the next, or else the foot of its page."""
    rest = page_of(name, printed).split(squeezed(name))[1]
    for other in names:
        rest = rest.split(squeezed(other))[0]
    return rest


def printouts(home, printer, path, papers=PAPERS):
    printer.open(home.manager, path)
    return [(paper, pages(printer.pdf(*size))) for paper, size in papers.items()]


def admit_marshes(home):
    return {name: home.admit(name, str(i + 1)) for i, name in enumerate(NAMES)}


def whoever_has_the_guess_it_stays_with_their_name(home, printer):
    ids = admit_marshes(home)
    for resident in ids.values():
        home.answer(resident, WAKING, "Before 7")
    for name, resident in ids.items():
        home.strike_out(resident, WAKING)
        home.guess(resident, WAKING, "Nina Marsh", "Before 7")
        for paper, printed in printouts(home, printer, f"/rounds?question={WAKING}"):
            case = f"On {paper}, with a guess for {name}"
            top = [STAFF_ONLY, "When do you like to wake up?", "This copy is from", "Ada Marsh"]
            expect(has(printed[0], *top), f"{case}, page 1 lacks the heading or Ada")
            is_labelled = has(under(name, printed, NAMES), "Guess", "Nina Marsh (Niece)")
            expect(is_labelled, f"{case}, the guess isn't under the name")
            expect(all(has(it, "Before 7 (26)") for it in printed), f"{case}, a page has no group")
        home.answer(resident, WAKING, "Before 7")


def words_and_headings_stay_with_their_name(home, printer):
    words = {}
    for name, resident in admit_marshes(home).items():
        if name == "Yvonne Marsh":
            home.guess(resident, WAKING, "Nina Marsh", "Before 7")
        else:
            words[name] = "Up with the lark\nCurtains open\nThen leave me be"
            home.answer(resident, WAKING, "Before 7", words[name])

    for paper, printed in printouts(home, printer, f"/rounds?question={WAKING}"):
        for name, said in words.items():
            expect(has(under(name, printed, NAMES), said), f"On {paper}, {name} has lost words")

    headings = [it["heading"] for it in home.manager.call("questions/list")]
    assert len(headings) == 18 and headings[0] == "Waking"
    for paper, printed in printouts(home, printer, "/to-ask"):
        expect(has(printed[0], STAFF_ONLY, "Yvonne Marsh"), f'On {paper}, "To ask" starts late')
        for name in NAMES:
            due = headings[1:] if name in words else headings
            expect(has(under(name, printed, NAMES), *due), f"On {paper}, {name} has lost headings")


# ## Homes that are drawn at random

CHOICES = ["Before 7", "Between 7 and 8", "Between 8 and 9", "After 9"]
NIECES = [f"{name} Pike" for name in "Nina Opal Pia Quin Rita Sal Tess Uma Viv Wyn Xia Yara".split()]


@dataclass
class Listing:
    """What a round should have for one resident."""

    group: str
    phrases: list  # on the same page as their name
    overflow: str = ""  # which may run over several pages


def drawn_words(draw):
    lines = draw.choices(["Not too early", "Knock and wait", "I never could lie in bed"], k=12)
    return draw.choice([" ", "\n"]).join(lines[: draw.randint(0, 12)])


def drawn_listing(draw, home, resident, choices):
    choice = draw.choice(choices)
    match draw.choice(["shared", "private", "guessed", "guessed", "declined", "unknown"]):
        case "shared" | "private" as kind:
            words = drawn_words(draw)
            home.answer(resident, WAKING, choice, words, shares_words=kind == "shared")
            is_withheld = words and kind == "private"
            listing = Listing(choice, ["Private words not printed" if is_withheld else words])
        case "guessed":
            guesses = {it: draw.choice(choices) for it in NIECES[: draw.randint(1, 3)]}
            picked = set(guesses.values())
            listing = Listing(*picked, []) if len(picked) == 1 else Listing("Ask first", [])
            for niece, guess in guesses.items():
                note = drawn_words(draw)
                home.guess(resident, WAKING, niece, guess, note)
                listing.phrases += [f"{guess} Guess", f"{niece} (Niece)", note]
        case "declined":
            home.outcome(resident, WAKING, "rather_not_say")
            listing = Listing("Would rather not say", ["Told to Manager"])
        case "unknown":
            listing = Listing("Not known yet", [])
    if draw.random() < 0.3:
        home.outcome(resident, WAKING, "could_not_answer")
        listing.phrases.append("Couldn't answer on")
    return listing


def taller_than_a_page(draw, home, resident, choice):
    if draw.random() < 0.5:
        words = "No\n" * 120
        home.answer(resident, WAKING, choice, words)
        return Listing(choice, ["“No"], f"“{words}”")
    note = "She was always up early. " * 20
    for niece in NIECES:
        home.guess(resident, WAKING, niece, choice, note)
    return Listing(choice, [f"{choice} Guess", "(Niece)"], f"{NIECES[-1]} adds: {note}")


def check_round(case, printed, listings):
    sizes = Counter(it.group for it in listings.values())
    headings = {group: squeezed(f"{group} ({size})") for group, size in sizes.items()}
    expect(has(printed[0], STAFF_ONLY, "Marsh"), f"{case}, the names don't start on page 1")
    for page in printed:
        expect(any(it in page for it in headings.values()), f"{case}, a page has no group")
    for name, listing in listings.items():
        run_on = "".join(page.removeprefix(headings[listing.group]) for page in printed)
        expect(has(run_on, listing.overflow), f"{case}, {name} has lost words")
        is_whole = has(under(name, printed, NAMES), *listing.phrases)
        expect(is_whole, f"{case}, {name} is parted from what's listed")
        above = page_of(name, printed).split(squeezed(name))[0]
        nearest = max(headings, key=lambda group: above.rfind(headings[group]))
        is_grouped = nearest == listing.group and headings[nearest] in above
        expect(is_grouped, f"{case}, {name} isn't under {listing.group}")


def any_round_reads_rightly_a_page_at_a_time(home, printer, seed):
    draw = random.Random(seed)
    choices = CHOICES[: draw.randint(1, 4)]
    tall = [None, NAMES[0], draw.choice(NAMES)][seed % 3]
    listings = {}
    for name, resident in admit_marshes(home).items():
        if name == tall:
            listings[name] = taller_than_a_page(draw, home, resident, choices[0])
        else:
            listings[name] = drawn_listing(draw, home, resident, choices)

        # Printing as the home fills moves every break, and every group's place.
        waiting = {it: Listing("Not known yet", []) for it in NAMES if it not in listings}
        if len(listings) % 5 == 1:
            for paper, printed in printouts(home, printer, f"/rounds?question={WAKING}"):
                check_round(f"On {paper}, in home {seed} as far as {name}", printed, listings | waiting)


def wherever_the_page_ends(home, printer, group_count):
    """Margins vary, so a page may end anywhere, such as between a group's last name and its edge."""
    listings = {}
    for i, name in enumerate(NAMES[:8]):
        resident, choice = home.admit(name, str(i + 1)), CHOICES[i % group_count]
        if i < 5:
            home.answer(resident, WAKING, choice)
            listings[name] = Listing(choice, [])
        else:
            home.guess(resident, WAKING, "Nina Pike", choice)
            listings[name] = Listing(choice, ["Guess", "Nina Pike (Niece)"])

    papers = {f"{pixels} pixels": (8.27, pixels / 96) for pixels in range(440, 900, 12)}
    for paper, printed in printouts(home, printer, f"/rounds?question={WAKING}", papers):
        check_round(f"On {paper}", printed, listings)
    for paper, printed in printouts(home, printer, "/to-ask", papers):
        expect(has(printed[0], STAFF_ONLY, "Marsh"), f'On {paper}, "To ask" starts late')
        for name in listings:
            is_whole = has(under(name, printed, NAMES), "First drink", "Light at night")
            expect(is_whole, f"On {paper}, {name} has lost headings")


def any_sheet_keeps_each_guess_with_its_heading(home, printer, seed):
    draw = random.Random(seed)
    edith, phrases = home.admit("Edith Marsh", "1"), {}
    for question in home.manager.call("questions/list"):
        listed = phrases[question["heading"]] = []
        for niece in NIECES[: draw.randint(1, 3)]:
            guess = draw.choice(question["choices"])
            home.guess(edith, question["id"], niece, guess, drawn_words(draw))
            listed += [f"{guess} Guess", f"{niece} (Niece)"]
    for paper, printed in printouts(home, printer, f"/residents/{edith}"):
        for heading, listed in phrases.items():
            is_whole = has(under(heading, printed, phrases), *listed)
            expect(is_whole, f"On {paper}, in home {seed}, {heading} is parted from a guess")


def run(test, *arguments):
    with tempfile.TemporaryDirectory(ignore_cleanup_errors=True) as folder:
        with new_home(folder) as home, new_printer(folder) as printer:
            test(home, printer, *arguments)


if __name__ == "__main__":
    if not find_chromium():
        Path(os.environ["SKIP_FILE"]).write_text("Chromium isn't installed.")
        sys.exit()
    run(whoever_has_the_guess_it_stays_with_their_name)
    run(words_and_headings_stay_with_their_name)
    for seed in [*range(5), 82]:  # Home 82 lost a group when they were side by side.
        run(any_round_reads_rightly_a_page_at_a_time, seed)
    for group_count in [1, 3]:
        run(wherever_the_page_ends, group_count)
    run(any_sheet_keeps_each_guess_with_its_heading, 0)
    sys.exit("\n".join(problems) or None)
