#!/usr/bin/env python3
"""Looks at the built page with the browser's forced colors on, as under a contrast theme."""
import os
import pathlib
import sys

sys.dont_write_bytecode = True
from chromium import open_site

problems = []


def keep_picture(tab, name):
    tab.run(f"keepPicture('{name}', '{tab.screenshot()}')")


def keep_picture_without(tab, name, elements):
    tab.run(f"{elements}.forEach(it => it.style.visibility = 'hidden')")
    keep_picture(tab, name)
    tab.run(f"{elements}.forEach(it => it.style.visibility = '')")


def click(tab, selector, text=""):
    tab.run(f"all('{selector}', '{text}')[0].click()")


def brush(tab, first, last):
    for kind, label in [("mousePressed", first), ("mouseMoved", last), ("mouseReleased", last)]:
        box = tab.run(f"all('.band small', '{label}')[0].getBoundingClientRect().toJSON()")
        tab.send("Input.dispatchMouseEvent", type=kind, button="left", clickCount=1,
                 x=box["x"] + box["width"] / 2, y=box["y"])


def check_marketing(tab, scheme):
    tab.set_colors(scheme, is_forced=True)
    keep_picture(tab, "shown")
    keep_picture_without(tab, "blank", "all('i')")
    row = "all('#workstations tr', 'MKT-02')[0]"
    for what, check in {
        "Marketing's name and saving can be read":
            "all('#departments [aria-pressed=true] > :is(b, .figure)').filter(isReadable).length == 2",
        "the histogram shows its bars":
            "all('.plot i').filter(it => standsOut(it, pictures.blank)).length == 12",
        "a brushed bar differs from one that isn't":
            "differ(averageColor(all('.brushed i')[4]), averageColor(all('.left-out i')[0]))",
        "the first combination shows its applications":
            "all('.scroller button:first-of-type .filled')"
            ".filter(it => standsOut(it, pictures.blank)).length == 3",
        "the staircase is drawn":
            "all('.stair .total').filter(it => standsOut(it, pictures.blank)).length == 8",
        "MKT-02's used Quill differs from its idle Tally":
            f"differ(averageColor({row}.querySelector('[aria-label=\"Quill: used\"]')),"
            f" averageColor({row}.querySelector('[aria-label=\"Tally: idle\"]')))",
    }.items():
        if not tab.run(check):
            problems.append(f"{scheme}: it isn't true that {what}")


def check_everything(tab, scheme):
    """Whatever the usual colors show or tell apart, forced colors have to as well."""
    tab.set_colors(scheme, is_forced=False)
    keep_picture(tab, "shown")
    tab.run("var marks = findMarks(), pairs = findUnlikePairs(marks)")

    tab.set_colors(scheme, is_forced=True)
    keep_picture(tab, "shown")
    tab.run("var texts = findTexts(), chosen = all(selected).filter(it => isOnShow(it))")
    assert tab.run("[marks, pairs, texts].every(found => found.length > 0)")
    keep_picture_without(tab, "blank", "marks")
    tab.run("var selectAgain = unselect(chosen)")
    keep_picture(tab, "unselected")
    tab.run("selectAgain()")

    for fault, search in {
        "doesn't show":
            "marks.filter(it => isOnShow(it) && !standsOut(it, pictures.blank)).map(describe)",
        "look alike":
            "pairs.filter(pair => !differ(...pair.map(averageColor)))"
            ".map(pair => pair.map(describe).join(' and '))",
        "can't be read":
            "texts.filter(it => !isReadable(it)).map(it => describe(it.startContainer))",
        "doesn't look selected":
            "chosen.filter(it => !standsOut(it, pictures.unselected)).map(describe)",
    }.items():
        problems.extend(f"{scheme}: {what} {fault}" for what in tab.run(search))


def check_both_themes(tab, check=check_everything):
    for scheme in ["light", "dark"]:
        check(tab, scheme)


with open_site(os.environ["SITE"]) as tab:
    tab.run(pathlib.Path(__file__).with_name("pixels.js").read_text())
    tab.resize(1400, 3000)
    click(tab, ".choice", "Marketing")
    brush(tab, "91–", "Never")
    tab.wait_for("[aria-label='Remove Unused for 91+ days'] + [aria-label='Remove Marketing']")
    check_both_themes(tab, check_marketing)
    check_both_themes(tab)

    # The example has every kind of advice, and a machine that isn't reporting.
    click(tab, "button", "Small example")
    check_both_themes(tab)
    for name in ["SAL-02", "DES-02"]:
        click(tab, "#workstations button", name)
        check_both_themes(tab)
        click(tab, "dialog [aria-label=Close]")

    click(tab, "#applications button", "Quill")
    click(tab, "#departments button", "Switch")
    click(tab, "#combinations button")
    check_both_themes(tab)

sys.exit("\n".join(sorted(set(problems))) or None)
