#!/usr/bin/env python3
"""Looks at the built page with the browser's forced colors on, as under a contrast theme."""
import os
import pathlib
import sys

sys.dont_write_bytecode = True
from chromium import open_site

problems = []


def keep_picture(tab, name):
    tab.run(f"keepPicture('{name}', '{tab.screenshot()}')")


def keep_picture_without(tab, name, elements):
    tab.run(f"{elements}.forEach(it => it.style.visibility = 'hidden')")
    keep_picture(tab, name)
    tab.run(f"{elements}.forEach(it => it.style.visibility = '')")


def click(tab, selector, text=""):
    tab.run(f"all('{selector}', '{text}')[0].click()")


def brush(tab, first, last):
    for kind, label in [("mousePressed", first), ("mouseMoved", last), ("mouseReleased", last)]:
        box = tab.run(f"all('.band small', '{label}')[0].getBoundingClientRect().toJSON()")
        tab.send("Input.dispatchMouseEvent", type=kind, button="left", clickCount=1,
                 x=box["x"] + box["width"] / 2, y=box["y"])
    tab.wait_for(".brushed")


def check_marketing(tab, scheme):
    tab.set_colors(scheme, is_forced=True)
    keep_picture(tab, "shown")
    keep_picture_without(tab, "blank", "all('i')")
    row = "all('#workstations tr', 'MKT-02')[0]"
    for what, check in {
        "Marketing's name and saving can be read":
            "all('#departments [aria-pressed=true] > :is(b, .figure)').filter(isReadable).length == 2",
        "the histogram shows its bars":
            "all('.plot i').filter(it => standsOut(it, pictures.blank)).length == 12",
        "a brushed bar differs from one that isn't":
            "differ(averageColor(all('.brushed i')[4]), averageColor(all('.left-out i')[0]))",
        "the first combination shows its applications":
            "all('.scroller button:first-of-type .filled')"
            ".filter(it => standsOut(it, pictures.blank)).length == 3",
        "the staircase is drawn":
            "all('.stair .total').filter(it => standsOut(it, pictures.blank)).length == 8",
        "MKT-02's used Quill differs from its idle Tally":
            f"differ(averageColor({row}.querySelector('[aria-label=\"Quill: used\"]')),"
            f" averageColor({row}.querySelector('[aria-label=\"Tally: idle\"]')))",
    }.items():
        if not tab.run(check):
            problems.append(f"{scheme}: it isn't true that {what}")


with open_site(os.environ["SITE"]) as tab:
    tab.run(pathlib.Path(__file__).with_name("pixels.js").read_text())
    tab.resize(1400, 3000)
    click(tab, ".choice", "Marketing")
    brush(tab, "91–", "Never")
    assert tab.run("all('.filter-chip').map(it => it.textContent)") == ["Unused for 91+ days", "Marketing"]
    for scheme in ["light", "dark"]:
        check_marketing(tab, scheme)

sys.exit("\n".join(problems) or None)
