#!/usr/bin/env python3
"""Chooses several counts files at once. A page test can only choose one."""
import pathlib
import sys
import tempfile

sys.dont_write_bytecode = True
from support.chromium import expect, open_site

TUESDAY = b"22:00-23:00,10,18\r\n"
MONDAY = "22:00–23:00,30,18\r\n"


def choose(tab, folder, files):
    paths = []
    for name, contents in files:
        path = pathlib.Path(tempfile.mkdtemp(dir=folder), name)
        path.write_bytes(contents)
        paths.append(str(path))
    tab.choose_files("dialog input[type=file]", paths)


def feedback(tab):
    """What the dialog says, as far as each file's name."""
    return [text.split(" was left out")[0] for text in tab.texts(".feedback p")]


def check_an_unreadable_file_before_a_good_one(tab, folder):
    tab.click("Add counts")
    choose(tab, folder, [("mon.csv", MONDAY.encode("cp1252")), ("tue.csv", TUESDAY)])
    expect(lambda: feedback(tab), ["1 count.", "mon.csv"])
    choose(tab, folder, [("mon.csv", MONDAY.encode())])
    expect(lambda: feedback(tab), ["2 counts."])
    tab.click("Use these counts")
    tab.click("Fit calls to the counts")
    expect(lambda: tab.texts(".tone-calls .handle"), ["20"])
    expect(lambda: tab.texts(".figures .tone-need b"), ["8"])


with open_site() as tab, tempfile.TemporaryDirectory() as folder:
    tab.click("Start your own night")
    check_an_unreadable_file_before_a_good_one(tab, folder)
