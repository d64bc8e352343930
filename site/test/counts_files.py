#!/usr/bin/env python3
"""Chooses several counts files at once. A page test can only choose one."""
import itertools
import pathlib
import sys
import tempfile

sys.dont_write_bytecode = True
from support.chromium import expect, open_site

TUESDAY = b"22:00-23:00,10,18\r\n"
MONDAY = "22:00–23:00,30,18\r\n"

# Each kind of file, and whether its one count can be read.
KINDS = [
    (TUESDAY.ljust(200_000), True),
    (TUESDAY.ljust(200_001), False),
    (MONDAY.encode(), True),
    (MONDAY.encode("cp1252"), False),
]

# After this, a file isn't read until the script calls `release()`.
HOLD_READS = """{
  const released = new Promise(resolve => window.release = resolve)
  const read = Blob.prototype.arrayBuffer
  Blob.prototype.arrayBuffer = function () { return released.then(() => read.call(this)) }
}"""


def choose(tab, folder, files):
    paths = []
    for name, contents in files:
        path = pathlib.Path(tempfile.mkdtemp(dir=folder), name)
        path.write_bytes(contents)
        paths.append(str(path))
    tab.choose_files("dialog input[type=file]", paths)


def feedback(tab):
    """What the dialog says, as far as each file's name."""
    return [text.split(" was left out")[0] for text in tab.texts(".feedback p")]


def check_every_file_is_added_or_named(tab, folder):
    for size in (1, 2, 3):
        for kinds in itertools.product(KINDS, repeat=size):
            files = {f"night{at}.csv": kind for at, kind in enumerate(kinds)}
            left_out = [name for name, (_, is_read) in files.items() if not is_read]
            added = size - len(left_out)
            tab.click("Add counts")
            expect(lambda: feedback(tab), ["0 counts."])
            choose(tab, folder, [(name, contents) for name, (contents, _) in files.items()])
            total = "1 count." if added == 1 else f"{added} counts."
            expect(lambda: feedback(tab), [total, *left_out])
            expect(lambda: tab.is_disabled("Use these counts"), False)
            tab.click("Cancel")


def check_no_file_is_lost_while_it_is_being_read(tab, folder):
    tab.click("Add counts")
    tab.run(HOLD_READS)
    choose(tab, folder, [("mon.csv", MONDAY.encode("cp1252"))])
    expect(lambda: tab.is_disabled("Use these counts"), True)
    choose(tab, folder, [("tue.csv", TUESDAY)])
    tab.run("release()")
    expect(lambda: feedback(tab), ["1 count.", "mon.csv"])
    tab.click("Cancel")


def check_an_unreadable_file_before_a_good_one(tab, folder):
    tab.click("Add counts")
    choose(tab, folder, [("mon.csv", MONDAY.encode("cp1252")), ("tue.csv", TUESDAY)])
    expect(lambda: feedback(tab), ["1 count.", "mon.csv"])
    choose(tab, folder, [("mon.csv", MONDAY.encode())])
    expect(lambda: feedback(tab), ["2 counts."])
    tab.click("Use these counts")
    tab.click("Fit calls to the counts")
    expect(lambda: tab.texts(".tone-calls .handle"), ["20"])
    expect(lambda: tab.texts(".figures .tone-need b"), ["8"])


with open_site() as tab, tempfile.TemporaryDirectory() as folder:
    tab.click("Start your own night")
    check_every_file_is_added_or_named(tab, folder)
    check_no_file_is_lost_while_it_is_being_read(tab, folder)
    check_an_unreadable_file_before_a_good_one(tab, folder)
