#!/usr/bin/env python3
"""Prints into a real pipe and onto a narrow terminal, and checks that no file is touched."""
from pathlib import Path

from terminal import Terminal, print_sheet

MAP = str(Path(__file__).resolve().parent.parent / "maps" / "kelapa-bay.map")
folder = Path("printing")
folder.mkdir()
PROPOSALS = str(folder / "proposals.json")


def files():
    """The folder's own time would show even a file that was made and then removed."""
    times = {path: path.stat().st_mtime_ns for path in [folder, *folder.iterdir()]}
    return times, {path: path.read_bytes() for path in folder.iterdir()}


before = files()
for missing in [PROPOSALS, str(folder / "typo" / "proposals.json")]:
    refused = print_sheet(MAP, missing)
    assert (refused.returncode, refused.stdout) == (1, b""), refused
    assert b"can't read the proposals" in refused.stderr, refused
    assert files() == before

table = Terminal(MAP, PROPOSALS)
table.press("", "Kelapa")
table.press("ndf\reag\r", "beacon")
table.quit()

before = files()
piped = print_sheet(MAP, PROPOSALS)
assert (piped.returncode, piped.stderr) == (0, b""), piped
assert (
    b"\n  north-west of the sight line through the radio mast and the white cliff, and"
    b"\n  north-east of the sight line through the channel beacon and the mosque.\n"
) in piped.stdout

# The terminal itself turns each newline into CR LF.
shown = Terminal("--print", MAP, PROPOSALS, columns=40).finish()
assert shown.replace(b"\r\n", b"\n") == piped.stdout and b"\x1b" not in shown
assert files() == before
