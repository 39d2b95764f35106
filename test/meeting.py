#!/usr/bin/env python3
"""Holds a short meeting over the practice map."""
import json
from pathlib import Path

from terminal import Terminal

MAP = str(Path(__file__).resolve().parent.parent / "maps" / "kelapa-bay.map")

table = Terminal(MAP, "proposals.json")
table.press("", "Kelapa")
table.press("g", "Gleaners")
table.press("naf\r", "cliff")
table.press("rElders bya\x1b\x7f\r", "Elders")  # Alt-Backspace deletes the last word.
table.quit()

[proposal] = json.loads(Path("proposals.json").read_text())["proposals"]
assert proposal["name"] == "Elders", proposal
assert proposal["closures"][0]["edges"] == [{"from": "the mosque", "to": "the white cliff"}]

table = Terminal(MAP, "proposals.json")
table.press("", "Elders")
table.press("w", "year.")
table.quit()
