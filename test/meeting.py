#!/usr/bin/env python3
"""Holds a short meeting over the practice map."""
from pathlib import Path

from terminal import Terminal

MAP = str(Path(__file__).resolve().parent.parent / "maps" / "kelapa-bay.map")

table = Terminal(MAP)
table.press("", "Kelapa")
table.press("g", "Gleaners")
table.quit()
