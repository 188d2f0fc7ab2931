#!/usr/bin/env python3
"""Gives the built program's cards to a real XML parser, and checks that meanings come back as typed."""
import os
import re
import subprocess
import xml.etree.ElementTree as ET

SVG = "{http://www.w3.org/2000/svg}"


def run(arguments):
    return subprocess.run([os.environ["PROGRAM"], *arguments], capture_output=True)


def numbers(text):
    return [float(number) for number in re.findall(r"-?\d*\.?\d+", text)]


def check_table_fills_picture(root):
    left, top, width, height = numbers(root.get("viewBox"))
    table = root.find(SVG + "g")
    a, b, c, d, _, _ = numbers(table.get("transform"))
    reach = -float(table[0].get("x"))
    for x in (left, left + width):
        for y in (top, top + height):
            assert max(abs(x * d - y * c), abs(y * a - x * b)) / (a * d - b * c) < reach


def check_shown_as_typed(meanings):
    root = ET.fromstring(run(["곰=" + meaning for meaning in meanings]).stdout)
    [cards] = (group for group in root if group.get("id", "").endswith("-cards"))
    assert [[line.text for line in card.iter(SVG + "text")] for card in cards] == [["gom", text] for text in meanings]
    check_table_fills_picture(root)


check_shown_as_typed(["</text></svg>", "&amp; &#0; ]]> <!--", "'a'  \"b\" \\ {c};", "a\u00a0\u2028b", "Ba\u0308r", "\u202eדוב"])

# Every character of the first plane that a meaning may have, and the ends of the others. That makes
# some 3,000 rows of cards.
codes = [*range(0x20, 0x7F), *range(0xA0, 0xD800), *range(0xE000, 0xFFFE), 0x10000, 0x1FFFF, 0x10FE80, 0x10FFFF]
text = "".join(map(chr, codes)).replace("=", "")
check_shown_as_typed([f"({text[at:at + 22]})" for at in range(0, len(text), 22)])

refused = run(["곰=B".encode() + b"\xe4r"])
assert refused.returncode == 2 and b"meaning" in refused.stderr and not refused.stdout
