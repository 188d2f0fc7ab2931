#!/usr/bin/env python3
"""Reads the built program's SVG as a player would, and checks that nothing appears, vanishes or jumps."""
import os
import re
import subprocess
import xml.etree.ElementTree as ET
from collections import defaultdict
from itertools import product

SVG = "{http://www.w3.org/2000/svg}"


def numbers(text):
    return [float(number) for number in re.findall(r"-?\d*\.?\d+", text)]


def keys(animation):
    times = [float(time) for time in animation.get("keyTimes").split(";")]
    values = animation.get("values").split(";")
    assert len(times) == len(values)
    assert times[0] == 0 and times[-1] == 1 and times == sorted(set(times))
    return times, values


def same_corners(first, last):
    """A beam may come home end for end, with its corners in another order. Pixels are rounded to 0.1."""
    a, b = (list(zip(found[::2], found[1::2])) for found in (numbers(first), numbers(last)))
    return len(a) == len(b) and all(
        any(abs(x - u) < 0.11 and abs(y - v) < 0.11 for u, v in b) for x, y in a
    )


def check_loop_closes(root):
    durations = set()
    for parent in root.iter():
        for animation in parent:
            if not animation.tag.startswith(SVG + "animate"):
                continue
            durations.add(animation.get("dur"))
            assert animation.get("repeatCount") == "indefinite"
            _, values = keys(animation)
            name, first, last = animation.get("attributeName"), values[0], values[-1]
            assert name in ("d", "fill", "transform") or (name, parent.tag) == ("display", SVG + "use")

            # A viewer that doesn't animate shows the first frame.
            assert parent.get(name) in (first, f"{animation.get('type')}({first})")
            if animation.get("type") == "rotate":
                assert abs((float(last) - float(first) + 90) % 180 - 90) < 0.11, (first, last)
            elif name == "fill":
                assert all(abs(a - b) <= 1 for a, b in zip(bytes.fromhex(first[1:]), bytes.fromhex(last[1:])))
            elif name != "display":
                assert same_corners(first, last), (first, last)
            if name == "d":
                assert len({re.sub(r"[^A-Z]", "", value) for value in values}) == 1
    assert len(durations) <= 1


def check_each_thing_is_shown_once(root):
    # For each thing, how the number of its displayed uses changes at each time.
    changes = {"#" + group.get("id"): defaultdict(int) for group in root.iter() if "-thing-" in group.get("id", "")}
    for use in root.findall(SVG + "use"):
        times, values = keys(use[0]) if len(use) else ([0], [use.get("display")])
        was_shown = False
        for time, value in zip(times, values):
            changes[use.get("href")][time] += (value == "inline") - was_shown
            was_shown = value == "inline"
    assert changes
    for thing, by_time in changes.items():
        assert by_time.pop(0) == 1 and not any(by_time.values()), thing


LONG = "동해물과 백두산이 마르고 닳도록 하느님이 보우하사 우리나라 만세 무궁화 삼천리 화려강산 대한사람 대한으로 길이 보전하세"
RESTS = [[], ["--rest", "1"], ["--rest", "4.5"], ["--rest", "60"]]
for words, rest in product(["", "곰", "곰 문", "아 우 어 오", "쀍 이 안녕하세요", LONG], RESTS):
    svg = subprocess.run([os.environ["PROGRAM"], *rest, *words.split()], check=True, capture_output=True).stdout
    root = ET.fromstring(svg)
    assert not list(root.iter(SVG + "text")) and not list(root.iter(SVG + "script"))
    check_loop_closes(root)
    check_each_thing_is_shown_once(root)
