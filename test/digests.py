#!/usr/bin/env python3
"""Checks whole pictures from the built program against their digests, to catch a change that nobody meant."""
import hashlib
import os
import re
import subprocess

# The start of each picture's SHA-256, once the prefix of its ids is taken out.
WITHOUT_CARDS = {
    "": "a749a7d886f1eac4cb4cb9aa27c6dafc",
    "곰": "82928658692307aae8b0a337729ba02f",
    "눈 눈": "d16f3036e02426371084ad3c4abccf1f",
    "쀍 이 안녕하세요": "50bbdabd01b81ebd92a5f0cd416a129a",
}
WITH_CARDS = {
    "--cards": "e558acc4ef18443abc8f7b270b21f16a",
    "곰=bear": "2800949aee670bbe37753548c3a916cd",
    "눈=eye 눈=snow 비=rain 눈=bud": "d3796041ea3944bef7d81f2e8f15285d",
}


def picture(arguments):
    return subprocess.run([os.environ["PROGRAM"], *arguments], check=True, capture_output=True).stdout


for words, digest in (WITHOUT_CARDS | WITH_CARDS).items():
    svg = picture(words.split())
    assert picture(["--rest", "5.6", *words.split()]) == svg, words
    prefix = re.search(rb'id="(\w+-)soft"', svg)[1]
    assert hashlib.sha256(svg.replace(prefix, b"")).hexdigest().startswith(digest), words
