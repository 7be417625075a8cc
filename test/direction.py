#!/usr/bin/env python3
"""Prints every character on a paper, and lays papers out with FriBidi, as a real viewer would."""
import ctypes
import glob
import json
import os
import re
import subprocess
import sys
import unicodedata

try:
    fribidi = ctypes.CDLL("libfribidi.so.0")
except OSError:
    with open(os.environ["SKIP_FILE"], "w") as file:
        file.write("FriBidi isn't installed")
    sys.exit()

LEFT_TO_RIGHT, BY_FIRST_LETTER = 0x110, 0x40
with open(os.path.join(os.path.dirname(__file__), "../example/shipment.json")) as file:
    example = file.read()


def write(shipment, out):
    with open("in.json", "w") as file:
        json.dump(shipment, file)
    subprocess.run([os.environ["PROGRAM"], "write", "in.json", out], check=True)


def lines_of(name):
    with open(name, encoding="utf-8") as file:
        return file.read().split("\n")


def expect_in_place(line):
    """Only the characters of one word that has no ASCII may change places."""
    words = re.finditer("[^ -~]+|.", line)
    places = [word.start() for word in words for _ in word[0]]
    for direction in [LEFT_TO_RIGHT, BY_FIRST_LETTER]:
        chars = (ctypes.c_uint32 * len(line))(*map(ord, line))
        order = (ctypes.c_int * len(line))()
        assert fribidi.fribidi_log2vis(chars, len(line), ctypes.byref(ctypes.c_uint32(direction)),
                                       None, None, order, None)
        shown = [places[at] for at in order if unicodedata.category(line[at]) != "Cf"]
        assert shown == sorted(shown), ascii(line)


def translate(value, letters, words, is_text=False):
    """Turns each free text into a word of these ten letters."""
    if isinstance(value, list):
        return [translate(each, letters, words, is_text) for each in value]
    if isinstance(value, dict):
        texts = {"reference", "forwarder", "vessel", "from", "to", "invoice", "terms", "mark", "name",
                 "address", "sku", "description", "seal"} | ({"number"} if "items" in value else set())
        return {name: translate(each, letters, words, name in texts) for name, each in value.items()}
    if not is_text:
        return value
    return "".join(letters[int(digit)] for digit in f"{words.setdefault(value, len(words)):02}")


# Hebrew, Arabic, Arabic digits, Thaana, N'Ko and Adlam.
for first in [0x5D0, 0x641, 0x660, 0x780, 0x7CA, 0x1E900]:
    write(translate(json.loads(example), [chr(first + n) for n in range(10)], {}), f"out-{first}")
    for name in glob.glob(f"out-{first}/**/*.txt", recursive=True):
        for line in filter(None, lines_of(name)):
            expect_in_place(line)

# Just the characters that Unicode calls right-to-left, or Arabic digits, bring invisible ones along.
left_out = {"Cc", "Cn", "Co", "Cs", "Zl", "Zp"}
characters = [c for c in map(chr, range(0x110000))
              if unicodedata.category(c) not in left_out and not re.match("[\u202a-\u202e\u2066-\u2069]", c)]
shipment = json.loads(example)
shipment["customers"][0]["seller"]["address"] = [f"<{c}>" for c in characters]
write(shipment, "every")
address = [line[9:] for line in lines_of("every/customers/alder/invoice.txt") if "<" in line]
assert len(address) == len(characters)
for c, line in zip(characters, address):
    assert f"<{c}>" in line, ascii(c)
    assert (line != f"<{c}>") == (unicodedata.bidirectional(c) in ["R", "AL", "AN"]), ascii(c)
