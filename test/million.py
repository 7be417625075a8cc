#!/usr/bin/env python3
"""Writes the papers for the most pallets and cartons that are allowed, and counts the marks."""
import glob
import json
import os
import shutil
import subprocess

with open(os.path.join(os.path.dirname(__file__), "../example/shipment.json")) as file:
    shipment = json.load(file)

# The example has 70, with one shared pallet that holds 8 cartons.
shipment["containers"][0]["packages"][1]["count"] = 1 + 111_103
shipment["containers"][1]["packages"][0]["count"] += 3
with open("million.json", "w") as file:
    json.dump(shipment, file)

subprocess.run([os.environ["PROGRAM"], "write", "million.json", "out"], check=True)
marks = 0
for name in glob.glob("out/**/*marks.txt", recursive=True):
    with open(name) as file:
        marks += sum(line.startswith("- - -") for line in file)

shutil.rmtree("out")
assert marks == 1_000_000, marks
