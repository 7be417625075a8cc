#!/usr/bin/env python3
"""Writes the papers for a million packages of the largest size, and adds up their volumes."""
import glob
import json
import os
import re
import shutil
import subprocess

with open(os.path.join(os.path.dirname(__file__), "../example/shipment.json")) as file:
    shipment = json.load(file)

first, second = shipment["containers"]
for package in first["packages"] + second["packages"]:
    package["size_cm"] = [2000, 2000, 2000]
for carton in first["packages"][1]["packages"]:
    carton["size_cm"] = [1000, 1000, 1000]  # The eight of them fill the shared pallet exactly.

# The example has 70 pallets and cartons, of which 3 and 19 are directly in its containers.
second["packages"][0]["count"] += 999_930
first["capacity_litres"] = 3 * 8_000_000
second["capacity_litres"] = 999_949 * 8_000_000
shipment["charges"][0]["split"] = "volume"
shipment["charges"][2]["split"] = "weight_or_volume"
with open("bulky.json", "w") as file:
    json.dump(shipment, file)

subprocess.run([os.environ["PROGRAM"], "write", "bulky.json", "out"], check=True)


def volumes(pattern):
    papers = [open(name).read() for name in sorted(glob.glob(f"out/{pattern}"))]
    return [int(re.sub("[,.]", "", re.search(r"\nVolume +(\S+)  m3\n", paper)[1])) for paper in papers]


alder, birch = 999_950 * 8_000_000 + 5_000_000, 8_000_000 + 3_000_000
for paper in ["invoice", "packing-list", "customs"]:
    assert volumes(f"customers/*/{paper}.txt") == [alder, birch], paper
assert volumes("forwarder/manifest-*.txt") == [first["capacity_litres"], second["capacity_litres"]]
assert volumes("forwarder/summary.txt") == [alder + birch]

sizes = 0
for name in glob.glob("out/**/*marks.txt", recursive=True):
    with open(name) as file:
        sizes += sum(line.startswith("Size ") for line in file)

shutil.rmtree("out")
assert sizes == 1_000_000 - 40, sizes  # The cartons on Alder's own pallets have none.
