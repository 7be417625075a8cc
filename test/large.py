#!/usr/bin/env python3
"""Runs a large shipment through the built program, in dollars and in yen, and adds up its papers."""
import glob
import json
import os
import re
import subprocess

CUSTOMERS, ITEMS, CONTAINERS, CARTONS_PER_RUN = 200, 100, 100, 10
party = {"name": "A Company", "address": ["1 A Street"]}
customers, charges = [], [{"name": "Documents", "amount": 999, "split": "equal"}]
containers = [{"number": f"BOX{n}", "tare_grams": 2_200_000, "packages": []} for n in range(CONTAINERS)]
expected = {"Cartons": 0, "Gross weight": 0, "Goods value": 0, "Freight": 999}

for c in range(CUSTOMERS):
    items = []
    for i in range(ITEMS):
        grams, price = 100 + 7 * i + c, 1 + i
        items.append({"sku": f"S{i}", "description": f"Part {i}", "code": f"84{i % 9}0",
                      "origin": ["CN", "VN"][i % 2], "price": price, "net_grams": grams})
        packages = containers[(c + i) % CONTAINERS]["packages"]
        if not packages or len(packages[-1]["packages"]) == 4:
            packages.append({"kind": "pallet", "tare_grams": 21_003, "packages": []})
            expected["Gross weight"] += 21_003
        packages[-1]["packages"].append({
            "kind": "carton", "count": CARTONS_PER_RUN, "tare_grams": 401,
            "goods": [{"customer": f"c{c}", "sku": f"S{i}", "quantity": 12}]})
        expected["Cartons"] += CARTONS_PER_RUN
        expected["Gross weight"] += CARTONS_PER_RUN * (401 + 12 * grams)
        expected["Goods value"] += CARTONS_PER_RUN * 12 * price
    customers.append({"id": f"c{c}", "invoice": f"I{c}", "mark": f"M{c}", "seller": party, "buyer": party,
                      "orders": [{"number": "PO-1", "items": items}]})

for container in containers:
    charges.append({"name": "Ocean freight", "amount": 1853, "container": container["number"]})
    expected["Freight"] += 1853


def read_all(pattern):
    return [open(name).read() for name in glob.glob(pattern)]


def stated(paper, figure):
    number = re.search(rf"^{figure}  +([\d,.]+)", paper, re.MULTILINE)[1]
    return int(re.sub("[,.]", "", number))


def check(currency, units):
    """`units` is how many of the currency's smallest unit make a whole one."""
    with open("large.json", "w") as file:
        json.dump({"reference": "R1", "date": "2027-01-08", "forwarder": "F", "vessel": "V", "from": "A",
                   "to": "B", "currency": currency, "customers": customers, "containers": containers,
                   "charges": charges}, file)

    program, out = os.environ["PROGRAM"], f"out-{currency}"
    subprocess.run([program, "write", "large.json", out], check=True)
    summary = subprocess.run([program, "check", "large.json"], check=True, capture_output=True, text=True)

    totals = expected | {figure: expected[figure] * units for figure in ["Goods value", "Freight"]}
    for papers in [read_all(f"{out}/customers/*/invoice.txt"), read_all(f"{out}/customers/*/customs.txt"),
                   read_all(f"{out}/forwarder/manifest-*.txt"), [summary.stdout]]:
        found = {figure: sum(stated(paper, figure) for paper in papers) for figure in totals}
        assert found == totals, (currency, found, totals)

    marks = sum(paper.count("Package    C") for paper in read_all(f"{out}/customers/*/marks.txt"))
    assert marks == expected["Cartons"], marks


check("USD", 100)
check("JPY", 1)
