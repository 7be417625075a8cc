#!/usr/bin/env python3
"""Checks that many charges, each for a little of the cargo, cost about what a few shared ones do."""
import json
import os
import resource
import shutil
import subprocess

MANY = 10_000
NAMES = ["Clearance", "Handling", "Delivery"]


def describe(stakes, charges):
    """Each stake is a customer and a container, and gets one carton."""
    item = {"sku": "MUG", "description": "Mug", "code": "6912.00", "origin": "CN", "price": 2, "net_grams": 400}
    party = {"name": "A Company", "address": ["1 A Street"]}
    customers, containers = {}, {}
    for customer, container in stakes:
        customers[customer] = {"id": customer, "invoice": customer, "mark": customer, "seller": party,
                               "buyer": party, "orders": [{"number": "PO-1", "items": [item]}]}
        containers.setdefault(container, {"number": container, "tare_grams": 0, "packages": []})["packages"].append(
            {"kind": "carton", "tare_grams": 500, "goods": [{"customer": customer, "sku": "MUG", "quantity": 20}]})
    return {"reference": "R1", "date": "2027-01-09", "forwarder": "F", "vessel": "V", "from": "A", "to": "B",
            "currency": "USD", "customers": list(customers.values()), "containers": list(containers.values()),
            "charges": charges}


def run(command, shipment):
    """Returns the summary, and the seconds that the program spent computing."""
    with open("in.json", "w") as file:
        json.dump(shipment, file)
    before = resource.getrusage(resource.RUSAGE_CHILDREN).ru_utime
    folder = ["out"] if command == "write" else []
    summary = subprocess.run([os.environ["PROGRAM"], command, "in.json"] + folder, check=True,
                             stdout=subprocess.PIPE, text=True).stdout
    seconds = resource.getrusage(resource.RUSAGE_CHILDREN).ru_utime - before
    if folder:
        with open("out/forwarder/summary.txt") as file:
            summary = file.read()
        shutil.rmtree("out")
    return summary, seconds


def compare(command, stakes, limits):
    """Each stake gets three charges of its own, which are limited by these names."""
    shared = [{"name": name, "amount": 5 * len(stakes), "split": "equal"} for name in NAMES]
    own = [{"name": name, "amount": 5} | {limit: stake[limit == "container"] for limit in limits}
           for stake in stakes for name in NAMES]
    expected, usual = run(command, describe(stakes, shared))
    summary, seconds = run(command, describe(stakes, own))
    assert summary == expected, (command, limits)
    assert seconds < 1 + 3 * usual, f"{command} took {seconds:.1f} s, and not {usual:.1f} s, by {limits}"


compare("check", [(f"c{n}", "BOX") for n in range(30_000)], ["customer"])
in_one_container = [(f"c{n}", "BOX") for n in range(MANY)]
compare("write", in_one_container, ["customer"])

# The same goes for any way of limiting a charge, however the cargo is spread.
in_one_each = [(f"c{n}", f"BOX{n}") for n in range(MANY)]
of_one_customer = [("c", f"BOX{n}") for n in range(MANY)]
compare("check", in_one_container, ["customer", "container"])
compare("check", in_one_each, ["customer"])
for stakes in [in_one_each, of_one_customer]:
    compare("check", stakes, ["container"])
    compare("check", stakes, ["customer", "container"])
