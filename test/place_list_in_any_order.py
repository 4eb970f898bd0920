#!/usr/bin/env python3
# Times reading the list of places. 200,000 towns are added to the example in several orders, and
# each time they change nothing and take a few seconds at most.
import json, pathlib, random
from program import run

examples = pathlib.Path(__file__).parent.parent / "examples"
club = json.loads((examples / "club.json").read_text())
report = (examples / "club.txt").read_text()


def places(kind, count, within):
    return [{"name": f"{kind} {n}", "within": within(n)} for n in range(count)]


def orders(listed):
    yield "as listed", listed
    yield "backward", listed[::-1]
    yield "by name", sorted(listed, key=lambda place: place["name"])
    yield "shuffled", random.Random(1).sample(listed, len(listed))


def run_with_places(label, extra):
    done = run({**club, "places": club["places"] + extra})
    assert done.seconds < 5, f"{label}: {done.seconds:.1f} s"
    return done.exit_code, done.report, done.errors


towns = places("Town", 200_000, lambda n: [f"County {n % 10_000}"])
counties = places("County", 10_000, lambda n: [])
for order, listed in orders(towns + counties):
    assert run_with_places(f"towns and counties, {order}", listed) == (0, report, ""), order

# The counties are in overlapping regions, inside one that the festivals care about.
counties = places("County", 10_000, lambda n: [f"Country {n % 50}", f"Valley {n % 49}"])
regions = places("Country", 50, lambda n: ["Europe"]) + places("Valley", 49, lambda n: [])
for order, listed in orders(towns + counties + regions):
    assert run_with_places(f"nested regions, {order}", listed) == (0, report, ""), order

# A circle is found as quickly, and the first place that's in it or within it is named.
counties = places("County", 9_999, lambda n: []) + [{"name": "County 9999", "within": ["County 9999"]}]
for order, listed in orders(towns + counties):
    first = next(place["name"] for place in listed if place["within"] == ["County 9999"])
    error = f'eligibility: the regions around "{first}" contain each other in a circle\n'
    assert run_with_places(f"a circle, {order}", listed) == (1, "", error), order
