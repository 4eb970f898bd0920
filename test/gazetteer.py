#!/usr/bin/env python3
# Adds a whole gazetteer to the example. In any order, it changes nothing and takes a few seconds.
import json, os, pathlib, random, resource, subprocess

examples = pathlib.Path(__file__).parent.parent / "examples"
club = json.loads((examples / "club.json").read_text())
report = (examples / "club.txt").read_text()


def places(kind, count, within):
    return [{"name": f"{kind} {n}", "within": within(n)} for n in range(count)]


def orders(listed):
    yield "as listed", listed
    yield "backward", listed[::-1]
    yield "by name", sorted(listed, key=lambda place: place["name"])
    yield "shuffled", random.Random(1).sample(listed, len(listed))


# It goes by processor time, which a busy machine hardly changes.
def run(label, extra):
    before = resource.getrusage(resource.RUSAGE_CHILDREN).ru_utime
    source = json.dumps({**club, "places": club["places"] + extra})
    done = subprocess.run([os.environ["PROGRAM"]], input=source, capture_output=True, text=True)
    seconds = resource.getrusage(resource.RUSAGE_CHILDREN).ru_utime - before
    assert seconds < 5, f"{label}: {seconds:.1f} s"
    return done.returncode, done.stdout, done.stderr


towns = places("Town", 200_000, lambda n: [f"County {n % 10_000}"])
counties = places("County", 10_000, lambda n: [])
for order, listed in orders(towns + counties):
    assert run(f"towns and counties, {order}", listed) == (0, report, ""), order

# The counties are in overlapping regions, inside one that the festivals care about.
counties = places("County", 10_000, lambda n: [f"Country {n % 50}", f"Valley {n % 49}"])
regions = places("Country", 50, lambda n: ["Europe"]) + places("Valley", 49, lambda n: [])
for order, listed in orders(towns + counties + regions):
    assert run(f"nested regions, {order}", listed) == (0, report, ""), order

# A circle is found as quickly, and the first place that's in it or within it is named.
counties = places("County", 9_999, lambda n: []) + [{"name": "County 9999", "within": ["County 9999"]}]
for order, listed in orders(towns + counties):
    first = next(place["name"] for place in listed if place["within"] == ["County 9999"])
    error = f'eligibility: the regions around "{first}" contain each other in a circle\n'
    assert run(f"a circle, {order}", listed) == (1, "", error), order
