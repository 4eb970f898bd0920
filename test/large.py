#!/usr/bin/env python3
# Runs the built program on a far larger season than a club would have, and checks its choices.
import datetime, json, os, subprocess, sys

count = int(sys.argv[1]) if len(sys.argv) > 1 else 600
countries = 50


def day(number):
    return str(datetime.date(2027, 1, 1) + datetime.timedelta(days=number))


# Each festival has its own town and day, and wants its country's premiere.
places = [{"name": f"Town {n}", "within": [f"Country {n % countries}"]} for n in range(count)]
places += [{"name": f"Country {n}"} for n in range(countries)]
festivals = [
    {
        "name": f"Festival {n}",
        "first_day": day(n),
        "last_day": day(n),
        "audiences": [{"screening": f"Town {n}"}, {"online_in": [f"Country {n % countries}"]}],
        "ages_on": day(0),
        "premiere_in": [f"Country {n % countries}"],
        "categories": [{"name": "Teens", "min_age": 13}, {"name": "Juniors", "max_age": 12}],
    }
    for n in range(count)
]
film = {
    "title": "Snail",
    "running_time": "4:30",
    "makers": [{"name": f"Maker {n}", "born": "2016-02-29"} for n in range(30)],
    "adult_jobs": [],
    "past_showings": [],
    "planned_showings": [{"name": "Posting", "date": day(0), "audience": "online"}],
}
club = {"places": places, "jobs": [], "festivals": festivals, "films": [film]}


def advise():
    return subprocess.run(
        [os.environ["PROGRAM"]], input=json.dumps(club), stdout=subprocess.PIPE, text=True, check=True
    ).stdout


def lines_under(heading):
    return report.split(f"{heading}:\n")[1].split("\n\n")[0].splitlines()


report = advise()

# Only the first festival in each country can be entered.
entered = lines_under("Enter")
assert entered == [f"  {day(n)}  Festival {n} / Juniors" for n in range(countries)], entered
last = countries - 1
assert report.endswith(f"Posting should wait until after Festival {last} ends on {day(last)}\n")

# The film is submitted everywhere, and the first festivals are over. Each has used up its country's
# premiere, and the other countries' first festivals are kept.
today = countries // 2
club["today"] = day(today)
for festival in festivals:
    festival["deadline"] = day(-1)
film["entries"] = [
    {"festival": f"Festival {n}", "category": "Juniors", "status": "submitted"} for n in range(count)
]
report = advise()

assert len(lines_under("Bring up to date")) == (today + 1) + 1  # the festivals, and the posting
assert lines_under("Keep") == [
    f"  {day(n)}  Festival {n} / Juniors (submitted)" for n in range(today, countries)
]
assert lines_under("Withdraw") == [
    f"  Festival {n} / Juniors, which "
    + ("the film isn't eligible for" if n % countries <= today else f"Festival {n % countries} would spoil")
    for n in range(countries, count)
]
assert "Enter:" not in report and "Leave out:" not in report
assert report.endswith(f"Posting should wait until after Festival {last} ends on {day(last)}\n")

# It was withdrawn in good time from each country's first festival, so the second ones are kept.
for entry in film["entries"][:countries]:
    entry["withdrawn_on"] = day(-1)
report = advise()

assert len(lines_under("Bring up to date")) == 1  # the posting
assert report.count(f"it was withdrawn on {day(-1)}\n") == countries - today
assert lines_under("Keep") == [
    f"  {day(n)}  Festival {n} / Juniors (submitted)" for n in range(countries, 2 * countries)
]
assert len(lines_under("Withdraw")) == count - 2 * countries
assert "Enter:" not in report and "has used up" not in report

# Those festivals' other categories are entered as well, though the film isn't eligible for them.
film["entries"] += [
    {"festival": f"Festival {n}", "category": "Teens", "status": "submitted"} for n in range(countries)
]
report = advise()

assert len(lines_under("Bring up to date")) == (today + 1) + 1
assert report.count(f"it was withdrawn on {day(-1)}\n") == countries - today
for n in range(today + 1, countries):
    assert f"  Festival {n} / Teens, which the film isn't eligible for" in lines_under("Withdraw")
    assert f"  Festival {n} on {day(n)} would spoil" in lines_under("Clashes")
