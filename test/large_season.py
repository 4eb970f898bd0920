#!/usr/bin/env python3
# Runs the built program on a far larger season than a club would have, and checks its choices.
import sys
from program import advise, day

count = int(sys.argv[1]) if len(sys.argv) > 1 else 600
countries = 50
today = countries // 2  # in the scenes that have a date

last = countries - 1
posting_waits = f"Posting should wait until after Festival {last} ends on {day(last)}\n"


# Each festival has its own town and day, and wants its country's premiere.
def club_before_the_season():
    places = [{"name": f"Town {n}", "within": [f"Country {n % countries}"]} for n in range(count)]
    places += [{"name": f"Country {n}"} for n in range(countries)]
    festivals = [
        {
            "name": f"Festival {n}",
            "first_day": day(n),
            "last_day": day(n),
            "audiences": [{"screening": f"Town {n}"}, {"online_in": [f"Country {n % countries}"]}],
            "ages_on": day(0),
            "premiere_in": [f"Country {n % countries}"],
            "categories": [{"name": "Teens", "min_age": 13}, {"name": "Juniors", "max_age": 12}],
        }
        for n in range(count)
    ]
    film = {
        "title": "Snail",
        "running_time": "4:30",
        "makers": [{"name": f"Maker {n}", "born": "2016-02-29"} for n in range(30)],
        "adult_jobs": [],
        "past_showings": [],
        "planned_showings": [{"name": "Posting", "date": day(0), "audience": "online"}],
    }
    return {"places": places, "jobs": [], "festivals": festivals, "films": [film]}


# Every festival has closed, the first ones are over, and the film has these entries.
def club_today(entries):
    club = club_before_the_season()
    club["today"] = day(today)
    for festival in club["festivals"]:
        festival["deadline"] = day(-1)
    club["films"][0]["entries"] = entries
    return club


def submitted(category, festivals):
    return [
        {"festival": f"Festival {n}", "category": category, "status": "submitted"} for n in festivals
    ]


# It was submitted everywhere, and withdrawn in good time from each country's first festival.
def withdrawn_from_the_first():
    first = submitted("Juniors", range(countries))
    rest = submitted("Juniors", range(countries, count))
    return [{**entry, "withdrawn_on": day(-1)} for entry in first] + rest


def lines_under(heading, report):
    return report.split(f"{heading}:\n")[1].split("\n\n")[0].splitlines()


# Only the first festival in each country can be entered.
def check_with_no_entries():
    report = advise(club_before_the_season()).report

    entered = lines_under("Enter", report)
    assert entered == [f"  {day(n)}  Festival {n} / Juniors" for n in range(countries)], entered
    assert report.endswith(posting_waits)


# Each festival that has begun has used up its country's premiere, and the other countries' first
# festivals are kept.
def check_submitted_everywhere():
    report = advise(club_today(submitted("Juniors", range(count)))).report

    # The festivals that have begun are listed, and the posting.
    assert len(lines_under("Bring up to date", report)) == (today + 1) + 1
    assert lines_under("Keep", report) == [
        f"  {day(n)}  Festival {n} / Juniors (submitted)" for n in range(today, countries)
    ]
    assert lines_under("Withdraw", report) == [
        f"  Festival {n} / Juniors, which the film isn't eligible for"
        if n % countries <= today
        else f"  Festival {n} / Juniors, which Festival {n % countries} would spoil"
        for n in range(countries, count)
    ]
    assert "Enter:" not in report and "Leave out:" not in report
    assert report.endswith(posting_waits)


# No premiere is used up, so each country's second festival is kept.
def check_withdrawn_from_the_first():
    report = advise(club_today(withdrawn_from_the_first())).report

    assert len(lines_under("Bring up to date", report)) == 1  # the posting
    assert report.count(f"it was withdrawn on {day(-1)}\n") == countries - today
    assert lines_under("Keep", report) == [
        f"  {day(n)}  Festival {n} / Juniors (submitted)" for n in range(countries, 2 * countries)
    ]
    assert len(lines_under("Withdraw", report)) == count - 2 * countries
    assert "Enter:" not in report and "has used up" not in report


# The first festivals' other categories are entered instead, though the film isn't eligible for them.
def check_entered_again_after_withdrawing():
    entries = withdrawn_from_the_first() + submitted("Teens", range(countries))
    report = advise(club_today(entries)).report

    assert len(lines_under("Bring up to date", report)) == (today + 1) + 1
    assert report.count(f"it was withdrawn on {day(-1)}\n") == countries - today
    withdraw, clashes = lines_under("Withdraw", report), lines_under("Clashes", report)
    for n in range(today + 1, countries):
        assert f"  Festival {n} / Teens, which the film isn't eligible for" in withdraw
        assert f"  Festival {n} on {day(n)} would spoil" in clashes


check_with_no_entries()
check_submitted_everywhere()
check_withdrawn_from_the_first()
check_entered_again_after_withdrawing()
