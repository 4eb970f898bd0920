#!/usr/bin/env python3
# Runs the built program on a club's films, with a list of places that's taken from a gazetteer.
import datetime, json, os, resource, subprocess

countries = 200


def day(number):
    return str(datetime.date(2027, 1, 1) + datetime.timedelta(days=number))


def town(number):
    return f"Town {number}"


def country(number):
    return f"Country {number % countries}"


# Each festival has its own town and day, and `audience` says how the nth one shows its films.
def club(towns, festivals, films, audience):
    places = [{"name": country(n)} for n in range(countries)]
    places += [{"name": town(n), "within": [country(n)]} for n in range(towns)]
    return {
        "places": places,
        "jobs": [],
        "festivals": [
            {
                "name": f"Festival {n}",
                "first_day": day(n),
                "last_day": day(n),
                "audiences": [audience(n)],
                "ages_on": day(0),
                "premiere_in": [town(n) if n % 2 else country(n)],
                "categories": [{"name": name} for name in "ABC"],
            }
            for n in range(festivals)
        ],
        "films": [
            {
                "title": f"Film {n}",
                "running_time": "4:30",
                "makers": [{"name": "Ada", "born": "2016-02-29"}],
                "adult_jobs": [],
                "past_showings": [{"name": "Fair", "date": day(-1), "audience": audience(n)}],
                "planned_showings": [{"name": "Gala", "date": day(0), "audience": audience(n + 1)}],
            }
            for n in range(films)
        ],
    }


# Returns the report and the processor time that it took, which a busy machine hardly changes.
def advise(club):
    before = resource.getrusage(resource.RUSAGE_CHILDREN).ru_utime
    report = subprocess.run(
        [os.environ["PROGRAM"]], input=json.dumps(club), stdout=subprocess.PIPE, text=True, check=True
    ).stdout
    return report, resource.getrusage(resource.RUSAGE_CHILDREN).ru_utime - before


def screened(number):
    return {"screening": town(number)}


def toured(number):
    return {"screening": country(number)}


def streamed(number):
    return {"online_in": [country(number)]}


# Towns that no showing or rule mentions change nothing, and cost no more than reading them does.
for audience in [screened, toured, streamed]:
    short_report, short_seconds = advise(club(towns=200, festivals=100, films=40, audience=audience))
    report, seconds = advise(club(towns=5000, festivals=100, films=40, audience=audience))
    assert report == short_report, audience.__name__
    assert seconds < 3 * short_seconds + 1, (
        f"{audience.__name__}: {short_seconds:.1f} s with 200 towns, {seconds:.1f} s with 5,000"
    )

report, seconds = advise(club(towns=5000, festivals=300, films=20, audience=streamed))
assert report.count("Enter:\n") == 20
assert seconds < 15, f"20 films took {seconds:.1f} s"
