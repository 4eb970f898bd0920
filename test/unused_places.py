#!/usr/bin/env python3
# Times the advice on many films and festivals, which places that nothing mentions mustn't slow.
from program import advise, day

countries = 200


def town(number):
    return f"Town {number}"


def country(number):
    return f"Country {number % countries}"


# Each festival has its own town and day, and `audience` says how the nth one shows its films.
def club(towns, festivals, films, audience):
    places = [{"name": country(n)} for n in range(countries)]
    places += [{"name": town(n), "within": [country(n)]} for n in range(towns)]
    return {
        "places": places,
        "jobs": [],
        "festivals": [
            {
                "name": f"Festival {n}",
                "first_day": day(n),
                "last_day": day(n),
                "audiences": [audience(n)],
                "ages_on": day(0),
                "premiere_in": [town(n) if n % 2 else country(n)],
                "categories": [{"name": name} for name in "ABC"],
            }
            for n in range(festivals)
        ],
        "films": [
            {
                "title": f"Film {n}",
                "running_time": "4:30",
                "makers": [{"name": "Ada", "born": "2016-02-29"}],
                "adult_jobs": [],
                "past_showings": [{"name": "Fair", "date": day(-1), "audience": audience(n)}],
                "planned_showings": [{"name": "Gala", "date": day(0), "audience": audience(n + 1)}],
            }
            for n in range(films)
        ],
    }


def screened(number):
    return {"screening": town(number)}


def toured(number):
    return {"screening": country(number)}


def streamed(number):
    return {"online_in": [country(number)]}


# Towns that no showing or rule mentions change nothing, and cost no more than reading them does.
for audience in [screened, toured, streamed]:
    short = advise(club(towns=200, festivals=100, films=40, audience=audience))
    long = advise(club(towns=5000, festivals=100, films=40, audience=audience))
    assert long.report == short.report, audience.__name__
    assert long.seconds < 3 * short.seconds + 1, (
        f"{audience.__name__}: {short.seconds:.1f} s with 200 towns, {long.seconds:.1f} s with 5,000"
    )

done = advise(club(towns=5000, festivals=300, films=20, audience=streamed))
assert done.report.count("Enter:\n") == 20
assert done.seconds < 15, f"20 films took {done.seconds:.1f} s"
