{
  "places": [
    {"name": "Europe"},
    {"name": "UK", "within": ["Europe"]},
    {"name": "Bristol", "within": ["UK"]},
    {"name": "London", "within": ["UK"]},
    {"name": "Leeds", "within": ["UK"]},
    {"name": "Zagreb", "within": ["Europe"]}
  ],
  "jobs": ["story", "modelling", "animation", "camera", "editing", "music"],
  "festivals": [
    {
      "name": "London Young Reels",
      "first_day": "2027-05-14", "last_day": "2027-05-16",
      "audiences": [{"screening": "London"}],
      "ages_on": "2027-01-01",
      "premiere_in": ["UK"],
      "categories": [
        {"name": "Under 12s", "max_age": 11, "max_time": "5:00",
         "adults_may_do": {"only": ["camera", "editing"]}},
        {"name": "Teens", "min_age": 12, "max_age": 17, "age_of": "oldest_maker"}
      ]
    },
    {
      "name": "Leeds Clay Day",
      "first_day": "2027-03-20", "last_day": "2027-03-20",
      "audiences": [{"screening": "Leeds"}],
      "ages_on": "2026-08-31",
      "categories": [
        {"name": "Primary", "max_age": 11, "adults_may_do": {"anything_except": ["animation"]}}
      ]
    },
    {
      "name": "Zagreb Junior",
      "first_day": "2027-09-08", "last_day": "2027-09-12",
      "audiences": [{"screening": "Zagreb"}, {"online_in": ["Europe"]}],
      "ages_on": "2027-09-01",
      "premiere_in": ["Zagreb"],
      "categories": [
        {"name": "First Look", "max_age": 14, "premiere_in": ["World"]},
        {"name": "Panorama", "max_age": 14, "min_time": "1:00", "max_time": "10:00"}
      ]
    }
  ],
  "films": [
    {
      "title": "The Snail Race",
      "running_time": "4:30",
      "makers": [{"name": "Ada", "born": "2015-06-15"}, {"name": "Ben", "born": "2017-03-01"}],
      "adult_jobs": ["editing"],
      "past_showings": [{"name": "Class preview", "date": "2026-12-11", "audience": "private"}],
      "planned_showings": [
        {"name": "Parents' link", "date": "2027-01-20", "audience": "private"},
        {"name": "Library evening", "date": "2027-02-12", "audience": {"screening": "Bristol"}},
        {"name": "Video site", "date": "2027-04-01", "audience": "online"}
      ]
    },
    {
      "title": "Moon Cheese",
      "running_time": "6:10",
      "makers": [{"name": "Cleo", "born": "2014-11-02"}],
      "adult_jobs": ["music"],
      "past_showings": [
        {"name": "Winter fair", "date": "2026-12-05", "audience": {"screening": "Bristol"}}
      ]
    }
  ]
}
