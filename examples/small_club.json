{
  "today": "2027-02-10",
  "places": [
    {"name": "UK"},
    {"name": "London", "within": ["UK"]},
    {"name": "Leeds", "within": ["UK"]}
  ],
  "jobs": ["animation", "editing"],
  "festivals": [
    {"name": "London Young Reels", "first_day": "2027-05-14", "last_day": "2027-05-16",
     "audiences": [{"screening": "London"}], "ages_on": "2027-01-01", "premiere_in": ["UK"],
     "categories": [{"name": "Under 12s", "max_age": 11, "adults_may_do": {"only": ["editing"]}}]},
    {"name": "Leeds Clay Day", "first_day": "2027-03-20", "last_day": "2027-03-20",
     "audiences": [{"screening": "Leeds"}], "ages_on": "2026-08-31",
     "categories": [{"name": "Primary", "max_time": "5:00"}]},
    {"name": "Web Shorts", "deadline": "2027-06-30",
     "first_day": "2027-09-01", "last_day": "2027-09-30",
     "audiences": ["online"], "ages_on": "2027-09-01", "categories": [{"name": "Open"}]}
  ],
  "films": [
    {
      "title": "The Snail Race",
      "running_time": "4:30",
      "makers": [{"name": "Ada", "born": "2015-06-15"}],
      "adult_jobs": ["editing"],
      "past_showings": [],
      "planned_showings": [{"name": "Video site", "date": "2027-04-01", "audience": "online"}],
      "entries": [
        {"festival": "London Young Reels", "category": "Under 12s", "status": "selected"},
        {"festival": "Leeds Clay Day", "category": "Primary", "status": "submitted",
         "withdrawn_on": "2027-02-01"}
      ]
    }
  ]
}
