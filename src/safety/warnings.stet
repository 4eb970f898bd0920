// Rule 4, "Warnings": no festival that the film is entered in, or could be, does harm unnoticed.

part of safety

// If such a festival would spoil an eligible category, that's listed as a clash.
pub proof fn no_festival_spoils_a_category_without_a_warning(
  season: Season,
  film: Film,
  today: Date?,
  festival: Festival,
  entry: Entry,
) {
  require season.festivals.has(festival), festival.name != entry.festival.name
  require festival.first_day <= entry.festival.last_day
  require any audience in festival.audiences { not keeps_premiere(entry, audience, season.atlas) }
  claim if season.advise_on(film, today) returns advice
      and advice.eligible.has(entry)
      and is_entered_or_open(festival, film, advice.eligible) {
    any risk in advice.festival_risks {
      risk.festival == festival and any loss in risk.losses { loss.entry == entry }
    }
  }

  every_entered_or_open_festival_is_looked_at(season, film, today)
  prove disqualifies(festival, entry, season.atlas)
    and entry.excludes_festival(festival, season.atlas)
  if season.advise_on(film, today) returns advice and advice.eligible.has(entry) {
    prove not advice.shown_by.has(festival)
    spec found = festival_risk(festival, advice.eligible, season.atlas)
    prove found.losses.map(loss => loss.entry).has(entry)
    prove any loss in found.losses { loss.entry == entry }
    prove if is_entered_or_open(festival, film, advice.eligible) {
      any risk in advice.festival_risks { risk.festival == festival }
    }

    prove every risk in advice.festival_risks {
      if risk.festival == festival { risk == found }
    }

    prove if is_entered_or_open(festival, film, advice.eligible) {
      advice.festival_risks.has(found)
    }
  }
}

// If such a festival screens somewhere that's partly in an area whose premiere an eligible category
// needs, a more exact place is asked for.
pub proof fn no_festival_is_vague_without_a_warning(
  season: Season,
  film: Film,
  today: Date?,
  festival: Festival,
  entry: Entry,
  doubt: Doubt,
) {
  require season.festivals.has(festival), festival.name == doubt.showing
  require festival.audiences.has(:screening(doubt.place))
  require entry.festival.premiere_in.has(doubt.area) or entry.category.premiere_in.has(doubt.area)
  require season.atlas.overlap(doubt.area, doubt.place)
  require not season.atlas.contains(doubt.area, doubt.place)
  claim if season.advise_on(film, today) returns advice
      and advice.eligible.has(entry)
      and is_entered_or_open(festival, film, advice.eligible) {
    advice.doubts.has(doubt)
  }

  every_entered_or_open_festival_is_looked_at(season, film, today)
  if season.advise_on(film, today) returns advice and advice.eligible.has(entry) {
    spec judged = without_own_showings(film, advice.shown_by)
    spec in_play = advice.festival_risks.map(risk => risk.festival)
    prove if advice.shown_by.has(festival) or in_play.has(festival) {
      find_doubts(judged, advice.shown_by, in_play, advice.eligible, season.atlas).has(doubt)
    }
  }
}

// A festival that's over can't clash any more, but then it has shown the film.
proof fn every_entered_or_open_festival_is_looked_at(season: Season, film: Film, today: Date?) {
  claim if season.advise_on(film, today) returns advice {
    every festival in season.festivals {
      if is_entered_or_open(festival, film, advice.eligible) {
        advice.shown_by.has(festival)
          or advice.festival_risks.map(risk => risk.festival).has(festival)
      }
    }
  }
}
