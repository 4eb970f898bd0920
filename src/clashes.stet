// Tests showings that haven't happened yet against the premiere conditions of a film's entries.

import time { Date }
import ./festivals { Entry, Festival }
import ./places { Atlas }
import ./showings { Audience, Showing }

// The film may be shown on any day of a festival, so it has to stay unseen through the last one.
pub spec fn spoils(date: Date, audience: Audience, entry: Entry, atlas: Atlas) -> Bool {
  date <= entry.festival.last_day and entry.excludes(audience, atlas)
}

// For the same reason, a festival's own showings count from its first day.
pub spec fn disqualifies(festival: Festival, entry: Entry, atlas: Atlas) -> Bool {
  festival.name != entry.festival.name
    and any audience in festival.audiences { spoils(festival.first_day, audience, entry, atlas) }
}

// The area whose premiere the entry would lose to this showing, if any.
pub fn lost_to_showing(showing: Showing, entry: Entry, atlas: Atlas) -> Text? {
  claim (result is not none) == spoils(showing.date, showing.audience, entry, atlas)
  claim if result is some(area) { entry.loses(area, showing.audience, atlas) }

  if showing.date > entry.festival.last_day { return none }
  entry.premiere_lost_to(showing.audience, atlas)
}

// The area whose premiere the entry would lose if this festival showed the film, if any.
pub fn lost_to_festival(festival: Festival, entry: Entry, atlas: Atlas) -> Text? {
  claim (result is not none) == disqualifies(festival, entry, atlas)
  claim if result is some(area) {
    any audience in festival.audiences { entry.loses(area, audience, atlas) }
  }

  if festival.first_day > entry.festival.last_day { return none }
  entry.premiere_lost_at(festival, atlas)
}

pub data Loss { entry: Entry, area: Text }

// What one showing or one festival would spoil. With no losses, it's harmless.
pub data ShowingRisk { showing: Showing, losses: List<Loss> }
pub data FestivalRisk { festival: Festival, losses: List<Loss> }

// Tests a planned showing against each of the entries.
pub fn showing_risk(showing: Showing, entries: [Entry], atlas: Atlas) -> ShowingRisk {
  claim result.showing == showing
  claim result.losses.map(loss => loss.entry)
    == entries.filter(entry => spoils(showing.date, showing.audience, entry, atlas))
  claim every loss in result.losses { loss.entry.loses(loss.area, showing.audience, atlas) }

  losses =
    entries.filter_map(entry => Loss { entry, area: try lost_to_showing(showing, entry, atlas) })
  ShowingRisk { showing, losses }
}

// Tests a festival's showings against each of the entries.
pub fn festival_risk(festival: Festival, entries: [Entry], atlas: Atlas) -> FestivalRisk {
  claim result.festival == festival
  claim result.losses.map(loss => loss.entry)
    == entries.filter(entry => disqualifies(festival, entry, atlas))
  claim every loss in result.losses {
    any audience in festival.audiences { loss.entry.loses(loss.area, audience, atlas) }
  }

  losses =
    entries.filter_map(entry => Loss { entry, area: try lost_to_festival(festival, entry, atlas) })
  FestivalRisk { festival, losses }
}
