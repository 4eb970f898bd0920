// Planned showings whose day has gone by. Without today's date, there are none.

import time { Date }
import ./showings { Showing }

pub fn is_overdue(planned: Showing, today: Date?) -> Bool {
  claim if today is some(date) { result == (planned.date < date) } else { not result }

  today is some(date) and planned.date < date
}

// A showing whose day has gone by is taken not to have happened, and to be planned for today.
pub fn rescheduled(planned: Showing, today: Date?) -> Showing {
  claim result.name == planned.name and result.audience == planned.audience
  claim result.date == if is_overdue(planned, today) { today } else { planned.date }

  date = today else return planned
  if is_overdue(planned, date) { Showing { ..planned, date } } else { planned }
}
