// How far a festival has got. Without today's date, none has begun, closed or ended.

import time { Date }
import ./festivals { Festival }

pub fn has_begun(festival: Festival, today: Date?) -> Bool {
  today is some(date) and date >= festival.first_day
}

pub fn is_closed(festival: Festival, today: Date?) -> Bool {
  has_begun(festival, today)
    or (today is some(date) and festival.deadline is some(deadline) and date > deadline)
}

pub fn is_over(festival: Festival, today: Date?) -> Bool {
  today is some(date) and date > festival.last_day
}
