// The dates that an update may have.
import time { Date }
import ./refusal { Refused }

// `latest` is the date of the map's last update, and `date` is the next one's. Tomorrow is allowed,
// since it may have begun east of UTC. So is `latest` itself, even in the future.
pub spec fn is_allowed(latest: Date?, date: Date?, now: Moment) -> Bool {
  (latest is none or is_in_order(latest, date))
    and (date == latest or not is_past_tomorrow(date, now))
}

pub fn check(latest: Date?, date: Date?, now: Moment) {
  claim succeeds == is_allowed(latest, date, now)

  if date is some(given) and date != latest and given.start_of_day() > now + 24h {
    fail Refused { reason: "{given} is in the future" }
  }

  if latest is some(known) and not (date is some(given) and given >= known) {
    fail Refused { reason: "this map's updates need a date of {known} or later" }
  }
}

// Whether both are dates, and the second isn't earlier in the calendar.
spec fn is_in_order(first: Date?, second: Date?) -> Bool {
  first is some(a) and second is some(b) and (a.year, a.month, a.day) <= (b.year, b.month, b.day)
}

spec fn is_past_tomorrow(date: Date?, now: Moment) -> Bool {
  today = now.micros().floor_div(86_400_000_000)
  date is some(day) and day.day_number() > today + 1
}
