// The order that updates' dates have to keep.
import time { Date }

// An update can't follow the map's latest, which has this date.
pub data OutOfOrder { latest: Date }

// `latest` is the date of the map's last update, and `date` is the next one's.
pub fn check_order(latest: Date?, date: Date?) {
  claim succeeds == (latest is none or is_in_order(latest, date))

  if latest is some(known) and not (date is some(given) and given >= known) {
    fail OutOfOrder { latest: known }
  }
}

// Whether both are dates, and the second isn't earlier in the calendar.
pub spec fn is_in_order(first: Date?, second: Date?) -> Bool {
  first is some(a) and second is some(b) and (a.year, a.month, a.day) <= (b.year, b.month, b.day)
}
