// How a command names one of a map's updates.
import time { Date }
import ./refusal { Refused }
import ./store { Store }
import ./view { View }

// A date means the last update that's dated on or before it.
pub type When = number(Size) | date(Date)

pub When is Shown {
  fn text(self) -> Text {
    match self {
      :number(number) => "{number}"
      :date(date) => "{date}"
    }
  }
}

pub When is FromText {
  misfit = "must be an update's number, or a date as YYYY-MM-DD"

  // A number that's too long to hold is past the last update, like any other.
  fn read(text: Str) -> When? {
    if text.bytes.parse_size_clamped() is some(number) { return :number(number) }
    :date(try Date.parse(text))
  }
}

pub fn When.view(self, map: Store) -> View {
  (earliest, last) = (map.past().earliest, map.totals().updates)
  limit = "the map's past is only kept from update {earliest} on"
  number = match self {
    :number(given) => given
    :date(date) => last_dated_by(map, date) else fail Refused {
      reason: "no update is dated {date} or earlier"
        + if earliest > 0 { ", and {limit}" } else { "" },
    }
  }

  if number > last { fail Refused { reason: "the map's last update is {last}" } }

  if number < earliest { fail Refused { reason: limit } }
  View.of(map, number)
}

// The updates with no date come first, from the earliest on, and the rest are in order.
fn last_dated_by(map: Store, date: Date) -> Size? {
  var low = map.past().earliest, high = map.totals().updates, found: Size? = none
  while low < high {
    middle = high - (high - low) / 2
    match View.of(map, middle).totals.date {
      some(observed) if observed > date => high = middle - 1
      some(_) => (low, found) = (middle, middle)
      none => low = middle
    }
  }

  found
}
