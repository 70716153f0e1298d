import system { FakeDisk }
import ./edits
import ./grid { Grid }
import ./update

with Fs, Disk, FileInfo, FileControl = FakeDisk.new()

expect When.read("0") == :number(0) and When.read("007") == :number(7)
expect When.read("2020-02-29") == :date(Date { year: 2020, month: 2, day: 29 })
expect When.read(each("", "-1", "+1", " 1", "1.0", "2021-02-29", "2020-6-30", "now")) is none

fn day(number: Int) -> Date { Date.from_day_number(number) }

type Few = Int where 0 <= it <= 3
type Gaps = List<Few> where it.size <= 12

test "a date means the last update that's dated on or before it" (undated: Few, gaps: Gaps) {
  grid = Grid { width: 20, height: 1, tile_side: 8 }
  store.create("map", grid)
  var dates = List<Date?>.filled(undated, none)
  for at in 0..gaps.size { dates.push(day(gaps[..=at].sum())) }
  for x, date in dates {
    _ = update.apply(Store.open("map", :writing), edits.parse(grid, "grow {x} 0"), date)
  }

  map = Store.open("map", :reading)
  for asked in -1..gaps.sum() + 2 {
    when = When.date(day(asked))
    match dates.find_last_where(date => date is some(observed) and observed <= day(asked)) {
      some(index) => expect when.view(map).totals.updates == index + 1
      none => expect when.view(map) fails OutOfReach { .. }
    }
  }
}
