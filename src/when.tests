import system { FakeDisk }
import ./grid { Cell, TileSpan }
import ./helpers/maps { apply_lines, create_map, open_map }

with Fs, Disk, FileInfo, FileControl = FakeDisk.new()

expect When.read("0") == :number(0) and When.read("007") == :number(7)
expect When.read("2020-02-29") == :date(Date { year: 2020, month: 2, day: 29 })
expect When.read(each("", "-1", "+1", " 1", "1.0", "2021-02-29", "2020-6-30", "now")) is none

fn day(number: Int) -> Date { Date.from_day_number(number) }

type Few = Int where 0 <= it <= 3
type Gaps = List<Few> where it.size <= 12

test "a date means the last update that's dated on or before it" (undated: Few, gaps: Gaps) {
  create_map(20, 1, 8)
  var dates = List<Date?>.filled(undated, none)
  for at in 0..gaps.size { dates.push(day(gaps[..=at].sum())) }
  for x, date in dates { _ = apply_lines("grow {x} 0", date) }

  map = open_map(:reading)
  for asked in -1..gaps.sum() + 2 {
    when = When.date(day(asked))
    match dates.find_last_where(date => date is some(observed) and observed <= day(asked)) {
      some(index) => expect when.view(map).totals.updates == index + 1
      none => expect when.view(map) fails Refused { .. }
    }
  }
}

test "looking back at a cell reads few pages, with 1,024 tiles and 300 updates to its own" {
  set_time_limit(120s)
  create_map(64, 64, 2)
  for number in 0..=300 {
    lines = if number % 2 == 1 {
      "clear 9 9"
    } else if number > 0 {
      "grow 9 9"
    } else {
      "grow 0 0 64 64"
    }

    _ = apply_lines(lines, day(number))
  }

  for number in [0, 1, 150, 299] {
    before = Disk.read_at.calls.size
    map = open_map(:reading)
    seen = When.date(day(number)).view(map)
    expect seen.tiles_in(TileSpan { left: 4, top: 4, right: 6, bottom: 5 }).size == 2
    expect (seen.patch_at(Cell { x: 9, y: 9 }) == 1) == (number % 2 == 0)
    expect seen.existing_patch(1).area == 4096 - number % 2
    expect Disk.read_at.calls.size - before < 50
  }
}
