// The dates of updates.
import time
import server/scenarios { checkpoint, move_clock, read_file_bytes, run_command }
import ../main { bad_dates, failure, files_of, output_of, with_machine, with_map }

test "a dated update's report has its date, in the history too" with scenarios {
  with_map(() => {
    cut = output_of("update map road --date 2020-06-30")
    loaded = output_of("load map - --date 2020-06-30", "P1 1 1 0")
    expect cut.starts_with("update 2 on 2020-06-30: 1 cleared, 0 grown, 27 forested\nsplit ")
    expect loaded == "update 3 on 2020-06-30: 1 cleared, 0 grown, 26 forested\narea 1 17 -> 16\n"
    expect output_of("history map --from 2") == cut + loaded
  })
}

test "edits that change nothing record no date" with scenarios {
  with_map(() => {
    expect output_of("update map woods --date 2026-01-01") == "no change\n"
    expect output_of("update map road").starts_with("update 2: ")
    expect output_of("update map planting --date 2020-02-29").starts_with("update 3 on ")
    expect output_of("update map planting --date 2026-12-31") == "no change\n"
    expect output_of("update map fire --date 2020-03-01").starts_with("update 4 on ")
  })
}

test "a malformed date, or a day that the calendar lacks, is a bad argument" with scenarios {
  with_map(() => {
    for date in bad_dates + ["20200630"] {
      expect run_command("update map road --date {date}").exit_code == 2
      expect run_command("load map - --date {date}", input: "P1 1 1 0").exit_code == 2
    }
  })
}

test "after a dated update, an earlier date or none is refused, even for no change" with scenarios {
  with_map(() => {
    _ = output_of("update map road --date 2020-06-30")
    pages = read_file_bytes("map/pages")
    for command in ["update map road", "update map fire", "load map -"] {
      for option in ["", " --date 2020-06-29", " --date 2019-12-31"] {
        expect run_command(command + option, input: "P1 1 1 1")
          == failure(1, "this map's updates need a date of 2020-06-30 or later")
      }
    }

    expect read_file_bytes("map/pages") == pages
  })
}

test "a mistyped year is refused, and the true date is still accepted" with scenarios {
  with_machine([], () => {
    expect output_of("create hill 8 1 --tile 2") == ""
    expect run_command("update hill --date 2202-01-10", input: "grow 0 0 8 1\n")
      == failure(1, "2202-01-10 is in the future")
    expect output_of("update hill --date 2022-01-10", "grow 0 0 8 1\n")
      == "update 1 on 2022-01-10: 0 cleared, 8 grown, 8 forested\nappeared 1\narea 1 0 -> 8\n"

    future = failure(1, "2202-02-01 is in the future")
    expect run_command("load hill - --date 2202-02-01", input: "P1\n8 1\n1 1 1 1 1 1 1 1\n")
      == future
    expect output_of("load hill - --date 2022-02-01", "P1\n8 1\n1 1 0 1 1 1 1 1\n") == """
      update 2 on 2022-02-01: 1 cleared, 0 grown, 7 forested
      split 1 -> 1 2
      area 1 8 -> 5
      area 2 0 -> 2

      """
    expect run_command("restore hill 1 --date 2202-02-01") == future
    expect output_of("restore hill 2202-02-01 --date 2022-02-01") == "no change\n"
    expect output_of("restore hill 1 --date 2022-02-01") == """
      update 3 on 2022-02-01: 0 cleared, 1 grown, 8 forested
      merged 1 2 -> 1
      area 1 5 -> 8
      area 2 2 -> 0

      """
  })
}

// Sets the machine's clock to a time in UTC.
fn set_clock(to: Str) {
  move_clock((time.parse(to) else panic("it's a time")) - Moment.from_ms(checkpoint().at))
}

test "all day long, tomorrow is the last date that's accepted, even for no change" with scenarios {
  command =
    each("update map road", "update map woods", "load map -", "restore map 0", "restore map 1")
  with_map(() => {
    set_clock(each("2027-12-31T00:00:00Z", "2027-12-31T23:59:00Z"))
    files = files_of("map")
    for date in ["2028-01-02", "2028-02-01", "2029-01-01", "9999-12-31"] {
      expect run_command("{command} --date {date}", input: "P1 1 1 0")
        == failure(1, "{date} is in the future")
    }

    expect files_of("map") == files
    _ = output_of("{command} --date 2028-01-01", "P1 1 1 0")
  })
}

test "a map whose last date is in the future can be updated on that date alone" with scenarios {
  with_map(() => {
    set_clock("2032-02-01T12:00:00Z")
    _ = output_of("update map road --date 2032-02-01")
    set_clock("2027-01-09T12:00:00Z")
    for date in ["2032-01-31", "2032-02-02"] {
      expect run_command("update map fire --date {date}") == failure(1, "{date} is in the future")
    }

    expect run_command("update map fire --date 2027-01-09")
      == failure(1, "this map's updates need a date of 2032-02-01 or later")
    for command in ["update map fire", "load map -", "restore map 1"] {
      expect output_of("{command} --date 2032-02-01", "P1 1 1 1").contains(" on 2032-02-01: ")
    }
  })
}
