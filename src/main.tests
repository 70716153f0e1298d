// These tests run the real main on a simulated machine.
import sim
import time
import server/scenarios {
  CommandResult, check_all_or_nothing, check_concurrent, checkpoint, main_host, move_clock,
  read_file_bytes, run_command, start_command, write_file,
}

// Starts with a map whose one patch is two squares and a corridor, across several tiles.
fn with_map(scene: fn()) {
  files: List<(Str, [u8])> = [
    ("woods", "grow 0 0 4 4\ngrow 4 1 3 1\ngrow 7 0 3 3\n"),
    ("road", "clear 5 0 1 6\n"),
    ("planting", "grow 0 4 12 2\ngrow 8 3\n"),
    ("fire", "clear 0 0 8 6\n"),
  ]
  scenarios.run(main, autostart: false, files: files, () => {
    expect run_command("create map 12 6 --tile 4") == CommandResult {}
    expect output_of("update map woods")
      == "update 1: 0 cleared, 28 grown, 28 forested\nappeared 1\narea 1 0 -> 28\n"
    scene()
  })
}

fn output_of(command: Str, input: Str = "") -> Text {
  result = run_command(command, input: input)
  expect result.exit_code == 0 and result.stderr == ""
  result.stdout
}

fn failure(exit_code: u8, message: Str) -> CommandResult {
  CommandResult { exit_code, stderr: "forest: {message}\n" }
}

test "a road splits a patch, and regrowth joins it again" with scenarios {
  with_map(() => {
    expect output_of("update map road")
      == "update 2: 1 cleared, 0 grown, 27 forested\nsplit 1 -> 1 2\narea 1 28 -> 17\narea 2 0 -> 10\n"
    expect output_of("patches map") == "patch 1 area 17 at 0 0\npatch 2 area 10 at 7 0\n"
    expect output_of("check map") == "ok: 2 patches, 27 forested\n"
    expect output_of("at map 6 1") == "patch 2 area 10 at 7 0\n"
    expect output_of("at map 5 1") == "cleared\n"
    expect output_of("update map road") == "no change\n"

    expect output_of("update map", "grow 5 1")
      == "update 3: 0 cleared, 1 grown, 28 forested\nmerged 1 2 -> 1\narea 1 17 -> 28\narea 2 10 -> 0\n"
    expect output_of("patch map 1") == "patch 1 area 28 at 0 0\n"
    expect run_command("patch map 2") == failure(1, "patch 2 has merged or vanished")
    expect output_of("status map")
      == "width 12\nheight 6\ntile 4\nupdates 3\npatches 1\nforested 28\n"
  })
}

test "a request that doesn't suit the map changes nothing" with scenarios {
  with_map(() => {
    pages = read_file_bytes("map/pages")
    expect run_command("update map -", input: "clear 0 0\ngrow 12 0")
      == failure(1, "line 2: that isn't all inside the map")
    expect run_command("create map 5 5") == failure(1, "map exists already")
    expect run_command("at map 0 6") == failure(1, "that cell is outside the map")
    expect run_command("patch map 2") == failure(1, "there has never been a patch 2")
    expect read_file_bytes("map/pages") == pages
  })
}

test "bad arguments, missing files and damage have their own exit codes" with scenarios {
  with_map(() => {
    expect run_command("create other 0 5").exit_code == 2
    expect run_command("create other 5 5 --tile 65").exit_code == 2
    expect run_command("update map absent") == failure(2, `"absent": no such file or folder`)
    expect run_command("update absent road") == failure(1, "there's no map in absent")
    write_file("map/pages", "not a map")
    expect run_command("status map") == failure(3, "the map is damaged: page 0 is missing")
  })
}

test "the history repeats each report" with scenarios {
  with_map(() => {
    first = output_of("history map")
    later = output_of("update map road") + output_of("update map", "clear 0 0 12 6")
    expect first.starts_with("update 1: ") and later.contains("vanished 2\n")
    expect output_of("history map") == first + later
    expect output_of("history map --from 2") == later
    expect output_of("history map --from 4") == ""
  })
}

test "a report that nobody read is still in the history" with scenarios {
  with_map(() => {
    process = start_command("update map road")
    process.close_output()
    expect process.wait_for_exit(1m) == 141
    expect output_of("history map --from 2").contains("split 1 -> 1 2\n")
  })
}

test "a picture clears and grows the cells under it, and no others" with scenarios {
  with_map(() => {
    write_file("survey", "P1 3 4 000 010 000 111")
    expect output_of("load map survey --left 4") == """
      update 2: 2 cleared, 3 grown, 29 forested
      split 1 -> 1 2 3
      area 1 28 -> 19
      area 2 0 -> 9
      area 3 0 -> 1

      """
    expect run_command("load map survey --top 3")
      == failure(1, "the picture isn't all inside the map")
    expect run_command("load map road")
      == failure(1, "the picture can't be read: it isn't a PBM picture")
  })
}

test "a window shows each cell's patch, across tiles with and without forest" with scenarios {
  with_map(() => {
    _ = output_of("update map road")
    expect output_of("show map 2 1 7 4") == """
      1 1 1 . 2 2 2
      1 1 . . . 2 2
      1 1 . . . . .
      . . . . . . .

      """
    expect run_command("show map 2 1 11 1") == failure(1, "that isn't all inside the map")
  })
}

test "a dated update's report has its date, in the history too" with scenarios {
  with_map(() => {
    cut = output_of("update map road --date 2020-06-30")
    loaded = output_of("load map - --date 2020-06-30", "P1 1 1 0")
    expect cut.starts_with("update 2 on 2020-06-30: 1 cleared, 0 grown, 27 forested\nsplit ")
    expect loaded == "update 3 on 2020-06-30: 1 cleared, 0 grown, 26 forested\narea 1 17 -> 16\n"
    expect output_of("history map --from 2") == cut + loaded
  })
}

test "after a dated update, an earlier date or none is refused, even for no change" with scenarios {
  with_map(() => {
    _ = output_of("update map road --date 2020-06-30")
    pages = read_file_bytes("map/pages")
    for command in ["update map road", "update map fire", "load map -"] {
      for option in ["", " --date 2020-06-29", " --date 2019-12-31"] {
        expect run_command(command + option, input: "P1 1 1 1")
          == failure(1, "this map's updates need a date of 2020-06-30 or later")
      }
    }

    expect read_file_bytes("map/pages") == pages
  })
}

test "edits that change nothing record no date" with scenarios {
  with_map(() => {
    expect output_of("update map woods --date 2026-01-01") == "no change\n"
    expect output_of("update map road").starts_with("update 2: ")
    expect output_of("update map planting --date 2020-02-29").starts_with("update 3 on ")
    expect output_of("update map planting --date 2026-12-31") == "no change\n"
    expect output_of("update map fire --date 2020-03-01").starts_with("update 4 on ")
  })
}

test "a mistyped year is refused, and the true date is still accepted" with scenarios {
  scenarios.run(main, autostart: false, () => {
    expect output_of("create hill 8 1 --tile 2") == ""
    expect run_command("update hill --date 2202-01-10", input: "grow 0 0 8 1\n")
      == failure(1, "2202-01-10 is in the future")
    expect output_of("update hill --date 2022-01-10", "grow 0 0 8 1\n")
      == "update 1 on 2022-01-10: 0 cleared, 8 grown, 8 forested\nappeared 1\narea 1 0 -> 8\n"

    future = failure(1, "2202-02-01 is in the future")
    expect run_command("load hill - --date 2202-02-01", input: "P1\n8 1\n1 1 1 1 1 1 1 1\n")
      == future
    expect output_of("load hill - --date 2022-02-01", "P1\n8 1\n1 1 0 1 1 1 1 1\n") == """
      update 2 on 2022-02-01: 1 cleared, 0 grown, 7 forested
      split 1 -> 1 2
      area 1 8 -> 5
      area 2 0 -> 2

      """
    expect run_command("restore hill 1 --date 2202-02-01") == future
    expect output_of("restore hill 2202-02-01 --date 2022-02-01") == "no change\n"
    expect output_of("restore hill 1 --date 2022-02-01") == """
      update 3 on 2022-02-01: 0 cleared, 1 grown, 8 forested
      merged 1 2 -> 1
      area 1 5 -> 8
      area 2 2 -> 0

      """
  })
}

// Sets the machine's clock to a time in UTC.
fn set_clock(to: Str) {
  move_clock((time.parse(to) else panic("it's a time")) - Moment.from_ms(checkpoint().at))
}

test "all day long, tomorrow is the last date that's accepted, even for no change" with scenarios {
  command =
    each("update map road", "update map woods", "load map -", "restore map 0", "restore map 1")
  with_map(() => {
    set_clock(each("2027-12-31T00:00:00Z", "2027-12-31T23:59:00Z"))
    files = files_of("map")
    for date in ["2028-01-02", "2028-02-01", "2029-01-01", "9999-12-31"] {
      expect run_command("{command} --date {date}", input: "P1 1 1 0")
        == failure(1, "{date} is in the future")
    }

    expect files_of("map") == files
    _ = output_of("{command} --date 2028-01-01", "P1 1 1 0")
  })
}

test "a map whose last date is in the future can be updated on that date alone" with scenarios {
  with_map(() => {
    set_clock("2032-02-01T12:00:00Z")
    _ = output_of("update map road --date 2032-02-01")
    set_clock("2027-01-09T12:00:00Z")
    for date in ["2032-01-31", "2032-02-02"] {
      expect run_command("update map fire --date {date}") == failure(1, "{date} is in the future")
    }

    expect run_command("update map fire --date 2027-01-09")
      == failure(1, "this map's updates need a date of 2032-02-01 or later")
    for command in ["update map fire", "load map -", "restore map 1"] {
      expect output_of("{command} --date 2032-02-01", "P1 1 1 1").contains(" on 2032-02-01: ")
    }
  })
}

const bad_dates: List<Text> = [
  "2021-02-29", "1900-02-29", "2020-04-31", "2020-13-01", "2020-00-10", "2020-6-30", "2020/06/30",
  "2020-06-30T00:00:00Z", "+020-06-30", "today",
]

test "a malformed date, or a day that the calendar lacks, is a bad argument" with scenarios {
  with_map(() => {
    for date in bad_dates + ["20200630"] {
      expect run_command("update map road --date {date}").exit_code == 2
      expect run_command("load map - --date {date}", input: "P1 1 1 0").exit_code == 2
    }
  })
}

const questions: List<Text> = [
  "status map", "patches map", "patch map 1", "patch map 2", "patch map 3", "at map 9 0",
  "at map 5 1", "at map 12 0", "show map 0 0 12 6", "show map 3 1 6 4", "show map 0 0 13 1",
]

fn answers(option: Str = "") -> List<CommandResult> {
  questions.map(question => run_command(question + option))
}

test "looking back gives the answers and refusals of the time, and changes nothing" with scenarios {
  with_map(() => {
    var said: List<List<CommandResult>> = [answers()]
    for step in [
      "road --date 2019-06-30",
      "planting --date 2020-06-30",
      "fire --date 2020-06-30",
      "woods --date 2022-01-01",
    ] {
      _ = output_of("update map {step}")
      said.push(answers())
    }

    pages = read_file_bytes("map/pages")
    for index, then in said { expect answers(" --as-of {index + 1}") == then }
    expect answers(" --as-of 2019-06-30") == said[1] and answers(" --as-of 2020-06-29") == said[1]
    expect answers(" --as-of 2020-06-30") == said[3] and answers(" --as-of 9999-12-31") == said[4]
    expect read_file_bytes("map/pages") == pages and read_file_bytes("map/journal") is none
  })
}

test "update 0 is the empty map" with scenarios {
  with_map(() => {
    expect output_of("status map --as-of 0").ends_with("updates 0\npatches 0\nforested 0\n")
    expect output_of("patches map --as-of 0") == ""
    expect output_of("at map 0 0 --as-of 0") == "cleared\n"
    expect output_of("show map 0 0 2 1 --as-of 0") == ". .\n"
    expect run_command("patch map 1 --as-of 0") == failure(1, "there has never been a patch 1")
    _ = output_of("create new 5 5")
    expect output_of("status new --as-of 0") == output_of("status new")
  })
}

test "a WHEN that names no update is refused, and a malformed one is a bad argument"
    with scenarios {
  with_map(() => {
    for number in ["2", "20200630", "99999999999999999999999"] {
      expect run_command("status map --as-of {number}") == failure(1, "the map's last update is 1")
    }

    too_early = failure(1, "no update is dated 2020-06-29 or earlier")
    expect run_command("patches map --as-of 2020-06-29") == too_early
    _ = output_of("update map road --date 2020-06-30")
    expect run_command("patches map --as-of 2020-06-29") == too_early
    for when in bad_dates + ["-1", "+1", "1.0"] {
      expect run_command("status map --as-of {when}").exit_code == 2
    }
  })
}

test "three years of surveys are dated, looked back at and compared" with scenarios {
  scenarios.run(main, autostart: false, () => {
    expect output_of("create woods 9 5 --tile 2") == ""
    survey = "P1\n9 5\n111111111\n000000000\n111110011\n000000000\n110000000\n"
    expect output_of("load woods - --date 2019-06-30", survey) == """
      update 1 on 2019-06-30: 0 cleared, 18 grown, 18 forested
      appeared 1
      appeared 2
      appeared 3
      appeared 4
      area 1 0 -> 9
      area 2 0 -> 5
      area 3 0 -> 2
      area 4 0 -> 2

      """
    cuts = "clear 3 0\nclear 1 2\nclear 7 2 2 1\n"
    expect output_of("update woods --date 2020-06-30", cuts) == """
      update 2 on 2020-06-30: 4 cleared, 0 grown, 14 forested
      split 1 -> 1 5
      split 2 -> 2 6
      vanished 3
      area 1 9 -> 5
      area 2 5 -> 3
      area 3 2 -> 0
      area 5 0 -> 3
      area 6 0 -> 1

      """
    regrowth = "grow 1 2\ngrow 7 2 2 1\nclear 0 4 2 1\ngrow 8 4\n"
    expect output_of("update woods --date 2021-06-30", regrowth) == """
      update 3 on 2021-06-30: 2 cleared, 4 grown, 16 forested
      merged 2 6 -> 2
      vanished 4
      appeared 7
      appeared 8
      area 2 3 -> 5
      area 4 2 -> 0
      area 6 1 -> 0
      area 7 0 -> 2
      area 8 0 -> 1

      """
    expect run_command("update woods --date 2021-06-29", input: "clear 0 0\n")
      == failure(1, "this map's updates need a date of 2021-06-30 or later")
    expect output_of("show woods 0 0 9 5 --as-of 2020-12-31") == """
      5 5 5 . 1 1 1 1 1
      . . . . . . . . .
      6 . 2 2 2 . . . .
      . . . . . . . . .
      4 4 . . . . . . .

      """
    expect output_of("patch woods 6 --as-of 2") == "patch 6 area 1 at 0 2\n"
    expect output_of("compare woods 2019-06-30 3") == """
      compare 1 to 3: 3 cleared, 1 grown, 16 forested
      split 1 -> 1 5
      became 3 -> 7
      vanished 4
      appeared 8
      area 1 9 -> 5
      area 3 2 -> 0
      area 4 2 -> 0
      area 5 0 -> 3
      area 7 0 -> 2
      area 8 0 -> 1

      """
  })
}

test "a comparison needs two updates in order, and changes nothing" with scenarios {
  with_map(() => {
    _ = output_of("update map road --date 2020-06-30")
    pages = read_file_bytes("map/pages")
    expect output_of("compare map 0 0") == "compare 0 to 0: 0 cleared, 0 grown, 0 forested\n"
    expect output_of("compare map 2021-01-01 2020-06-30")
      == "compare 2 to 2: 0 cleared, 0 grown, 27 forested\n"
    expect output_of("compare map 0 1")
      == "compare 0 to 1: 0 cleared, 28 grown, 28 forested\nappeared 1\narea 1 0 -> 28\n"
    expect run_command("compare map 2020-06-30 1") == failure(1, "update 2 is later than update 1")
    expect run_command("compare map 1 3") == failure(1, "the map's last update is 2")
    expect run_command("compare map 2020-06-29 2").exit_code == 1
    for whens in ["1", "1 2020-02-30", "first 2", "-1 2"] {
      expect run_command("compare map {whens}").exit_code == 2
    }

    expect read_file_bytes("map/pages") == pages and read_file_bytes("map/journal") is none
  })
}

test "a mistaken update is taken back on its own date, and then the map is cleared" with scenarios {
  scenarios.run(main, autostart: false, () => {
    expect output_of("create park 8 3 --tile 2") == ""
    expect output_of("update park --date 2022-01-10", "grow 0 0 8 1\ngrow 0 2 3 1\n") == """
      update 1 on 2022-01-10: 0 cleared, 11 grown, 11 forested
      appeared 1
      appeared 2
      area 1 0 -> 8
      area 2 0 -> 3

      """
    expect output_of("update park --date 2022-02-10", "clear 2 0 1 3\ngrow 6 2 2 1\n") == """
      update 2 on 2022-02-10: 2 cleared, 2 grown, 11 forested
      split 1 -> 1 3
      appeared 4
      area 1 8 -> 5
      area 2 3 -> 2
      area 3 0 -> 2
      area 4 0 -> 2

      """
    expect run_command("restore park 1")
      == failure(1, "this map's updates need a date of 2022-02-10 or later")
    restored = output_of("restore park 2022-01-31 --date 2022-02-10")
    expect restored == """
      update 3 on 2022-02-10: 2 cleared, 2 grown, 11 forested
      merged 1 3 -> 1
      vanished 4
      area 1 5 -> 8
      area 2 2 -> 3
      area 3 2 -> 0
      area 4 2 -> 0

      """
    expect output_of("show park 0 0 8 3 --as-of 2022-02-10")
      == "1 1 1 1 1 1 1 1\n. . . . . . . .\n2 2 2 . . . . .\n"
    expect output_of("restore park 1 --date 2022-03-10") == "no change\n"
    emptied = output_of("restore park 0 --date 2022-02-11")
    expect emptied == """
      update 4 on 2022-02-11: 11 cleared, 0 grown, 0 forested
      vanished 1
      vanished 2
      area 1 8 -> 0
      area 2 3 -> 0

      """
    expect output_of("history park --from 3") == restored + emptied
    expect output_of("check park") == "ok: 0 patches, 0 forested\n"
  })
}

test "a restore that's refused, or has nothing to do, leaves the map as it was" with scenarios {
  with_map(() => {
    _ = output_of("update map road --date 2020-06-30")
    pages = read_file_bytes("map/pages")
    for when in ["3", "99999999999999999999999", "2020-06-29"] {
      refusal = run_command("restore map {when} --date 2020-06-30")
      expect refusal.exit_code == 1 and refusal == run_command("status map --as-of {when}")
    }

    for arguments in ["1", "2", "1 --date 2020-06-29", "2 --date 2020-06-29"] {
      expect run_command("restore map {arguments}")
        == failure(1, "this map's updates need a date of 2020-06-30 or later")
    }

    for arguments in ["", "-1", "+1"] + bad_dates + bad_dates.map(date => "1 --date {date}") {
      expect run_command("restore map {arguments}")
        is CommandResult { exit_code: 2, stdout: "", .. }
    }

    expect run_command("restore absent 0") == failure(1, "there's no map in absent")
    expect output_of("restore map 9999-12-31 --date 2021-01-01") == "no change\n"
    expect read_file_bytes("map/pages") == pages and read_file_bytes("map/journal") is none
  })
}

test "a restore is taken back, and a patch that had vanished gets a new identity" with scenarios {
  with_map(() => {
    _ = output_of("update map road")
    said = answers()
    expect output_of("restore map 1").contains("merged 1 2 -> 1\n")
    expect output_of("restore map 2").contains("split 1 -> 1 3\n")
    expect output_of("restore map 0").contains("vanished 1\nvanished 3\n")
    expect output_of("restore map 4").contains("appeared 4\nappeared 5\n")
    expect output_of("compare map 2 6").starts_with(
      "compare 2 to 6: 0 cleared, 0 grown, 27 forested\nbecame 1 -> 4\nbecame 2 -> 5\n"
    )
    expect output_of("restore map 2") == "no change\n"
    expect run_command("patch map 1") == failure(1, "patch 1 has merged or vanished")
    expect answers(" --as-of 2") == said
  })
}

test "a restore gives a mended patch its identity, though it had the smaller piece" with scenarios {
  with_map(() => {
    _ = output_of("update map road") + output_of("update map", "clear 0 1 5 3")
    expect output_of("restore map 1").contains("merged 1 2 -> 1\narea 1 4 -> 28\n")
    expect output_of("show map 0 0 12 6") == output_of("show map 0 0 12 6 --as-of 1")
  })
}

// Patch 3 was on the right at update 1, so its piece in the middle isn't home there.
test "a restore only favors an identity in the patch that had it" with scenarios {
  scenarios.run(main, autostart: false, () => {
    expect output_of("create row 8 1") == ""
    survey = "# first survey\r\ngrow 0 0 8 1\r\n\r\nclear 1 0 # a track\r\nclear 5 0 2 1\r\n"
    expect output_of("update row -", survey) == """
      update 1: 0 cleared, 5 grown, 5 forested
      appeared 1
      appeared 2
      appeared 3
      area 1 0 -> 1
      area 2 0 -> 3
      area 3 0 -> 1

      """
    expect output_of("load row - --left 1", "P1\n6 1\n101101\n") == """
      update 2: 1 cleared, 2 grown, 6 forested
      area 1 1 -> 2
      area 2 3 -> 2
      area 3 1 -> 2

      """
    expect output_of("load row -", "P1\n8 1\n00101111\n") == """
      update 3: 3 cleared, 2 grown, 5 forested
      merged 2 3 -> 3
      vanished 1
      appeared 4
      area 1 2 -> 0
      area 2 2 -> 0
      area 3 2 -> 4
      area 4 0 -> 1

      """
    expect output_of("restore row 1") == """
      update 4: 2 cleared, 2 grown, 5 forested
      split 3 -> 4 6
      merged 3 4 -> 4
      appeared 5
      area 3 4 -> 0
      area 4 1 -> 3
      area 5 0 -> 1
      area 6 0 -> 1

      """
    expect run_command("update row", input: "clear 3 0\ngrow 7 0 2 1\n")
      == failure(1, "line 2: that isn't all inside the map")
    expect output_of("patches row")
      == "patch 4 area 3 at 2 0\npatch 5 area 1 at 0 0\npatch 6 area 1 at 7 0\n"
    expect output_of("status row --as-of 2")
      == "width 8\nheight 1\ntile 64\nupdates 2\npatches 3\nforested 6\n"
  })
}

const state_commands: List<Text> = [
  "show map 0 0 12 6",
  "patches map",
  "history map",
  "check map",
  "show map 0 0 12 6 --as-of 1",
  "patches map --as-of 1",
]

// These rewrite pages, add pages and free pages.
test "whatever fails, an update happens whole or not at all" with scenarios {
  set_time_limit(120s)
  file = each("road", "planting", "fire")
  with_map(() => check_all_or_nothing("update map {file}", reads: state_commands))
}

test "whatever fails, a restore happens whole or not at all" with scenarios {
  set_time_limit(120s)
  with_map(() => {
    _ = output_of("update map fire") + output_of("update map planting")
    check_all_or_nothing("restore map 1", reads: state_commands)
  })
}

test "whatever fails, a map is created whole or not at all" with scenarios {
  with_map(() => check_all_or_nothing("create other 9 9", reads: ["check other"]))
}

table Concurrent | arguments: Str {
  split          | "update map road"
  join           | "update map planting"
  clear_all      | "restore map 0"
  take_back      | "restore map 1"
  list           | "patches map"
  audit          | "check map"
  look_back      | "show map 0 0 12 6 --as-of 1"
  compare        | "compare map 1 2"
}

test "two commands at once act as if one ran after the other" (
  first: Concurrent,
  second: Concurrent,
) with scenarios {
  set_time_limit(120s)
  with_map(() => check_concurrent(first.arguments, second.arguments, reads: state_commands))
}

fn files_of(name: Str) -> List<List<u8>?> {
  ["pages", "journal"].map(file => read_file_bytes("{name}/{file}"))
}

// Leaves the update in its journal, as a disk does that has no room for the pages.
fn leave_in_journal(name: Str, edits: Str) {
  main_host().edit_disk(disk => disk.max_file_size = 8000)
  expect run_command("update {name}", input: edits).stderr.contains("safe in the journal")
  main_host().edit_disk(disk => disk.max_file_size = 1 << 30)
}

fn copy_map(from: Str, to: Str) {
  for file in ["pages", "journal"] {
    if read_file_bytes("{from}/{file}") is some(stored) { write_file("{to}/{file}", stored) }
  }
}

const more_than_any_command_makes = 160

test "a command keeps to the map that it opened, whenever another takes its name" with scenarios {
  set_time_limit(120s)
  command = each("update MAP", "load MAP dot", "restore MAP 0", "history MAP", "create MAP 9 9")
  operation = each(2..=more_than_any_command_makes)
  with_map(() => {
    write_file("dot", "P1 1 1 0")
    leave_in_journal("map", "clear 5 1")
    _ = output_of("create other 5 5")
    leave_in_journal("other", "grow 0 0")
    other = files_of("other")

    copy_map("map", "undisturbed")
    expected = run_command(command.replace("MAP", "undisturbed"), input: "grow 0 5")
    (result, swap) = sim.pause_at_file_operation(
      operation,
      1m,
      () => run_command(command.replace("MAP", "map"), input: "grow 0 5"),
      _ => main_host().run_function(() => {
        io.rename("map", "moved") catch _ { panic("it's there") }
        io.rename("other", "map") catch _ { panic("it's there") }
      }),
    )

    expect swap is none or operation < more_than_any_command_makes
    if swap is none { return }
    expect files_of("map") == other
    expect result.exit_code == expected.exit_code and result.stdout == expected.stdout
    expect output_of("history moved") == output_of("history undisturbed")
    expect output_of("check moved") == output_of("check undisturbed")
  })
}

test "a long wait just says that the map is in use, once" with scenarios {
  command = each("update map road", "status map", "create map 5 5")
  with_map(() => {
    var outside: io.Lock? =
      main_host().run_function(() => io.lock("map/") catch _ { panic("it's free") })
    waiting = start_command(command)
    expect waiting.wait_for_exit(9s) is none and waiting.stderr() == ""
    expect waiting.wait_for_exit(30s) is none and waiting.stderr() == "forest: the map is in use\n"
    main_host().run_function(() => _ = outside.take())
    expect waiting.wait_for_exit(1s) is not none
  })
}

const other_pages = "the map is damaged: its journal was written for other pages"

test "the journal of a map with the same size and totals is refused" with scenarios {
  scenarios.run(main, autostart: false, () => {
    _ = output_of("create first 8 3")
    if each(true, false) { copy_map("first", "second") } else { _ = output_of("create second 8 3") }
    _ = output_of("update first", "grow 0 0 3 1") + output_of("update second", "grow 0 2 3 1")
    leave_in_journal("first", "grow 7 1")
    copy_map("first", "whole")
    write_file("second/journal", read_file_bytes("first/journal") else panic("it was left"))

    mixed = files_of("second")
    for command in ["show second 0 0 8 3", "check second", "update second", "restore second 0"] {
      expect run_command(command) == failure(3, other_pages)
    }

    expect files_of("second") == mixed
    expect output_of("update whole") == "no change\n"
    expect output_of("check whole") == "ok: 2 patches, 4 forested\n"
  })
}

// The first version of the program wrote this map, and left its third update in the journal. Don't
// write it again, since it stands for the maps that users already have.
const first_pages: [u8] = embed "first_map/pages"
const first_journal: [u8] = embed "first_map/journal"

test "a map that the first version wrote is still read, recovered and updated" with scenarios {
  files: List<(Str, [u8])> = [("map/pages", first_pages), ("map/journal", first_journal)]
  scenarios.run(main, autostart: false, files: files, () => {
    expect output_of("check map") == "ok: 2 patches, 27 forested\n"
    expect output_of("show map 0 1 12 1") == "1 1 1 1 1 . 3 3 3 3 . .\n"
    expect output_of("history map --from 2").contains("vanished 2\n")
    expect output_of("update map", "grow 5 1\ngrow 0 5").contains("merged 1 3 -> 1\nappeared 4\n")
    expect output_of("check map") == "ok: 2 patches, 29 forested\n"
  })
}

test "an older program's map can be looked at as far back as its last update" with scenarios {
  files: List<(Str, [u8])> = [("map/pages", first_pages), ("map/journal", first_journal)]
  scenarios.run(main, autostart: false, files: files, () => {
    (said, limit) = (answers(), "the map's past is only kept from update 3 on")
    expect answers(" --as-of 3") == said
    expect run_command("status map --as-of 2") == failure(1, limit)
    expect read_file_bytes("map/pages") == first_pages
    expect read_file_bytes("map/journal") == first_journal

    _ = output_of("update map --date 2020-06-30", "grow 5 1\ngrow 0 5")
    _ = output_of("update map --date 2021-06-30", "clear 0 0 12 2")
    expect answers(" --as-of 3") == said
    expect output_of("status map --as-of 2020-12-31").contains("updates 4\n")
    for when in [0, 2] {
      expect run_command("status map --as-of {when}") == failure(1, limit)
    }

    expect run_command("status map --as-of 2019-01-01")
      == failure(1, "no update is dated 2019-01-01 or earlier, and {limit}")
    expect run_command("compare map 2 5") == failure(1, limit)
    expect output_of("compare map 3 4").contains("merged 1 3 -> 1\nappeared 4\n")
    expect output_of("check map").starts_with("ok: ")
  })
}

test "an older program's map can be restored as far back as its last update" with scenarios {
  files: List<(Str, [u8])> = [("map/pages", first_pages), ("map/journal", first_journal)]
  scenarios.run(main, autostart: false, files: files, () => {
    shown = output_of("show map 0 0 12 6")
    expect output_of("restore map 3") == "no change\n"
    _ = output_of("update map", "clear 0 0 2 2\ngrow 0 5")
    for when in [0, 2] {
      expect run_command("restore map {when}")
        == failure(1, "the map's past is only kept from update 3 on")
    }

    expect output_of("restore map 3").starts_with("update 5: ")
    expect output_of("show map 0 0 12 6") == shown
    expect output_of("check map") == "ok: 2 patches, 27 forested\n"
  })
}

// The last program that stamped no headers wrote this map, of the woods and the road, and left a
// third update in the journal. Don't write it again either.
const unstamped_pages: [u8] = embed "unstamped_map/pages"
const unstamped_journal: [u8] = embed "unstamped_map/journal"

test "a map with no stamp is still read, recovered and updated" with scenarios {
  files: List<(Str, [u8])> = [("map/pages", unstamped_pages), ("map/journal", unstamped_journal)]
  scenarios.run(main, autostart: false, files: files, () => {
    expect output_of("check map") == "ok: 2 patches, 51 forested\n"
    expect output_of("update map", "grow 5 1").contains("merged 1 2 -> 1\n")
    expect output_of("check map") == "ok: 1 patches, 52 forested\n"
  })
}

test "an older program's journal is refused once its map has been stamped" with scenarios {
  (pages, journal) = each((first_pages, first_journal), (unstamped_pages, unstamped_journal))
  files: List<(Str, [u8])> = [("map/pages", pages)]
  scenarios.run(main, autostart: false, files: files, () => {
    _ = output_of("update map", "clear 0 0")
    write_file("map/journal", journal)
    expect run_command(each("check map", "update map")) == failure(3, other_pages)
  })
}

test "a restore takes back an older program's updates, which listed no tiles, and later ones"
    with scenarios {
  files: List<(Str, [u8])> = [("map/pages", unstamped_pages), ("map/journal", unstamped_journal)]
  scenarios.run(main, autostart: false, files: files, () => {
    for _ in 0..each(0, 1) { _ = output_of("update map", "clear 9 0") }
    when = each(0..=3)
    _ = output_of("restore map {when}")
    last = output_of("history map").count("update ")
    expect output_of("compare map {when} {last}").contains(": 0 cleared, 0 grown, ")
    expect output_of("check map").starts_with("ok: ")
  })
}
