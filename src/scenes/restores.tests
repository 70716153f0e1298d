// Putting the forest back as it was.
import server/scenarios { CommandResult, read_file_bytes, run_command }
import ../main { answers, bad_dates, failure, output_of, with_machine, with_map }

test "a mistaken update is taken back on its own date, and then the map is cleared" with scenarios {
  with_machine([], () => {
    expect output_of("create park 8 3 --tile 2") == ""
    expect output_of("update park --date 2022-01-10", "grow 0 0 8 1\ngrow 0 2 3 1\n") == """
      update 1 on 2022-01-10: 0 cleared, 11 grown, 11 forested
      appeared 1
      appeared 2
      area 1 0 -> 8
      area 2 0 -> 3

      """
    expect output_of("update park --date 2022-02-10", "clear 2 0 1 3\ngrow 6 2 2 1\n") == """
      update 2 on 2022-02-10: 2 cleared, 2 grown, 11 forested
      split 1 -> 1 3
      appeared 4
      area 1 8 -> 5
      area 2 3 -> 2
      area 3 0 -> 2
      area 4 0 -> 2

      """
    expect run_command("restore park 1")
      == failure(1, "this map's updates need a date of 2022-02-10 or later")
    restored = output_of("restore park 2022-01-31 --date 2022-02-10")
    expect restored == """
      update 3 on 2022-02-10: 2 cleared, 2 grown, 11 forested
      merged 1 3 -> 1
      vanished 4
      area 1 5 -> 8
      area 2 2 -> 3
      area 3 2 -> 0
      area 4 2 -> 0

      """
    expect output_of("show park 0 0 8 3 --as-of 2022-02-10")
      == "1 1 1 1 1 1 1 1\n. . . . . . . .\n2 2 2 . . . . .\n"
    expect output_of("restore park 1 --date 2022-03-10") == "no change\n"
    emptied = output_of("restore park 0 --date 2022-02-11")
    expect emptied == """
      update 4 on 2022-02-11: 11 cleared, 0 grown, 0 forested
      vanished 1
      vanished 2
      area 1 8 -> 0
      area 2 3 -> 0

      """
    expect output_of("history park --from 3") == restored + emptied
    expect output_of("check park") == "ok: 0 patches, 0 forested\n"
  })
}

test "a restore that's refused, or has nothing to do, leaves the map as it was" with scenarios {
  with_map(() => {
    _ = output_of("update map road --date 2020-06-30")
    pages = read_file_bytes("map/pages")
    for when in ["3", "99999999999999999999999", "2020-06-29"] {
      refusal = run_command("restore map {when} --date 2020-06-30")
      expect refusal.exit_code == 1 and refusal == run_command("status map --as-of {when}")
    }

    for arguments in ["1", "2", "1 --date 2020-06-29", "2 --date 2020-06-29"] {
      expect run_command("restore map {arguments}")
        == failure(1, "this map's updates need a date of 2020-06-30 or later")
    }

    for arguments in ["", "-1", "+1"] + bad_dates + bad_dates.map(date => "1 --date {date}") {
      expect run_command("restore map {arguments}")
        is CommandResult { exit_code: 2, stdout: "", .. }
    }

    expect run_command("restore absent 0") == failure(1, "there's no map in absent")
    expect output_of("restore map 9999-12-31 --date 2021-01-01") == "no change\n"
    expect read_file_bytes("map/pages") == pages and read_file_bytes("map/journal") is none
  })
}

test "a restore is taken back, and a patch that had vanished gets a new identity" with scenarios {
  with_map(() => {
    _ = output_of("update map road")
    said = answers()
    expect output_of("restore map 1").contains("merged 1 2 -> 1\n")
    expect output_of("restore map 2").contains("split 1 -> 1 3\n")
    expect output_of("restore map 0").contains("vanished 1\nvanished 3\n")
    expect output_of("restore map 4").contains("appeared 4\nappeared 5\n")
    expect output_of("compare map 2 6").starts_with(
      "compare 2 to 6: 0 cleared, 0 grown, 27 forested\nbecame 1 -> 4\nbecame 2 -> 5\n"
    )
    expect output_of("restore map 2") == "no change\n"
    expect run_command("patch map 1") == failure(1, "patch 1 has merged or vanished")
    expect answers(" --as-of 2") == said
  })
}

test "a restore gives a mended patch its identity, though it had the smaller piece" with scenarios {
  with_map(() => {
    _ = output_of("update map road") + output_of("update map", "clear 0 1 5 3")
    expect output_of("restore map 1").contains("merged 1 2 -> 1\narea 1 4 -> 28\n")
    expect output_of("show map 0 0 12 6") == output_of("show map 0 0 12 6 --as-of 1")
  })
}

// Patch 3 was on the right at update 1, so its piece in the middle isn't home there.
test "a restore only favors an identity in the patch that had it" with scenarios {
  with_machine([], () => {
    expect output_of("create row 8 1") == ""
    survey = "# first survey\r\ngrow 0 0 8 1\r\n\r\nclear 1 0 # a track\r\nclear 5 0 2 1\r\n"
    expect output_of("update row -", survey) == """
      update 1: 0 cleared, 5 grown, 5 forested
      appeared 1
      appeared 2
      appeared 3
      area 1 0 -> 1
      area 2 0 -> 3
      area 3 0 -> 1

      """
    expect output_of("load row - --left 1", "P1\n6 1\n101101\n") == """
      update 2: 1 cleared, 2 grown, 6 forested
      area 1 1 -> 2
      area 2 3 -> 2
      area 3 1 -> 2

      """
    expect output_of("load row -", "P1\n8 1\n00101111\n") == """
      update 3: 3 cleared, 2 grown, 5 forested
      merged 2 3 -> 3
      vanished 1
      appeared 4
      area 1 2 -> 0
      area 2 2 -> 0
      area 3 2 -> 4
      area 4 0 -> 1

      """
    expect output_of("restore row 1") == """
      update 4: 2 cleared, 2 grown, 5 forested
      split 3 -> 4 6
      merged 3 4 -> 4
      appeared 5
      area 3 4 -> 0
      area 4 1 -> 3
      area 5 0 -> 1
      area 6 0 -> 1

      """
    expect run_command("update row", input: "clear 3 0\ngrow 7 0 2 1\n")
      == failure(1, "line 2: that isn't all inside the map")
    expect output_of("patches row")
      == "patch 4 area 3 at 2 0\npatch 5 area 1 at 0 0\npatch 6 area 1 at 7 0\n"
    expect output_of("status row --as-of 2")
      == "width 8\nheight 1\ntile 64\nupdates 2\npatches 3\nforested 6\n"
  })
}
