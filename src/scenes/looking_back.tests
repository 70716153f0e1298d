// Looking at the map as it was, and comparing two of its updates.
import server/scenarios { CommandResult, read_file_bytes, run_command }
import ../main { answers, bad_dates, failure, output_of, with_machine, with_map }

test "three years of surveys are dated, looked back at and compared" with scenarios {
  with_machine([], () => {
    expect output_of("create woods 9 5 --tile 2") == ""
    survey = "P1\n9 5\n111111111\n000000000\n111110011\n000000000\n110000000\n"
    expect output_of("load woods - --date 2019-06-30", survey) == """
      update 1 on 2019-06-30: 0 cleared, 18 grown, 18 forested
      appeared 1
      appeared 2
      appeared 3
      appeared 4
      area 1 0 -> 9
      area 2 0 -> 5
      area 3 0 -> 2
      area 4 0 -> 2

      """
    cuts = "clear 3 0\nclear 1 2\nclear 7 2 2 1\n"
    expect output_of("update woods --date 2020-06-30", cuts) == """
      update 2 on 2020-06-30: 4 cleared, 0 grown, 14 forested
      split 1 -> 1 5
      split 2 -> 2 6
      vanished 3
      area 1 9 -> 5
      area 2 5 -> 3
      area 3 2 -> 0
      area 5 0 -> 3
      area 6 0 -> 1

      """
    regrowth = "grow 1 2\ngrow 7 2 2 1\nclear 0 4 2 1\ngrow 8 4\n"
    expect output_of("update woods --date 2021-06-30", regrowth) == """
      update 3 on 2021-06-30: 2 cleared, 4 grown, 16 forested
      merged 2 6 -> 2
      vanished 4
      appeared 7
      appeared 8
      area 2 3 -> 5
      area 4 2 -> 0
      area 6 1 -> 0
      area 7 0 -> 2
      area 8 0 -> 1

      """
    expect run_command("update woods --date 2021-06-29", input: "clear 0 0\n")
      == failure(1, "this map's updates need a date of 2021-06-30 or later")
    expect output_of("show woods 0 0 9 5 --as-of 2020-12-31") == """
      5 5 5 . 1 1 1 1 1
      . . . . . . . . .
      6 . 2 2 2 . . . .
      . . . . . . . . .
      4 4 . . . . . . .

      """
    expect output_of("patch woods 6 --as-of 2") == "patch 6 area 1 at 0 2\n"
    expect output_of("compare woods 2019-06-30 3") == """
      compare 1 to 3: 3 cleared, 1 grown, 16 forested
      split 1 -> 1 5
      became 3 -> 7
      vanished 4
      appeared 8
      area 1 9 -> 5
      area 3 2 -> 0
      area 4 2 -> 0
      area 5 0 -> 3
      area 7 0 -> 2
      area 8 0 -> 1

      """
  })
}

test "looking back gives the answers and refusals of the time, and changes nothing" with scenarios {
  with_map(() => {
    var said: List<List<CommandResult>> = [answers()]
    for step in [
      "road --date 2019-06-30",
      "planting --date 2020-06-30",
      "fire --date 2020-06-30",
      "woods --date 2022-01-01",
    ] {
      _ = output_of("update map {step}")
      said.push(answers())
    }

    pages = read_file_bytes("map/pages")
    for index, then in said { expect answers(" --as-of {index + 1}") == then }
    expect answers(" --as-of 2019-06-30") == said[1] and answers(" --as-of 2020-06-29") == said[1]
    expect answers(" --as-of 2020-06-30") == said[3] and answers(" --as-of 9999-12-31") == said[4]
    expect read_file_bytes("map/pages") == pages and read_file_bytes("map/journal") is none
  })
}

test "update 0 is the empty map" with scenarios {
  with_map(() => {
    expect output_of("status map --as-of 0").ends_with("updates 0\npatches 0\nforested 0\n")
    expect output_of("patches map --as-of 0") == ""
    expect output_of("at map 0 0 --as-of 0") == "cleared\n"
    expect output_of("show map 0 0 2 1 --as-of 0") == ". .\n"
    expect run_command("patch map 1 --as-of 0") == failure(1, "there has never been a patch 1")
    _ = output_of("create new 5 5")
    expect output_of("status new --as-of 0") == output_of("status new")
  })
}

test "a WHEN that names no update is refused, and a malformed one is a bad argument"
    with scenarios {
  with_map(() => {
    for number in ["2", "20200630", "99999999999999999999999"] {
      expect run_command("status map --as-of {number}") == failure(1, "the map's last update is 1")
    }

    too_early = failure(1, "no update is dated 2020-06-29 or earlier")
    expect run_command("patches map --as-of 2020-06-29") == too_early
    _ = output_of("update map road --date 2020-06-30")
    expect run_command("patches map --as-of 2020-06-29") == too_early
    for when in bad_dates + ["-1", "+1", "1.0"] {
      expect run_command("status map --as-of {when}").exit_code == 2
    }
  })
}

test "a comparison needs two updates in order, and changes nothing" with scenarios {
  with_map(() => {
    _ = output_of("update map road --date 2020-06-30")
    pages = read_file_bytes("map/pages")
    expect output_of("compare map 0 0") == "compare 0 to 0: 0 cleared, 0 grown, 0 forested\n"
    expect output_of("compare map 2021-01-01 2020-06-30")
      == "compare 2 to 2: 0 cleared, 0 grown, 27 forested\n"
    expect output_of("compare map 0 1")
      == "compare 0 to 1: 0 cleared, 28 grown, 28 forested\nappeared 1\narea 1 0 -> 28\n"
    expect run_command("compare map 2020-06-30 1") == failure(1, "update 2 is later than update 1")
    expect run_command("compare map 1 3") == failure(1, "the map's last update is 2")
    expect run_command("compare map 2020-06-29 2").exit_code == 1
    for whens in ["1", "1 2020-02-30", "first 2", "-1 2"] {
      expect run_command("compare map {whens}").exit_code == 2
    }

    expect read_file_bytes("map/pages") == pages and read_file_bytes("map/journal") is none
  })
}
