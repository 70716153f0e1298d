// Updates and pictures, and the commands that read the map as it is now.
import server/scenarios { read_file_bytes, run_command, start_command, write_file }
import ../main { failure, output_of, with_map }

test "a road splits a patch, and regrowth joins it again" with scenarios {
  with_map(() => {
    expect output_of("update map road")
      == "update 2: 1 cleared, 0 grown, 27 forested\nsplit 1 -> 1 2\narea 1 28 -> 17\narea 2 0 -> 10\n"
    expect output_of("patches map") == "patch 1 area 17 at 0 0\npatch 2 area 10 at 7 0\n"
    expect output_of("check map") == "ok: 2 patches, 27 forested\n"
    expect output_of("at map 6 1") == "patch 2 area 10 at 7 0\n"
    expect output_of("at map 5 1") == "cleared\n"
    expect output_of("update map road") == "no change\n"

    expect output_of("update map", "grow 5 1")
      == "update 3: 0 cleared, 1 grown, 28 forested\nmerged 1 2 -> 1\narea 1 17 -> 28\narea 2 10 -> 0\n"
    expect output_of("patch map 1") == "patch 1 area 28 at 0 0\n"
    expect run_command("patch map 2") == failure(1, "patch 2 has merged or vanished")
    expect output_of("status map")
      == "width 12\nheight 6\ntile 4\nupdates 3\npatches 1\nforested 28\n"
  })
}

test "a request that doesn't suit the map changes nothing" with scenarios {
  with_map(() => {
    pages = read_file_bytes("map/pages")
    expect run_command("update map -", input: "clear 0 0\ngrow 12 0")
      == failure(1, "line 2: that isn't all inside the map")
    expect run_command("create map 5 5") == failure(1, "map exists already")
    expect run_command("at map 0 6") == failure(1, "that cell is outside the map")
    expect run_command("patch map 2") == failure(1, "there has never been a patch 2")
    expect read_file_bytes("map/pages") == pages
  })
}

test "a picture clears and grows the cells under it, and no others" with scenarios {
  with_map(() => {
    write_file("survey", "P1 3 4 000 010 000 111")
    expect output_of("load map survey --left 4") == """
      update 2: 2 cleared, 3 grown, 29 forested
      split 1 -> 1 2 3
      area 1 28 -> 19
      area 2 0 -> 9
      area 3 0 -> 1

      """
    expect run_command("load map survey --top 3")
      == failure(1, "the picture isn't all inside the map")
    expect run_command("load map road")
      == failure(1, "the picture can't be read: it isn't a PBM picture")
  })
}

test "a window shows each cell's patch, across tiles with and without forest" with scenarios {
  with_map(() => {
    _ = output_of("update map road")
    expect output_of("show map 2 1 7 4") == """
      1 1 1 . 2 2 2
      1 1 . . . 2 2
      1 1 . . . . .
      . . . . . . .

      """
    expect run_command("show map 2 1 11 1") == failure(1, "that isn't all inside the map")
  })
}

test "the history repeats each report" with scenarios {
  with_map(() => {
    first = output_of("history map")
    later = output_of("update map road") + output_of("update map", "clear 0 0 12 6")
    expect first.starts_with("update 1: ") and later.contains("vanished 2\n")
    expect output_of("history map") == first + later
    expect output_of("history map --from 2") == later
    expect output_of("history map --from 4") == ""
  })
}

test "a report that nobody read is still in the history" with scenarios {
  with_map(() => {
    process = start_command("update map road")
    process.close_output()
    expect process.wait_for_exit(1m) == 141
    expect output_of("history map --from 2").contains("split 1 -> 1 2\n")
  })
}
