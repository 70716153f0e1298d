// Kills, power cuts and failing disks, and the journals that they leave.
import server/scenarios { check_all_or_nothing, read_file_bytes, run_command, write_file }
import ../main {
  copy_map, failure, files_of, leave_in_journal, other_pages, output_of, state_commands,
  with_machine, with_map,
}

test "whatever fails, a map is created whole or not at all" with scenarios {
  with_map(() => check_all_or_nothing("create other 9 9", reads: ["check other"]))
}

// These rewrite pages, add pages and free pages.
test "whatever fails, an update happens whole or not at all" with scenarios {
  set_time_limit(120s)
  file = each("road", "planting", "fire")
  with_map(() => check_all_or_nothing("update map {file}", reads: state_commands))
}

test "whatever fails, a restore happens whole or not at all" with scenarios {
  set_time_limit(120s)
  with_map(() => {
    _ = output_of("update map fire") + output_of("update map planting")
    check_all_or_nothing("restore map 1", reads: state_commands)
  })
}

test "the journal of a map with the same size and totals is refused" with scenarios {
  with_machine([], () => {
    _ = output_of("create first 8 3")
    if each(true, false) { copy_map("first", "second") } else { _ = output_of("create second 8 3") }
    _ = output_of("update first", "grow 0 0 3 1") + output_of("update second", "grow 0 2 3 1")
    leave_in_journal("first", "grow 7 1")
    copy_map("first", "whole")
    write_file("second/journal", read_file_bytes("first/journal") else panic("it was left"))

    mixed = files_of("second")
    for command in ["show second 0 0 8 3", "check second", "update second", "restore second 0"] {
      expect run_command(command) == failure(3, other_pages)
    }

    expect files_of("second") == mixed
    expect output_of("update whole") == "no change\n"
    expect output_of("check whole") == "ok: 2 patches, 4 forested\n"
  })
}
