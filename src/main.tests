// Runs the real main on a simulated machine. This file tests its exit codes, and has what the tests
// of each command in scenes/ share.
import server/scenarios { CommandResult, main_host, read_file_bytes, run_command, write_file }

pub fn with_machine(files: [(Str, [u8])], scene: fn()) {
  scenarios.run(main, autostart: false, files: files, scene)
}

// Starts with a map whose one patch is two squares and a corridor, across several tiles.
pub fn with_map(scene: fn()) {
  files: List<(Str, [u8])> = [
    ("woods", "grow 0 0 4 4\ngrow 4 1 3 1\ngrow 7 0 3 3\n"),
    ("road", "clear 5 0 1 6\n"),
    ("planting", "grow 0 4 12 2\ngrow 8 3\n"),
    ("fire", "clear 0 0 8 6\n"),
  ]
  with_machine(files, () => {
    expect run_command("create map 12 6 --tile 4") == CommandResult {}
    expect output_of("update map woods")
      == "update 1: 0 cleared, 28 grown, 28 forested\nappeared 1\narea 1 0 -> 28\n"
    scene()
  })
}

pub fn output_of(command: Str, input: Str = "") -> Text {
  result = run_command(command, input: input)
  expect result.exit_code == 0 and result.stderr == ""
  result.stdout
}

pub fn failure(exit_code: u8, message: Str) -> CommandResult {
  CommandResult { exit_code, stderr: "forest: {message}\n" }
}

pub const bad_dates: List<Text> = [
  "2021-02-29", "1900-02-29", "2020-04-31", "2020-13-01", "2020-00-10", "2020-6-30", "2020/06/30",
  "2020-06-30T00:00:00Z", "+020-06-30", "today",
]

const questions: List<Text> = [
  "status map", "patches map", "patch map 1", "patch map 2", "patch map 3", "at map 9 0",
  "at map 5 1", "at map 12 0", "show map 0 0 12 6", "show map 3 1 6 4", "show map 0 0 13 1",
]

// Asks every question, with `option` after it.
pub fn answers(option: Str = "") -> List<CommandResult> {
  questions.map(question => run_command(question + option))
}

// What these print stands for the whole state of the map.
pub const state_commands: List<Text> = [
  "show map 0 0 12 6",
  "patches map",
  "history map",
  "check map",
  "show map 0 0 12 6 --as-of 1",
  "patches map --as-of 1",
]

pub fn files_of(name: Str) -> List<List<u8>?> {
  ["pages", "journal"].map(file => read_file_bytes("{name}/{file}"))
}

// Leaves the update in its journal, as a disk does that has no room for the pages.
pub fn leave_in_journal(name: Str, edits: Str) {
  main_host().edit_disk(disk => disk.max_file_size = 8000)
  expect run_command("update {name}", input: edits).stderr.contains("safe in the journal")
  main_host().edit_disk(disk => disk.max_file_size = 1 << 30)
}

pub fn copy_map(from: Str, to: Str) {
  for file in ["pages", "journal"] {
    if read_file_bytes("{from}/{file}") is some(stored) { write_file("{to}/{file}", stored) }
  }
}

pub const other_pages = "the map is damaged: its journal was written for other pages"

test "bad arguments, missing files and damage have their own exit codes" with scenarios {
  with_map(() => {
    expect run_command("create other 0 5").exit_code == 2
    expect run_command("create other 5 5 --tile 65").exit_code == 2
    expect run_command("update map absent") == failure(2, `"absent": no such file or folder`)
    expect run_command("update absent road") == failure(1, "there's no map in absent")
    write_file("map/pages", "not a map")
    expect run_command("status map") == failure(3, "the map is damaged: page 0 is missing")
  })
}
