// The `forest` command: its arguments, and its exit codes.
import cli
import io
import system
import time { Date }
import ./commands { Refused }
import ./grid { Cell, Coordinate, Grid, Length, TileSide }
import ./identity { PatchId }
import ./output
import ./page { Damaged }
import ./pager { Pager }

// No command changes a map but by a commit, or by finishing one.
claim never uses files except [files.read, pager.create, Pager.open, Pager.commit]

// Keeps a tiled forest map in the folder MAP, and tracks its connected patches.
data Options { command: Command }

type Command =
  | create(map: cli.File, width: Length, height: Length, Create)  // make a map with no forest
  | update(map: cli.File, Update)  // apply lines of "clear|grow X Y [WIDTH HEIGHT]" as one update
  | load(map: cli.File, picture: cli.FileOrDash, Load)  // copy a PBM picture in as one update
  | status(map: cli.File)  // print the map's size and totals
  | check(map: cli.File)  // read the whole map, and check its patches against its cells
  | history(map: cli.File, History)  // print the reports of past updates again
  | patches(map: cli.File)  // list every patch, with its area and one of its cells
  | patch(map: cli.File, id: PatchId)  // print one patch
  | at(map: cli.File, x: Coordinate, y: Coordinate)  // print the patch that a cell is in
  // print the patch of each cell in a rectangle
  | show(map: cli.File, x: Coordinate, y: Coordinate, width: Length, height: Length)

data Create {
  tile: TileSide = 64,  // the side of a tile, in cells
}

data Update {
  file: cli.FileOrDash?,  // the edits, which otherwise come from standard input
  date: Date?,            // the day that the forest was observed
}

data Load {
  left: Coordinate = 0,  // the column for the picture's left edge
  top: Coordinate = 0,   // the row for its top edge
  date: Date?,           // the day that the forest was observed
}

data History {
  from: Size = 1,  // the first update to print
}

Options is cli.Cli { command as "COMMAND" }
Create is cli.Cli { tile as "--tile SIDE" }
Update is cli.Cli { file as "FILE", date as "--date YYYY-MM-DD" }

Load is cli.Cli {
  left as "--left X", top as "--top Y", date as "--date YYYY-MM-DD"
}

History is cli.Cli { from as "--from NUMBER" }

fn run(command: Command, print: fn([u8]) fails io.Error) {
  match command {
    :create(map, width, height, options) =>
      commands.create(map.path(), Grid { width, height, tile_side: options.tile })
    :update(map, options) =>
      commands.apply_edits(map.path(), read_input(options.file), options.date, print)
    :load(map, picture, options) => {
      corner = Cell { x: options.left, y: options.top }
      commands.load_picture(map.path(), read_input(picture), corner, options.date, print)
    }
    :status(map) => commands.status(map.path(), print)
    :check(map) => commands.check(map.path(), print)
    :history(map, options) => commands.history(map.path(), options.from, print)
    :patches(map) => commands.patches(map.path(), print)
    :patch(map, id) => commands.patch(map.path(), id, print)
    :at(map, x, y) => commands.patch_at(map.path(), x, y, print)
    :show(map, x, y, width, height) =>
      commands.show(map.path(), Cell { x, y }, width, height, print)
  }
}

// All the input is read before the map is locked, so that a slow sender holds nobody up.
fn read_input(file: cli.FileOrDash?) -> List<u8> { io.reader_or_stdin(file?.path()).read_all() }

// That's the listing of some three million patches.
const max_held_output = 128 << 20

fn run_and_print(command: Command) {
  io.with_stdout(print => output.hold_back(max_held_output, print, hold => run(command, hold)))
}

fn report_error(exit_code: u8, message: Str) -> u8 {
  io.report(exit_code, "forest: {system.unquoted_line(message)}")
}

fn main() -> u8 {
  options = cli.read<Options>("forest") catch e { return cli.report(e) }
  run_and_print(options.command) catch e {
    return match e {
      Refused(refused) => report_error(1, refused.reason)
      io.Error(failure) => report_error(2, "{failure}")
      Damaged(damage) => report_error(3, damage.text())
    }
  }

  0
}
