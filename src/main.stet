// The `forest` command: its arguments, and its exit codes.
import cli
import io
import system
import time { Date }
import ./commands
import ./grid { Cell, Coordinate, Grid, Length, TileSide }
import ./identity { PatchId }
import ./output
import ./page { Damaged }
import ./pager { Pager }
import ./refusal { Refused }
import ./when { When }

// No command changes a map but by a commit, or by finishing one.
claim never uses files except [
  files.read,
  pager.create,
  pager.open_folder,
  Pager.open,
  Pager.commit,
]

// A command looks up one folder by its name, once. Apart from its input, every file that it reads
// or changes is reached from that open folder, wherever that's moved.
claim never uses files except [
  read_input,
  io.Folder.open_to_read,
  io.Folder.open_to_edit,
  io.Folder.open_or_create,
  io.Folder.lock,
  io.Folder.open,
  io.Folder.open_to_write,
  io.Folder.read,
  io.Folder.save,
  io.Folder.save_new,
  io.Folder.remove,
  io.Folder.sync,
  io.File.read_exact,
  io.File.size,
  io.File.write_at,
  io.File.resize,
  io.File.sync,
  system.Disk.lock,
  system.Disk.is_locked,
]

claim before io.Folder.open_to_read(_) { not has_opened_a_folder() }
claim before io.Folder.open_to_edit(_) { not has_opened_a_folder() }
claim before io.Folder.open_or_create(_) { not has_opened_a_folder() }

spec fn has_opened_a_folder() -> Bool {
  io.Folder.open_to_read called or io.Folder.open_to_edit called or io.Folder.open_or_create called
}

// Keeps a tiled forest map in the folder MAP, and tracks its connected patches.
data Options { command: Command }

type Command =
  | create(map: cli.File, width: Length, height: Length, Create)  // make a map with no forest
  | update(map: cli.File, Update)  // apply lines of "clear|grow X Y [WIDTH HEIGHT]" as one update
  | load(map: cli.File, picture: cli.FileOrDash, Load)  // copy a PBM picture in as one update
  // put the forest back as it was after an update, given by its number or by a date
  | restore(map: cli.File, when: When, Restore)
  | status(map: cli.File, Look)  // print the map's size and totals
  | check(map: cli.File)  // read the whole map, and check its patches against its cells
  | history(map: cli.File, History)  // print the reports of past updates again
  | patches(map: cli.File, Look)  // list every patch, with its area and one of its cells
  | patch(map: cli.File, id: PatchId, Look)  // print one patch
  | at(map: cli.File, x: Coordinate, y: Coordinate, Look)  // print the patch that a cell is in
  // print the patch of each cell in a rectangle
  | show(map: cli.File, x: Coordinate, y: Coordinate, width: Length, height: Length, Look)
  // print what changed between two updates, each given by its number or by a date
  | compare(map: cli.File, from: When, to: When)

data Create {
  tile: TileSide = 64,  // the side of a tile, in cells
}

data Update {
  file: cli.FileOrDash?,  // the edits, which otherwise come from standard input
  date: Date?,            // the day that the forest was observed
}

data Load {
  left: Coordinate = 0,  // the column for the picture's left edge
  top: Coordinate = 0,   // the row for its top edge
  date: Date?,           // the day that the forest was observed
}

data Restore {
  date: Date?,  // the restore's own date
}

data History {
  from: Size = 1,  // the first update to print
}

data Look {
  as_of: When?,  // answer as the map was after the update with this number, or on this date
}

Options is cli.Cli { command as "COMMAND" }
Create is cli.Cli { tile as "--tile SIDE" }
Update is cli.Cli { file as "FILE", date as "--date YYYY-MM-DD" }

Load is cli.Cli {
  left as "--left X", top as "--top Y", date as "--date YYYY-MM-DD"
}

Restore is cli.Cli { date as "--date YYYY-MM-DD" }
History is cli.Cli { from as "--from NUMBER" }
Look is cli.Cli { as_of as "--as-of WHEN" }

fn run(command: Command, print: fn([u8]) fails io.Error) {
  // Only these four commands ever change a file.
  claim if command is not :create(_, _, _, _) | :update(_, _) | :load(_, _, _) | :restore(_, _, _) {
    io.File.write_at never called
      and io.File.resize never called
      and Pager.commit never called
      and pager.create never called
      and io.Folder.save never called
      and io.Folder.save_new never called
      and io.Folder.remove never called
  }

  match command {
    :create(map, width, height, options) =>
      commands.create(map.path(), Grid { width, height, tile_side: options.tile })
    :update(map, options) =>
      commands.apply_edits(map.path(), () => read_input(options.file), options.date, print)
    :load(map, picture, options) => {
      corner = Cell { x: options.left, y: options.top }
      commands.load_picture(map.path(), () => read_input(picture), corner, options.date, print)
    }
    :restore(map, when, options) => commands.restore_to(map.path(), when, options.date, print)
    :status(map, look) => commands.status(map.path(), look.as_of, print)
    :check(map) => commands.check(map.path(), print)
    :history(map, options) => commands.history(map.path(), options.from, print)
    :patches(map, look) => commands.patches(map.path(), look.as_of, print)
    :patch(map, id, look) => commands.patch(map.path(), look.as_of, id, print)
    :at(map, x, y, look) => commands.patch_at(map.path(), look.as_of, x, y, print)
    :show(map, x, y, width, height, look) =>
      commands.show(map.path(), look.as_of, Cell { x, y }, width, height, print)
    :compare(map, from, to) => commands.compare(map.path(), from, to, print)
  }
}

// Reads standard input if the file is a dash, or there is none.
fn read_input(file: cli.FileOrDash?) -> List<u8> { io.reader_or_stdin(file?.path()).read_all() }

// That's the listing of some three million patches.
const max_held_output = 128 << 20

fn run_and_print(command: Command) {
  io.with_stdout(print => output.hold_back(max_held_output, print, hold => run(command, hold)))
}

fn report_error(exit_code: u8, message: Str) -> u8 {
  io.report(exit_code, "forest: {system.unquoted_line(message)}")
}

fn main() -> u8 {
  options = cli.read<Options>("forest") catch e { return cli.report(e) }
  run_and_print(options.command) catch e {
    return match e {
      Refused(refused) => report_error(1, refused.reason)
      io.Error(failure) => report_error(2, "{failure}")
      Damaged(damage) => report_error(3, damage.text())
    }
  }

  0
}
