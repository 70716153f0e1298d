// A map that's moved while a command is using it.
import io
import sim
import server/scenarios { main_host, run_command, write_file }
import ../main { copy_map, files_of, leave_in_journal, output_of, with_map }

const more_than_any_command_makes = 160

test "a command keeps to the map that it opened, whenever another takes its name" with scenarios {
  set_time_limit(120s)
  command = each("update MAP", "load MAP dot", "restore MAP 0", "history MAP", "create MAP 9 9")
  operation = each(2..=more_than_any_command_makes)
  with_map(() => {
    write_file("dot", "P1 1 1 0")
    leave_in_journal("map", "clear 5 1")
    _ = output_of("create other 5 5")
    leave_in_journal("other", "grow 0 0")
    other = files_of("other")

    copy_map("map", "undisturbed")
    expected = run_command(command.replace("MAP", "undisturbed"), input: "grow 0 5")
    (result, swap) = sim.pause_at_file_operation(
      operation,
      1m,
      () => run_command(command.replace("MAP", "map"), input: "grow 0 5"),
      _ => main_host().run_function(() => {
        io.rename("map", "moved") catch _ { panic("it's there") }
        io.rename("other", "map") catch _ { panic("it's there") }
      }),
    )

    expect swap is none or operation < more_than_any_command_makes
    if swap is none { return }
    expect files_of("map") == other
    expect result.exit_code == expected.exit_code and result.stdout == expected.stdout
    expect output_of("history moved") == output_of("history undisturbed")
    expect output_of("check moved") == output_of("check undisturbed")
  })
}
