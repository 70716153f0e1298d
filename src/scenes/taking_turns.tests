// Commands that want one map at the same time.
import io
import server/scenarios { check_concurrent, main_host, start_command }
import ../main { state_commands, with_map }

table Concurrent | arguments: Str {
  split          | "update map road"
  join           | "update map planting"
  clear_all      | "restore map 0"
  take_back      | "restore map 1"
  list           | "patches map"
  audit          | "check map"
  look_back      | "show map 0 0 12 6 --as-of 1"
  compare        | "compare map 1 2"
}

test "two commands at once act as if one ran after the other" (
  first: Concurrent,
  second: Concurrent,
) with scenarios {
  set_time_limit(120s)
  with_map(() => check_concurrent(first.arguments, second.arguments, reads: state_commands))
}

test "a long wait just says that the map is in use, once" with scenarios {
  command = each("update map road", "status map", "create map 5 5")
  with_map(() => {
    var outside: io.Lock? =
      main_host().run_function(() => io.lock("map/") catch _ { panic("it's free") })
    waiting = start_command(command)
    expect waiting.wait_for_exit(9s) is none and waiting.stderr() == ""
    expect waiting.wait_for_exit(30s) is none and waiting.stderr() == "forest: the map is in use\n"
    main_host().run_function(() => _ = outside.take())
    expect waiting.wait_for_exit(1s) is not none
  })
}
