// Maps and journals in the earlier formats that FORMATS.md lists. The programs of the time wrote
// these files. Don't write them again, since they stand for the maps that users already have.
import server/scenarios { read_file_bytes, run_command, write_file }
import ../main { answers, failure, other_pages, output_of, with_machine }

// This is format 1, with no past. Its third update is still in the journal.
const first_pages: [u8] = embed "first_map/pages"
const first_journal: [u8] = embed "first_map/journal"

// This is format 3, with no stamp and no lists of tiles. It has the woods and the road, and a third
// update in the journal.
const unstamped_pages: [u8] = embed "unstamped_map/pages"
const unstamped_journal: [u8] = embed "unstamped_map/journal"

fn with_saved_map(pages: [u8], journal: [u8], scene: fn()) {
  with_machine([("map/pages", pages), ("map/journal", journal)], scene)
}

test "a map of format 1 is still read, recovered and updated" with scenarios {
  with_saved_map(first_pages, first_journal, () => {
    expect output_of("check map") == "ok: 2 patches, 27 forested\n"
    expect output_of("show map 0 1 12 1") == "1 1 1 1 1 . 3 3 3 3 . .\n"
    expect output_of("history map --from 2").contains("vanished 2\n")
    expect output_of("update map", "grow 5 1\ngrow 0 5").contains("merged 1 3 -> 1\nappeared 4\n")
    expect output_of("check map") == "ok: 2 patches, 29 forested\n"
  })
}

test "a map with no past can be looked at as far back as its last update" with scenarios {
  with_saved_map(first_pages, first_journal, () => {
    (said, limit) = (answers(), "the map's past is only kept from update 3 on")
    expect answers(" --as-of 3") == said
    expect run_command("status map --as-of 2") == failure(1, limit)
    expect read_file_bytes("map/pages") == first_pages
    expect read_file_bytes("map/journal") == first_journal

    _ = output_of("update map --date 2020-06-30", "grow 5 1\ngrow 0 5")
    _ = output_of("update map --date 2021-06-30", "clear 0 0 12 2")
    expect answers(" --as-of 3") == said
    expect output_of("status map --as-of 2020-12-31").contains("updates 4\n")
    for when in [0, 2] {
      expect run_command("status map --as-of {when}") == failure(1, limit)
    }

    expect run_command("status map --as-of 2019-01-01")
      == failure(1, "no update is dated 2019-01-01 or earlier, and {limit}")
    expect run_command("compare map 2 5") == failure(1, limit)
    expect output_of("compare map 3 4").contains("merged 1 3 -> 1\nappeared 4\n")
    expect output_of("check map").starts_with("ok: ")
  })
}

test "a map with no past can be restored as far back as its last update" with scenarios {
  with_saved_map(first_pages, first_journal, () => {
    shown = output_of("show map 0 0 12 6")
    expect output_of("restore map 3") == "no change\n"
    _ = output_of("update map", "clear 0 0 2 2\ngrow 0 5")
    for when in [0, 2] {
      expect run_command("restore map {when}")
        == failure(1, "the map's past is only kept from update 3 on")
    }

    expect output_of("restore map 3").starts_with("update 5: ")
    expect output_of("show map 0 0 12 6") == shown
    expect output_of("check map") == "ok: 2 patches, 27 forested\n"
  })
}

test "a map with no stamp is still read, recovered and updated" with scenarios {
  with_saved_map(unstamped_pages, unstamped_journal, () => {
    expect output_of("check map") == "ok: 2 patches, 51 forested\n"
    expect output_of("update map", "grow 5 1").contains("merged 1 2 -> 1\n")
    expect output_of("check map") == "ok: 1 patches, 52 forested\n"
  })
}

test "a journal from before stamps is refused once its map has been stamped" with scenarios {
  (pages, journal) = each((first_pages, first_journal), (unstamped_pages, unstamped_journal))
  files: List<(Str, [u8])> = [("map/pages", pages)]
  with_machine(files, () => {
    _ = output_of("update map", "clear 0 0")
    write_file("map/journal", journal)
    expect run_command(each("check map", "update map")) == failure(3, other_pages)
  })
}

test "a restore takes back updates that listed no tiles, and later ones" with scenarios {
  with_saved_map(unstamped_pages, unstamped_journal, () => {
    for _ in 0..each(0, 1) { _ = output_of("update map", "clear 9 0") }
    when = each(0..=3)
    _ = output_of("restore map {when}")
    last = output_of("history map").count("update ")
    expect output_of("compare map {when} {last}").contains(": 0 cleared, 0 grown, ")
    expect output_of("check map").starts_with("ok: ")
  })
}
