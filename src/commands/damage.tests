// A store whose files are lost, cut short or changed.
import server/scenarios { CommandResult, read_file_bytes, remove_file, run_command, write_file }
import /src/main { complaint, contents_of, every_command, init_store, with_game, with_no_store }

test "damage is reported, and nothing is answered" with scenarios {
  with_game(() => {
    records = contents_of("game/log.0")
    write_file("game/log.0", records.replace("salve", "solve"))
    expect run_command("game neighbors burn")
      == complaint(3, "game is damaged: its log doesn't match its checksum")
  })
}

table Harm    | message: Str {
  changed_log | "its log doesn't match its checksum"
  cut_log     | "committed batches are missing from its log"
  lost_log    | "committed batches are missing from its log"
  lost_head   | "its head file is missing"
  cut_head    | "its head file is corrupt, or from a newer version"
  old_head    | "its head file names a log that's gone, and another log is there"
  first_head  | "its head file names a log that's gone, and another log is there"
}

fn do_harm(harm: Harm) {
  head = contents_of("game/head")
  records = contents_of("game/log.0")
  match harm {
    :changed_log => write_file("game/log.0", records.replace("salve", "solve"))
    :cut_log => write_file("game/log.0", records[..records.size - 1])
    :lost_log => remove_file("game/log.0")
    :lost_head => remove_file("game/head")
    :cut_head => write_file("game/head", head[..head.size - 1])
    :old_head => {
      expect run_command("game compact") == CommandResult {}
      write_file("game/head", head)
    }
    :first_head => {
      expect run_command("game compact") == CommandResult {}
      init_store("new")
      write_file("game/head", contents_of("new/head"))
    }
  }
}

fn files_of_game() -> List<List<u8>?> {
  ["head", "log.0", "log.1", "log.2"].map(name => read_file_bytes("game/{name}"))
}

test "every command reports a damaged store, and leaves its files alone" with scenarios {
  with_game(() => {
    harm = each(Harm.all)
    do_harm(harm)
    before = files_of_game()
    for command in every_command {
      expect run_command("game {command}") == complaint(3, "game is damaged: {harm.message}")
      expect files_of_game() == before
    }
  })
}

test "init doesn't make a new store over a log whose head is lost" with scenarios {
  with_no_store(() => {
    write_file("game/log.0", "a log whose head is lost\n")
    expect run_command("game init") == complaint(3, "game is damaged: its head file is missing")
  })
}
