// These tests run the real main on a simulated machine.
import server/scenarios { CommandResult, read_file_bytes, run_command, start_command, write_file }

const prototype = """
  rule burn Lose 1 life each turn.
  rule damage
  card fireball Deal 3 damage, and burn.
  card salve End one burn.
  link fireball damage
  link fireball burn
  link salve burn
  link burn damage
  link damage burn
  end
  """

// Runs a test's commands on a machine where the store `game` holds the prototype.
fn with_game(scene: fn()) {
  scenarios.run(main, autostart: false, files: [("first.txt", prototype)], () => {
    expect run_command("game init") == CommandResult {}
    expect run_command("game commit first.txt") == printed("committed batch 1\n")
    scene()
  })
}

fn printed(stdout: Str) -> CommandResult { CommandResult { stdout } }

fn complaint(exit_code: u8, message: Str) -> CommandResult {
  CommandResult { exit_code, stderr: "cardgraph: {message}\n" }
}

fn commit_text(text: Str) -> CommandResult { run_command("game commit", input: text) }

test "neighbors shows a component and both of its lists" with scenarios {
  with_game(() => {
    expect run_command("game neighbors burn") == printed(
      "rule burn Lose 1 life each turn.\n"
        + "-> rule damage\n<- rule damage\n<- card fireball\n<- card salve\n"
    )
    expect run_command("game neighbors ice") == complaint(1, "there's no card or rule named ice")
  })
}

test "affected lists the cards that lead to a rule, nearest first" with scenarios {
  with_game(() => {
    expect commit_text("card apprentice\nlink apprentice salve\nend").exit_code == 0
    expect run_command("game affected damage") == printed("1 fireball\n2 salve\n3 apprentice\n")
    expect run_command("game affected damage --max 2") == printed("1 fireball\n2 salve\n")
    expect run_command("game affected fireball") == printed("")
    expect run_command("game affected ice") == complaint(1, "there's no card or rule named ice")
    expect run_command("game affected damage --max -1").exit_code == 2
  })
}

test "paths lists those within the limit, and doesn't go round a cycle" with scenarios {
  with_game(() => {
    expect run_command("game paths fireball damage --max 99")
      == printed("fireball -> burn -> damage\nfireball -> damage\n")
    expect run_command("game paths fireball damage --max 1") == printed("fireball -> damage\n")
    expect run_command("game paths damage fireball --max 99") == printed("")
    expect run_command("game paths burn burn --max 99") == printed("burn\n")
    expect run_command("game paths ice burn --max 1")
      == complaint(1, "there's no card or rule named ice")
    expect run_command("game paths salve burn").exit_code == 2
  })
}

test "an export builds the same prototype in another store" with scenarios {
  with_game(() => {
    exported = """
      rule burn Lose 1 life each turn.
      rule damage
      card fireball Deal 3 damage, and burn.
      card salve End one burn.
      link burn damage
      link damage burn
      link fireball burn
      link fireball damage
      link salve burn
      end

      """
    expect run_command("game export") == printed(exported)
    expect run_command("other init").exit_code == 0
    expect run_command("other commit", input: exported).exit_code == 0
    expect run_command("other export") == printed(exported)
  })
}

test "a batch can come from standard input" with scenarios {
  with_game(() => {
    expect commit_text("delete salve\nend") == printed("committed batch 2\n")
    expect run_command("game commit -", input: "rule ward\nend") == printed("committed batch 3\n")
    expect run_command("game status") == printed("batches 3\ncards 1\nrules 3\nreferences 4\n")
  })
}

test "a refused batch names its line, and none of it is kept" with scenarios {
  with_game(() => {
    expect commit_text("card ice\n\nlink ice freeze\nend")
      == complaint(1, "line 3: there's no card or rule named freeze")
    expect commit_text("card ice\ndelete burn\nend")
      == complaint(1, "line 2: burn is still referred to by damage, fireball, salve")
    expect commit_text("card burn\nend") == complaint(1, "line 1: burn is already a rule")
    expect commit_text("unlink burn salve\nend")
      == complaint(1, "line 1: burn doesn't point to salve")
    expect commit_text("card ice\nlink ice\nend")
      == complaint(1, "line 2: expected exactly two names")
    expect commit_text("card ice\n")
      == complaint(1, "the batch has no `end` line, so it may be cut short")
    expect run_command("game status") == printed("batches 1\ncards 2\nrules 2\nreferences 5\n")
  })
}

test "missing files and folders" with scenarios {
  with_game(() => {
    expect run_command("typo status") == complaint(2, "typo isn't a store; `init` makes one")
    expect run_command("first.txt status")
      == complaint(2, "first.txt isn't a store; `init` makes one")
    expect run_command(". init") == complaint(2, ". isn't a store, and isn't empty")
    expect run_command("game commit typo") == complaint(2, `"typo": no such file or folder`)
  })
}

test "damage is reported, and nothing is answered" with scenarios {
  with_game(() => {
    records = read_file_bytes("game/log.0") else panic("a commit writes the log")
    write_file("game/log.0", records.replace("salve", "solve"))
    expect run_command("game neighbors burn")
      == complaint(3, "game is damaged: its log doesn't match its checksum")
  })
}

test "a commit whose answer can't be printed says that it went through" with scenarios {
  with_game(() => {
    process = start_command("game commit", piped_input: "card ice\nend")
    process.close_output()
    expect process.wait_for_exit(1m) == 4
    expect run_command("game neighbors ice") == printed("card ice\n")
  })
}
