// These tests run the real main on a simulated machine.
import codec
import tasks
import server/scenarios {
  CommandResult, check_all_or_nothing, check_concurrent, main_host, power_loss, read_file_bytes,
  remove_file, run_command, start_command, write_file,
}
import ./lines { Line, Name, opening }
import ./model { Model, lines_of }

const prototype = """
  rule burn Lose 1 life each turn.
  rule damage
  card fireball Deal 3 damage, and burn.
  card salve End one burn.
  link fireball damage
  link fireball burn
  link salve burn
  link burn damage
  link damage burn
  end
  """

// Runs a test's commands on a new machine.
fn with_no_store(scene: fn()) { scenarios.run(main, autostart: false, () => scene()) }

// The same, once `init` has made the store `game`.
fn with_empty_store(scene: fn()) {
  with_no_store(() => {
    init_store("game")
    scene()
  })
}

// The same, once `game` holds the prototype, which is also in first.txt.
fn with_game(scene: fn()) {
  with_empty_store(() => {
    write_file("first.txt", prototype)
    expect run_command("game commit first.txt") == printed("committed batch 1\n")
    scene()
  })
}

fn init_store(folder: Str) { expect run_command("{folder} init") == CommandResult {} }

fn printed(stdout: Str) -> CommandResult { CommandResult { stdout } }

fn complaint(exit_code: u8, message: Str) -> CommandResult {
  CommandResult { exit_code, stderr: "cardgraph: {message}\n" }
}

fn commit_text(text: Str) -> CommandResult { run_command("game commit", input: text) }

fn contents_of(path: Str) -> List<u8> { read_file_bytes(path) else panic("there's no {path}") }

test "neighbors shows a component and both of its lists" with scenarios {
  with_game(() => {
    expect run_command("game neighbors burn") == printed(
      "rule burn Lose 1 life each turn.\n"
        + "-> rule damage\n<- rule damage\n<- card fireball\n<- card salve\n"
    )
    expect run_command("game neighbors ice") == complaint(1, "there's no card or rule named ice")
  })
}

test "affected lists the cards that lead to a rule, nearest first" with scenarios {
  with_game(() => {
    expect commit_text("card apprentice\nlink apprentice salve\nend").exit_code == 0
    expect run_command("game affected damage") == printed("1 fireball\n2 salve\n3 apprentice\n")
    expect run_command("game affected damage --max 2") == printed("1 fireball\n2 salve\n")
    expect run_command("game affected fireball") == printed("")
    expect run_command("game affected ice") == complaint(1, "there's no card or rule named ice")
    expect run_command("game affected damage --max -1").exit_code == 2
  })
}

test "paths lists those within the limit, and doesn't go round a cycle" with scenarios {
  with_game(() => {
    expect run_command("game paths fireball damage --max 99")
      == printed("fireball -> burn -> damage\nfireball -> damage\n")
    expect run_command("game paths fireball damage --max 1") == printed("fireball -> damage\n")
    expect run_command("game paths damage fireball --max 99") == printed("")
    expect run_command("game paths burn burn --max 99") == printed("burn\n")
    expect run_command("game paths ice burn --max 1")
      == complaint(1, "there's no card or rule named ice")
    expect run_command("game paths salve burn").exit_code == 2
  })
}

test "due lists a card's reasons, until it's checked" with scenarios {
  with_game(() => {
    expect run_command("game due salve")
      == printed("salve\nsalve -> burn\nsalve -> burn -> damage\n")
    expect commit_text("checked salve\nend").exit_code == 0
    expect run_command("game due salve") == printed("")
    expect commit_text("changed damage\nchanged fireball\nend").exit_code == 0
    expect run_command("game due salve") == printed("salve -> burn -> damage\n")
    expect run_command("game due salve --max 1") == printed("")
    expect run_command("game due burn")
      == complaint(1, "burn is a rule, and only cards are checked")
    expect run_command("game due ice") == complaint(1, "there's no card or rule named ice")
    expect run_command("game due salve --max -1").exit_code == 2
  })
}

const changes_after_a_check = """
  rule burn Lose 1 life each turn.
  rule damage
  rule shield Prevent the next damage.
  card fireball Deal 3 damage, and burn.
  card salve End one burn.
  card scout Look at the top card.
  card twin Copy a fireball.
  card ward Gain a shield, and end one burn.
  link fireball damage
  link fireball burn
  link salve burn
  link twin fireball
  link ward shield
  link ward burn
  link burn damage
  link damage burn
  link shield damage
  checked-all
  rule damage Damage is dealt at the end of the turn.
  card scout Look at the top card.
  link salve burn
  card ember Burn.
  link ember burn
  end
  """

test "due keeps the list of cards to look at, as they're checked and rules change" with scenarios {
  with_empty_store(() => {
    expect commit_text(changes_after_a_check) == printed("committed batch 1\n")
    expect run_command("game due") == printed(
      "ember\nfireball -> damage\nsalve -> burn -> damage\n"
        + "twin -> fireball -> damage\nward -> burn -> damage\n"
    )
    expect run_command("game due --max 1") == printed("ember\nfireball -> damage\n")
    expect run_command("game due ember --max 1") == printed("ember\nember -> burn\n")

    expect commit_text("checked fireball\nchecked burn\nend\n")
      == complaint(1, "line 2: burn is a rule, and only cards are checked")
    expect commit_text(
      "checked ember\nchecked ward\nunlink burn damage\nchecked salve\nchanged shield\nend\n"
    ) == printed("committed batch 2\n")
    expect run_command("game due")
      == printed("ember -> burn\nfireball -> burn\nward -> burn\ntwin -> fireball -> burn\n")
    expect run_command("game due ward") == printed("ward -> burn\nward -> shield\n")

    expect commit_text("checked-all\nend").exit_code == 0
    expect run_command("game due") == printed("")
  })
}

test "after a rename, queries answer as before, in the order of the new names" with scenarios {
  with_game(() => {
    expect commit_text("checked-all\nchanged burn\nchanged damage\nend").exit_code == 0
    expect run_command("game due") == printed("fireball -> burn\nsalve -> burn\n")

    expect commit_text("rename burn scorch\nrename salve balm\nend").exit_code == 0
    expect run_command("game due") == printed("balm -> scorch\nfireball -> damage\n")
    expect run_command("game due balm") == printed("balm -> scorch\nbalm -> scorch -> damage\n")
    expect run_command("game affected scorch") == printed("1 balm\n1 fireball\n")
    expect run_command("game paths fireball damage --max 2")
      == printed("fireball -> damage\nfireball -> scorch -> damage\n")
    expect run_command("game neighbors burn") == complaint(1, "there's no card or rule named burn")
  })
}

fn taken(name: Str) -> Text {
  "{name} is taken, and only rules with the same text that point to the same things can merge"
}

const renames_among_other_lines = """
  rule burn Lose 1 life each turn.
  rule Burn Lose 1 life each turn.
  rule damage
  rule shield Prevent the next damage.
  card fireball Deal 3 damage, and burn.
  card salve End one burn.
  card ward Gain a shield.
  link burn damage
  link Burn damage
  link fireball burn
  link fireball Burn
  link salve Burn
  link ward shield
  checked-all
  rename Burn burn
  rule shield Prevent the next 2 damage.
  rename shield barrier
  rename salve balm
  rename damage harm
  card salve Heal 2.
  end
  """

test "renames and merges apply in order with the other lines" with scenarios {
  with_empty_store(() => {
    expect commit_text(renames_among_other_lines) == printed("committed batch 1\n")
    expect run_command("game due") == printed("salve\nward -> barrier\n")
    expect run_command("game neighbors burn")
      == printed("rule burn Lose 1 life each turn.\n-> rule harm\n<- card balm\n<- card fireball\n")

    expect commit_text("rename ward aegis\nrename burn barrier\nend\n")
      == complaint(1, "line 2: {taken("barrier")}")
    expect commit_text("rename shield guard\nend\n")
      == complaint(1, "line 1: there's no card or rule named shield")
    expect commit_text("rename burn burn\nend\n")
      == complaint(1, "line 1: burn can't be renamed to itself")

    exported = """
      card balm End one burn.
      rule barrier Prevent the next 2 damage.
      rule burn Lose 1 life each turn.
      card fireball Deal 3 damage, and burn.
      rule harm
      card salve Heal 2.
      card ward Gain a shield.
      link balm burn
      link burn harm
      link fireball burn
      link ward barrier
      end

      """
    expect run_command("game export") == printed(exported)
    marks = "checked balm\nchecked fireball\nchecked ward\nchanged barrier\nchanged salve\n"
    expect run_command("game export --checks")
      == printed("{exported.trim_suffix("end\n")}{marks}end\n")
  })
}

fn hidden_from(cards: Str) -> Text {
  "this merge would hide a change to Burn from {cards}; "
    + "before it, put `checked CARD` for each such card, or `changed burn`"
}

test "a merge can't take a card off the due list" with scenarios {
  with_game(() => {
    twin = "rule Burn Lose 2.\nlink Burn damage\ncard ember\nlink ember Burn\nchecked-all"
    expect commit_text("{twin}\nrule Burn Lose 1 life each turn.\nend").exit_code == 0
    expect commit_text("rename Burn burn\nend") == complaint(1, "line 1: {hidden_from("ember")}")
    expect run_command("game due") == printed("ember -> Burn\n")

    expect commit_text("checked ember\nrename Burn burn\nend") == printed("committed batch 3\n")
    expect run_command("game due") == printed("")
  })
}

const twin_reworded_since_the_check = """
  rule burn Lose 1.
  rule Burn Lose 5.
  rule heal
  rule life
  card fireball
  card salve
  link fireball burn
  link salve Burn
  link salve heal
  link heal life
  checked-all
  rule Burn Lose 1.
  changed life
  end
  """

test "a merge can't hide a rewrite from a card that has other reasons" with scenarios {
  with_empty_store(() => {
    expect commit_text(twin_reworded_since_the_check) == printed("committed batch 1\n")
    expect commit_text("rename Burn burn\nend") == complaint(1, "line 1: {hidden_from("salve")}")
    expect commit_text("changed salve\nrename Burn burn\nchecked-all\nend")
      == complaint(1, "line 2: {hidden_from("salve")}")
    expect run_command("game due salve") == printed("salve -> Burn\nsalve -> heal -> life\n")

    expect commit_text("changed burn\nrename Burn burn\nend") == printed("committed batch 2\n")
    expect run_command("game due") == printed("fireball -> burn\nsalve -> burn\n")
  })
}

// The rules r0, r1 and r2 are alike, and are merged each into the next. The deck's cards lead back
// to the turn, and so to those rules. Only c0 is checked, and again after r0 has changed.
const copies_merged_in_a_row = """
  rule turn
  rule deck
  rule win
  rule draw
  rule r0 x
  rule r1 x
  rule r2 x
  card c0
  card c1
  link turn draw
  link turn r0
  link turn r1
  link turn win
  link draw deck
  link r0 deck
  link r1 deck
  link r2 deck
  link deck win
  link deck c0
  link deck c1
  link c0 turn
  link c1 turn
  checked c0
  changed r0
  checked c0
  rename r0 r1
  rename r1 r2
  end
  """

test "merges in a row go through, and make no card due that has seen each rule" with scenarios {
  with_empty_store(() => {
    expect commit_text(copies_merged_in_a_row) == printed("committed batch 1\n")
    expect run_command("game due") == printed("c1\n")
  })
}

test "paths has one path through merged rules, and none through cards that only lead back"
    with scenarios {
  with_empty_store(() => {
    expect commit_text(copies_merged_in_a_row) == printed("committed batch 1\n")
    expect run_command("game paths turn win --max 5")
      == printed("turn -> draw -> deck -> win\nturn -> r2 -> deck -> win\nturn -> win\n")
  })
}

test "a store that already has a merge which hid a change still opens" with scenarios {
  // Its batch ends with `checked a`, `changed B`, `changed a` and `rename B b`.
  head = "576921863150613a85360487ab70ce0fddfcfa001fa95f472a2e40dd790001183c"
  records = "8163ec68c39cf04161c078d140c39cf04162c0fdbc40c39cf04142c0fdbc40c2b20b41614142c1d7"
    + "6f4161c1b2ae4142c1b2ae4161c2213641424162"
  with_old_store(head, records, () => {
    expect run_command("game due a") == printed("a\n")
    expect commit_text("end") == printed("committed batch 2\n")
    expect run_command("game export --checks")
      == printed("card a\nrule b\nlink a b\nchecked a\nchanged a\nend\n")
  })
}

test "a refused rename names its line" with scenarios {
  with_game(() => {
    (line, message) = each(
      ("rename burn", "expected exactly two names"),
      ("rename salve cure", "there's no card or rule named salve"),
      ("rename burn burn", "burn can't be renamed to itself"),
      ("rename fireball balm", taken("balm")),
    )
    before = run_command("game export")
    expect commit_text("rename salve balm\n{line}\nend") == complaint(1, "line 2: {message}")
    expect run_command("game export") == before
  })
}

test "a store from before there were checks opens, with every card due" with scenarios {
  head = "c93158518947105285360487ab70ce0fddfcfa001f9b87e9bed2f053c70001183c"
  records = "8163ec67c39cf04161c078d14348692ec39cf04162c0fdbc40c39cf04163c0fdbc40c2b20b416141"
    + "62c2b20b41614163c2b46441614163c188234163"
  with_old_store(head, records, () => {
    expect run_command("game export") == printed("card a Hi.\nrule b\nlink a b\nend\n")
    expect run_command("game due") == printed("a\n")
    expect commit_text("checked a\nchanged b\nend") == printed("committed batch 2\n")
    expect run_command("game due") == printed("a -> b\n")
  })
}

// Runs a test's commands on a machine where `game` has these files, which are in hex.
fn with_old_store(head: Str, records: Str, scene: fn()) {
  with_no_store(() => {
    write_file("game/head", from_hex(head))
    write_file("game/log.0", from_hex(records))
    scene()
  })
}

fn from_hex(digits: Str) -> List<u8> { codec.from_hex(digits) else panic("these are hex digits") }

test "an export builds the same prototype in another store" with scenarios {
  with_game(() => {
    exported = """
      rule burn Lose 1 life each turn.
      rule damage
      card fireball Deal 3 damage, and burn.
      card salve End one burn.
      link burn damage
      link damage burn
      link fireball burn
      link fireball damage
      link salve burn
      end

      """
    expect run_command("game export") == printed(exported)
    init_store("other")
    expect run_command("other commit", input: exported).exit_code == 0
    expect run_command("other export") == printed(exported)
  })
}

test "an export ticks nothing off, and has the checks only if it's asked to" with scenarios {
  with_game(() => {
    plain = run_command("game export").stdout
    expect run_command("game export --checks") == printed(plain)
    expect commit_text("checked-all\nchanged damage\nchecked salve\nend").exit_code == 0
    expect run_command("game export") == printed(plain)
    expect run_command("game export --checks") == printed(
      plain.trim_suffix("end\n") + "checked fireball\nchanged damage\nchecked salve\nend\n"
    )

    expect commit_text(plain).exit_code == 0
    expect run_command("game due") == printed("fireball -> damage\n")
  })
}

test "a batch can come from standard input" with scenarios {
  with_game(() => {
    expect commit_text("delete salve\nend") == printed("committed batch 2\n")
    expect run_command("game commit -", input: "rule ward\nend") == printed("committed batch 3\n")
    expect run_command("game status") == printed("batches 3\ncards 1\nrules 3\nreferences 4\n")
  })
}

test "a refused batch names its line, and none of it is kept" with scenarios {
  with_game(() => {
    expect commit_text("card ice\n\nlink ice freeze\nend")
      == complaint(1, "line 3: there's no card or rule named freeze")
    expect commit_text("card ice\ndelete burn\nend")
      == complaint(1, "line 2: burn is still referred to by damage, fireball, salve")
    expect commit_text("card burn\nend") == complaint(1, "line 1: burn is already a rule")
    expect commit_text("unlink burn salve\nend")
      == complaint(1, "line 1: burn doesn't point to salve")
    expect commit_text("card ice\nlink ice\nend")
      == complaint(1, "line 2: expected exactly two names")
    expect commit_text("card ice\n")
      == complaint(1, "the batch has no `end` line, so it may be cut short")
    expect run_command("game status") == printed("batches 1\ncards 2\nrules 2\nreferences 5\n")
  })
}

type Lines = List<Line> where it.size <= 3
type Action = commit(Lines) | link(Name, Name) | rename(Name, Name) | compact | init | cut_power
type Actions = List<Action> where it.size <= 16

fn commit_to_both(edit model: Model, lines: [Line]) {
  answer = commit_text(lines.map(line => "{line.text()}\n").join("") + "end")
  if model.commit(lines) is some(number) {
    expect answer == printed("committed batch {number}\n")
  } else {
    expect answer.exit_code == 1 and answer.stdout.is_empty()
  }
}

test "after any commands, every query agrees with a plain model" (actions: Actions) with scenarios {
  with_empty_store(() => {
    var model = Model()
    commit_to_both(edit model, opening())
    for action in actions {
      match action {
        :commit(lines) => commit_to_both(edit model, lines)
        :link(from, to) => commit_to_both(edit model, [:link(from, to)])
        :rename(name, new_name) => commit_to_both(edit model, [:rename(name, new_name)])
        :compact => expect run_command("game compact") == CommandResult {}
        :init => expect run_command("game init") == CommandResult {}
        :cut_power => power_loss()
      }

      expect run_command("game export") == printed(model.export())
      expect run_command("game due") == printed(lines_of(model.first_reasons(none)))
    }

    expect run_command("game status") == printed(model.status())
    exported = run_command("game export --checks").stdout
    init_store("twin")
    expect run_command("twin commit", input: exported).exit_code == 0
    expect run_command("twin due") == printed(lines_of(model.first_reasons(none)))
    for card in model.cards() {
      expected = printed(lines_of(model.reasons(card, none)))
      expect run_command("game due {card.name}") == expected
      expect run_command("twin due {card.name}") == expected
    }

    names = model.names()
    for name in names {
      expect run_command("game neighbors {name.name}") == printed(model.neighbors(name))
      expect run_command("game affected {name.name}") == printed(model.affected(name))
      expect run_command("game paths {names[0].name} {name.name} --max 3")
        == printed(model.paths(names[0], name, 3))
    }
  })
}

test "a store can be named with a dot at the end" with scenarios {
  with_game(() => {
    expect run_command("game/. neighbors salve") == run_command("game neighbors salve")
  })
}

test "every command works however the store's folder is spelled" with scenarios {
  with_game(() => {
    folder = each("", "./", "game/../", "/here/") + "new" + each("", "/", "/.", "/./", "//", "/./.")
    for command in every_command {
      answer = run_command("{folder} {command}")
      expect answer.exit_code == 0 and answer == run_command("plain {command}")
    }

    expect run_command("new export") == run_command("game export")
  })
}

test "missing files and folders" with scenarios {
  with_game(() => {
    expect run_command("typo status") == complaint(2, "typo isn't a store; `init` makes one")
    expect run_command("first.txt status")
      == complaint(2, "first.txt isn't a store; `init` makes one")
    expect run_command(". status") == complaint(2, ". isn't a store; `init` makes one")
    expect run_command(". init") == complaint(2, ". isn't a store, and isn't empty")
    expect run_command("game commit typo") == complaint(2, `"typo": no such file or folder`)
  })
}

test "damage is reported, and nothing is answered" with scenarios {
  with_game(() => {
    records = contents_of("game/log.0")
    write_file("game/log.0", records.replace("salve", "solve"))
    expect run_command("game neighbors burn")
      == complaint(3, "game is damaged: its log doesn't match its checksum")
  })
}

table Harm    | message: Str {
  changed_log | "its log doesn't match its checksum"
  cut_log     | "committed batches are missing from its log"
  lost_log    | "committed batches are missing from its log"
  lost_head   | "its head file is missing"
  cut_head    | "its head file is corrupt, or from a newer version"
  old_head    | "its head file names a log that's gone, and another log is there"
  first_head  | "its head file names a log that's gone, and another log is there"
}

fn do_harm(harm: Harm) {
  head = contents_of("game/head")
  records = contents_of("game/log.0")
  match harm {
    :changed_log => write_file("game/log.0", records.replace("salve", "solve"))
    :cut_log => write_file("game/log.0", records[..records.size - 1])
    :lost_log => remove_file("game/log.0")
    :lost_head => remove_file("game/head")
    :cut_head => write_file("game/head", head[..head.size - 1])
    :old_head => {
      expect run_command("game compact") == CommandResult {}
      write_file("game/head", head)
    }
    :first_head => {
      expect run_command("game compact") == CommandResult {}
      init_store("new")
      write_file("game/head", contents_of("new/head"))
    }
  }
}

const every_command: List<Text> = [
  "init",
  "commit first.txt",
  "compact",
  "status",
  "neighbors burn",
  "affected burn",
  "paths salve damage --max 2",
  "due",
  "due salve",
  "export",
  "export --checks",
]

fn files_of_game() -> List<List<u8>?> {
  ["head", "log.0", "log.1", "log.2"].map(name => read_file_bytes("game/{name}"))
}

test "every command reports a damaged store, and leaves its files alone" with scenarios {
  with_game(() => {
    harm = each(Harm.all)
    do_harm(harm)
    before = files_of_game()
    for command in every_command {
      expect run_command("game {command}") == complaint(3, "game is damaged: {harm.message}")
      expect files_of_game() == before
    }
  })
}

test "a query whose reader goes away ends quietly" with scenarios {
  with_game(() => {
    process = start_command(
      each("game export", "game paths salve damage --max 2", "game due salve", "game due")
    )
    process.close_output()
    expect process.wait_for_exit(1m) == 141
  })
}

test "a commit whose answer can't be printed says that it went through" with scenarios {
  with_game(() => {
    process = start_command("game commit", piped_input: "card ice\nend")
    process.close_output()
    expect process.wait_for_exit(1m) == 4
    expect run_command("game neighbors ice") == printed("card ice\n")
  })
}

test "after an unsure commit, a batch that status has counted outlasts a power cut" with scenarios {
  with_game(() => {
    // Only the last sync fails, which is that of the folder once the head is renamed.
    main_host().edit_disk(disk => disk.syncs_before_failure = 3)
    expect commit_text("card ice\nend").exit_code == 4
    main_host().edit_disk(disk => disk.syncs_before_failure = none)

    landed = printed("batches 2\ncards 3\nrules 2\nreferences 5\n")
    expect run_command("game status") == landed
    power_loss()
    expect run_command("game status") == landed
  })
}

// It has every kind of line, and a merge.
const every_kind_of_change = """
  rule freeze Skip a turn.
  card ice
  link ice freeze
  link fireball freeze
  unlink fireball burn
  checked-all
  changed damage
  checked fireball
  delete salve
  rename damage harm
  rule Freeze Skip a turn.
  link burn Freeze
  changed freeze
  rename Freeze freeze
  end
  """

// Adds batches to commit. The long one makes its commit compact the log.
fn with_batches(scene: fn()) {
  with_game(() => {
    write_file("rework.txt", every_kind_of_change)
    write_file("ward.txt", "rule ward\nlink salve ward\nend")
    write_file("long.txt", "rule lore {"x".repeat(70_000)}\n{every_kind_of_change}")
    scene()
  })
}

// Between them, these show both halves of the references that the batches change, and their checks.
const reads: List<Text> = [
  "game export",
  "game status",
  "game neighbors burn",
  "game neighbors freeze",
  "game due",
]

// If the disk fails after a compaction has taken effect, this stays until the next change.
const replaced_log = "game/log.0"

test "whatever fails, a batch is there whole or not at all" with scenarios {
  with_batches(() => check_all_or_nothing("game commit rework.txt", reads: reads))
}

test "whatever fails, a batch that compacts the log is there whole or not at all" with scenarios {
  with_batches(() => check_all_or_nothing("game commit long.txt", reads: reads, ignored_files: [
    replaced_log,
  ]))
}

test "whatever fails while a torn batch is cut off, it never comes back" with scenarios {
  with_batches(() => {
    records = contents_of("game/log.0")
    torn = log.record_of([:put("ghost", :card, "x".repeat(5000)), :link("ghost", "burn")])
    write_file("game/log.0", records + torn[..torn.size - 3])
    check_all_or_nothing("game commit rework.txt", reads: reads)
  })
}

test "whatever fails, compaction changes nothing" with scenarios {
  with_batches(() => {
    expect commit_text("checked-all\nchanged damage\nchecked fireball\nend").exit_code == 0
    check_all_or_nothing("game compact", reads: reads, ignored_files: [replaced_log])
  })
}

test "whatever fails, a new store is empty or isn't there" with scenarios {
  with_game(() => check_all_or_nothing("new init", reads: ["new status"]))
}

test "whatever fails, a new store's first batch is there whole or not at all" with scenarios {
  with_game(() => {
    init_store("new")
    text = "x".repeat(each(1, 70_000))
    check_all_or_nothing(
      "new commit",
      input: "rule lore {text}\nend",
      reads: ["new status"],
      ignored_files: if text.size > 1 { ["new/log.0"] } else { [] },
    )
  })
}

test "whatever stops a change, what status then says outlasts a power cut" with scenarios {
  with_batches(() => {
    (folder, command) = each(
      ("game", "commit rework.txt"),
      ("game", "commit long.txt"),
      ("game", "compact"),
      ("new", "init"),
    )
    _ = simulate(() => run_command("{folder} {command}"))

    said = run_command("{folder} status")
    expect said.exit_code == 0 or (folder == "new" and said.stderr.contains("isn't a store"))
    power_loss()
    expect run_command("{folder} status") == said
  })
}

table Concurrent | arguments: Str {
  rework         | "game commit rework.txt"
  ward           | "game commit ward.txt"
  long           | "game commit long.txt"
  compact        | "game compact"
  init           | "game init"
  read           | "game neighbors burn"
}

test "two commands at once act as if one ran after the other" (
  first: Concurrent,
  second: Concurrent,
) with scenarios {
  with_batches(() => check_concurrent(first.arguments, second.arguments, reads: reads))
}

// Commits a card and a rule of its own, which point to each other and to burn.
fn commit_pair(n: Int) -> Bool {
  links = "link c{n} r{n}\nlink r{n} c{n}\nlink c{n} burn"
  commit_text("card c{n}\nrule r{n}\n{links}\nend").stdout.starts_with("committed")
}

test "acknowledged batches outlast faults, other writers, compaction and a power cut"
    with scenarios {
  with_game(() => {
    is_acknowledged = simulate(() => tasks.map_index(3, n => {
      if n == 1 { _ = run_command("game compact") }
      commit_pair(n)
    }))

    expect commit_pair(3)
    power_loss()

    burn = run_command("game neighbors burn")
    expect burn.exit_code == 0
    for n, was_acknowledged in is_acknowledged + [true] {
      card = run_command("game neighbors c{n}")
      rule = run_command("game neighbors r{n}")
      if was_acknowledged or burn.stdout.contains("<- card c{n}\n") {
        expect card == printed("card c{n}\n-> rule burn\n-> rule r{n}\n<- rule r{n}\n")
        expect rule == printed("rule r{n}\n-> card c{n}\n<- card c{n}\n")
        expect burn.stdout.contains("<- card c{n}\n")
      } else {
        expect card.exit_code == 1 and rule.exit_code == 1
      }
    }
  })
}
