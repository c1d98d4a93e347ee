// Kills, power cuts, failing disks, and commands that run at once.
import tasks
import server/scenarios {
  check_all_or_nothing, check_concurrent, main_host, power_loss, run_command, write_file,
}
import /src/log
import /src/main { commit_text, contents_of, init_store, printed, with_game }

// It has every kind of line, and a merge.
const every_kind_of_change = """
  rule freeze Skip a turn.
  card ice
  link ice freeze
  link fireball freeze
  unlink fireball burn
  checked-all
  changed damage
  checked fireball
  delete salve
  rename damage harm
  rule Freeze Skip a turn.
  link burn Freeze
  changed freeze
  rename Freeze freeze
  end
  """

// Adds batches to commit. The long one makes its commit compact the log.
fn with_batches(scene: fn()) {
  with_game(() => {
    write_file("rework.txt", every_kind_of_change)
    write_file("ward.txt", "rule ward\nlink salve ward\nend")
    write_file("long.txt", "rule lore {"x".repeat(70_000)}\n{every_kind_of_change}")
    scene()
  })
}

// Between them, these show both halves of the references that the batches change, and their checks.
const reads: List<Text> = [
  "game export",
  "game status",
  "game neighbors burn",
  "game neighbors freeze",
  "game due",
]

// If the disk fails after a compaction has taken effect, this stays until the next change.
const replaced_log = "game/log.0"

test "whatever fails, a batch is there whole or not at all" with scenarios {
  with_batches(() => check_all_or_nothing("game commit rework.txt", reads: reads))
}

test "whatever fails, a batch that compacts the log is there whole or not at all" with scenarios {
  with_batches(() => check_all_or_nothing("game commit long.txt", reads: reads, ignored_files: [
    replaced_log,
  ]))
}

test "whatever fails while a torn batch is cut off, it never comes back" with scenarios {
  with_batches(() => {
    records = contents_of("game/log.0")
    torn = log.record_of([:put("ghost", :card, "x".repeat(5000)), :link("ghost", "burn")])
    write_file("game/log.0", records + torn[..torn.size - 3])
    check_all_or_nothing("game commit rework.txt", reads: reads)
  })
}

test "whatever fails, compaction changes nothing" with scenarios {
  with_batches(() => {
    expect commit_text("checked-all\nchanged damage\nchecked fireball\nend").exit_code == 0
    check_all_or_nothing("game compact", reads: reads, ignored_files: [replaced_log])
  })
}

test "whatever fails, a new store is empty or isn't there" with scenarios {
  with_game(() => check_all_or_nothing("new init", reads: ["new status"]))
}

test "whatever fails, a new store's first batch is there whole or not at all" with scenarios {
  with_game(() => {
    init_store("new")
    text = "x".repeat(each(1, 70_000))
    check_all_or_nothing(
      "new commit",
      input: "rule lore {text}\nend",
      reads: ["new status"],
      ignored_files: if text.size > 1 { ["new/log.0"] } else { [] },
    )
  })
}

test "whatever stops a change, what status then says outlasts a power cut" with scenarios {
  with_batches(() => {
    (folder, command) = each(
      ("game", "commit rework.txt"),
      ("game", "commit long.txt"),
      ("game", "compact"),
      ("new", "init"),
    )
    _ = simulate(() => run_command("{folder} {command}"))

    said = run_command("{folder} status")
    expect said.exit_code == 0 or (folder == "new" and said.stderr.contains("isn't a store"))
    power_loss()
    expect run_command("{folder} status") == said
  })
}

test "after an unsure commit, a batch that status has counted outlasts a power cut" with scenarios {
  with_game(() => {
    // Only the last sync fails, which is that of the folder once the head is renamed.
    main_host().edit_disk(disk => disk.syncs_before_failure = 3)
    expect commit_text("card ice\nend").exit_code == 4
    main_host().edit_disk(disk => disk.syncs_before_failure = none)

    landed = printed("batches 2\ncards 3\nrules 2\nreferences 5\n")
    expect run_command("game status") == landed
    power_loss()
    expect run_command("game status") == landed
  })
}

table Concurrent | arguments: Str {
  rework         | "game commit rework.txt"
  ward           | "game commit ward.txt"
  long           | "game commit long.txt"
  compact        | "game compact"
  init           | "game init"
  read           | "game neighbors burn"
}

test "two commands at once act as if one ran after the other" (
  first: Concurrent,
  second: Concurrent,
) with scenarios {
  with_batches(() => check_concurrent(first.arguments, second.arguments, reads: reads))
}

// Commits a card and a rule of its own, which point to each other and to burn.
fn commit_pair(n: Int) -> Bool {
  links = "link c{n} r{n}\nlink r{n} c{n}\nlink c{n} burn"
  commit_text("card c{n}\nrule r{n}\n{links}\nend").stdout.starts_with("committed")
}

test "acknowledged batches outlast faults, other writers, compaction and a power cut"
    with scenarios {
  with_game(() => {
    is_acknowledged = simulate(() => tasks.map_index(3, n => {
      if n == 1 { _ = run_command("game compact") }
      commit_pair(n)
    }))

    expect commit_pair(3)
    power_loss()

    burn = run_command("game neighbors burn")
    expect burn.exit_code == 0
    for n, was_acknowledged in is_acknowledged + [true] {
      card = run_command("game neighbors c{n}")
      rule = run_command("game neighbors r{n}")
      if was_acknowledged or burn.stdout.contains("<- card c{n}\n") {
        expect card == printed("card c{n}\n-> rule burn\n-> rule r{n}\n<- rule r{n}\n")
        expect rule == printed("rule r{n}\n-> card c{n}\n<- card c{n}\n")
        expect burn.stdout.contains("<- card c{n}\n")
      } else {
        expect card.exit_code == 1 and rule.exit_code == 1
      }
    }
  })
}
