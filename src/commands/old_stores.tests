// Stores that older programs wrote still open.
import codec
import server/scenarios { run_command, write_file }
import /src/main { commit_text, printed, with_no_store }

// Runs a test's commands on a machine where `game` has these files, which are in hex.
fn with_old_store(head: Str, records: Str, scene: fn()) {
  with_no_store(() => {
    write_file("game/head", from_hex(head))
    write_file("game/log.0", from_hex(records))
    scene()
  })
}

fn from_hex(digits: Str) -> List<u8> { codec.from_hex(digits) else panic("these are hex digits") }

test "a store from before there were checks opens, with every card due" with scenarios {
  head = "c93158518947105285360487ab70ce0fddfcfa001f9b87e9bed2f053c70001183c"
  records = "8163ec67c39cf04161c078d14348692ec39cf04162c0fdbc40c39cf04163c0fdbc40c2b20b416141"
    + "62c2b20b41614163c2b46441614163c188234163"
  with_old_store(head, records, () => {
    expect run_command("game export") == printed("card a Hi.\nrule b\nlink a b\nend\n")
    expect run_command("game due") == printed("a\n")
    expect commit_text("checked a\nchanged b\nend") == printed("committed batch 2\n")
    expect run_command("game due") == printed("a -> b\n")
  })
}

test "a store that already has a merge which hid a change still opens" with scenarios {
  // Its batch ends with `checked a`, `changed B`, `changed a` and `rename B b`.
  head = "576921863150613a85360487ab70ce0fddfcfa001fa95f472a2e40dd790001183c"
  records = "8163ec68c39cf04161c078d140c39cf04162c0fdbc40c39cf04142c0fdbc40c2b20b41614142c1d7"
    + "6f4161c1b2ae4142c1b2ae4161c2213641424162"
  with_old_store(head, records, () => {
    expect run_command("game due a") == printed("a\n")
    expect commit_text("end") == printed("committed batch 2\n")
    expect run_command("game export --checks")
      == printed("card a\nrule b\nlink a b\nchecked a\nchanged a\nend\n")
  })
}
