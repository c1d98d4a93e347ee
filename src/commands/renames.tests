// Renames to a free name, and the merges of two rules.
import server/scenarios { run_command }
import /src/main { commit_text, complaint, printed, with_empty_store, with_game }

test "after a rename, queries answer as before, in the order of the new names" with scenarios {
  with_game(() => {
    expect commit_text("checked-all\nchanged burn\nchanged damage\nend").exit_code == 0
    expect run_command("game due") == printed("fireball -> burn\nsalve -> burn\n")

    expect commit_text("rename burn scorch\nrename salve balm\nend").exit_code == 0
    expect run_command("game due") == printed("balm -> scorch\nfireball -> damage\n")
    expect run_command("game due balm") == printed("balm -> scorch\nbalm -> scorch -> damage\n")
    expect run_command("game affected scorch") == printed("1 balm\n1 fireball\n")
    expect run_command("game paths fireball damage --max 2")
      == printed("fireball -> damage\nfireball -> scorch -> damage\n")
    expect run_command("game neighbors burn") == complaint(1, "there's no card or rule named burn")
  })
}

fn taken(name: Str) -> Text {
  "{name} is taken, and only rules with the same text that point to the same things can merge"
}

const renames_among_other_lines = """
  rule burn Lose 1 life each turn.
  rule Burn Lose 1 life each turn.
  rule damage
  rule shield Prevent the next damage.
  card fireball Deal 3 damage, and burn.
  card salve End one burn.
  card ward Gain a shield.
  link burn damage
  link Burn damage
  link fireball burn
  link fireball Burn
  link salve Burn
  link ward shield
  checked-all
  rename Burn burn
  rule shield Prevent the next 2 damage.
  rename shield barrier
  rename salve balm
  rename damage harm
  card salve Heal 2.
  end
  """

test "renames and merges apply in order with the other lines" with scenarios {
  with_empty_store(() => {
    expect commit_text(renames_among_other_lines) == printed("committed batch 1\n")
    expect run_command("game due") == printed("salve\nward -> barrier\n")
    expect run_command("game neighbors burn")
      == printed("rule burn Lose 1 life each turn.\n-> rule harm\n<- card balm\n<- card fireball\n")

    expect commit_text("rename ward aegis\nrename burn barrier\nend\n")
      == complaint(1, "line 2: {taken("barrier")}")
    expect commit_text("rename shield guard\nend\n")
      == complaint(1, "line 1: there's no card or rule named shield")
    expect commit_text("rename burn burn\nend\n")
      == complaint(1, "line 1: burn can't be renamed to itself")

    exported = """
      card balm End one burn.
      rule barrier Prevent the next 2 damage.
      rule burn Lose 1 life each turn.
      card fireball Deal 3 damage, and burn.
      rule harm
      card salve Heal 2.
      card ward Gain a shield.
      link balm burn
      link burn harm
      link fireball burn
      link ward barrier
      end

      """
    expect run_command("game export") == printed(exported)
    marks = "checked balm\nchecked fireball\nchecked ward\nchanged barrier\nchanged salve\n"
    expect run_command("game export --checks")
      == printed("{exported.trim_suffix("end\n")}{marks}end\n")
  })
}

test "a refused rename names its line" with scenarios {
  with_game(() => {
    (line, message) = each(
      ("rename burn", "expected exactly two names"),
      ("rename salve cure", "there's no card or rule named salve"),
      ("rename burn burn", "burn can't be renamed to itself"),
      ("rename fireball balm", taken("balm")),
    )
    before = run_command("game export")
    expect commit_text("rename salve balm\n{line}\nend") == complaint(1, "line 2: {message}")
    expect run_command("game export") == before
  })
}

fn hidden_from(cards: Str) -> Text {
  "this merge would hide a change to Burn from {cards}; "
    + "before it, put `checked CARD` for each such card, or `changed burn`"
}

test "a merge can't take a card off the due list" with scenarios {
  with_game(() => {
    twin = "rule Burn Lose 2.\nlink Burn damage\ncard ember\nlink ember Burn\nchecked-all"
    expect commit_text("{twin}\nrule Burn Lose 1 life each turn.\nend").exit_code == 0
    expect commit_text("rename Burn burn\nend") == complaint(1, "line 1: {hidden_from("ember")}")
    expect run_command("game due") == printed("ember -> Burn\n")

    expect commit_text("checked ember\nrename Burn burn\nend") == printed("committed batch 3\n")
    expect run_command("game due") == printed("")
  })
}

const twin_reworded_since_the_check = """
  rule burn Lose 1.
  rule Burn Lose 5.
  rule heal
  rule life
  card fireball
  card salve
  link fireball burn
  link salve Burn
  link salve heal
  link heal life
  checked-all
  rule Burn Lose 1.
  changed life
  end
  """

test "a merge can't hide a rewrite from a card that has other reasons" with scenarios {
  with_empty_store(() => {
    expect commit_text(twin_reworded_since_the_check) == printed("committed batch 1\n")
    expect commit_text("rename Burn burn\nend") == complaint(1, "line 1: {hidden_from("salve")}")
    expect commit_text("changed salve\nrename Burn burn\nchecked-all\nend")
      == complaint(1, "line 2: {hidden_from("salve")}")
    expect run_command("game due salve") == printed("salve -> Burn\nsalve -> heal -> life\n")

    expect commit_text("changed burn\nrename Burn burn\nend") == printed("committed batch 2\n")
    expect run_command("game due") == printed("fireball -> burn\nsalve -> burn\n")
  })
}

// The rules r0, r1 and r2 are alike, and are merged each into the next. The deck's cards lead back
// to the turn, and so to those rules. Only c0 is checked, and again after r0 has changed.
const copies_merged_in_a_row = """
  rule turn
  rule deck
  rule win
  rule draw
  rule r0 x
  rule r1 x
  rule r2 x
  card c0
  card c1
  link turn draw
  link turn r0
  link turn r1
  link turn win
  link draw deck
  link r0 deck
  link r1 deck
  link r2 deck
  link deck win
  link deck c0
  link deck c1
  link c0 turn
  link c1 turn
  checked c0
  changed r0
  checked c0
  rename r0 r1
  rename r1 r2
  end
  """

test "merges in a row go through, and make no card due that has seen each rule" with scenarios {
  with_empty_store(() => {
    expect commit_text(copies_merged_in_a_row) == printed("committed batch 1\n")
    expect run_command("game due") == printed("c1\n")
  })
}

test "paths has one path through merged rules, and none through cards that only lead back"
    with scenarios {
  with_empty_store(() => {
    expect commit_text(copies_merged_in_a_row) == printed("committed batch 1\n")
    expect run_command("game paths turn win --max 5")
      == printed("turn -> draw -> deck -> win\nturn -> r2 -> deck -> win\nturn -> win\n")
  })
}
