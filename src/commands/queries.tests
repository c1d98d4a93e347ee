// What each query prints.
import server/scenarios { run_command }
import /src/main { commit_text, complaint, init_store, printed, with_empty_store, with_game }

test "neighbors shows a component and both of its lists" with scenarios {
  with_game(() => {
    expect run_command("game neighbors burn") == printed(
      "rule burn Lose 1 life each turn.\n"
        + "-> rule damage\n<- rule damage\n<- card fireball\n<- card salve\n"
    )
    expect run_command("game neighbors ice") == complaint(1, "there's no card or rule named ice")
  })
}

test "affected lists the cards that lead to a rule, nearest first" with scenarios {
  with_game(() => {
    expect commit_text("card apprentice\nlink apprentice salve\nend").exit_code == 0
    expect run_command("game affected damage") == printed("1 fireball\n2 salve\n3 apprentice\n")
    expect run_command("game affected damage --max 2") == printed("1 fireball\n2 salve\n")
    expect run_command("game affected fireball") == printed("")
    expect run_command("game affected ice") == complaint(1, "there's no card or rule named ice")
    expect run_command("game affected damage --max -1").exit_code == 2
  })
}

test "paths lists those within the limit, and doesn't go round a cycle" with scenarios {
  with_game(() => {
    expect run_command("game paths fireball damage --max 99")
      == printed("fireball -> burn -> damage\nfireball -> damage\n")
    expect run_command("game paths fireball damage --max 1") == printed("fireball -> damage\n")
    expect run_command("game paths damage fireball --max 99") == printed("")
    expect run_command("game paths burn burn --max 99") == printed("burn\n")
    expect run_command("game paths ice burn --max 1")
      == complaint(1, "there's no card or rule named ice")
    expect run_command("game paths salve burn").exit_code == 2
  })
}

test "due lists a card's reasons, until it's checked" with scenarios {
  with_game(() => {
    expect run_command("game due salve")
      == printed("salve\nsalve -> burn\nsalve -> burn -> damage\n")
    expect commit_text("checked salve\nend").exit_code == 0
    expect run_command("game due salve") == printed("")
    expect commit_text("changed damage\nchanged fireball\nend").exit_code == 0
    expect run_command("game due salve") == printed("salve -> burn -> damage\n")
    expect run_command("game due salve --max 1") == printed("")
    expect run_command("game due burn")
      == complaint(1, "burn is a rule, and only cards are checked")
    expect run_command("game due ice") == complaint(1, "there's no card or rule named ice")
    expect run_command("game due salve --max -1").exit_code == 2
  })
}

const changes_after_a_check = """
  rule burn Lose 1 life each turn.
  rule damage
  rule shield Prevent the next damage.
  card fireball Deal 3 damage, and burn.
  card salve End one burn.
  card scout Look at the top card.
  card twin Copy a fireball.
  card ward Gain a shield, and end one burn.
  link fireball damage
  link fireball burn
  link salve burn
  link twin fireball
  link ward shield
  link ward burn
  link burn damage
  link damage burn
  link shield damage
  checked-all
  rule damage Damage is dealt at the end of the turn.
  card scout Look at the top card.
  link salve burn
  card ember Burn.
  link ember burn
  end
  """

test "due keeps the list of cards to look at, as they're checked and rules change" with scenarios {
  with_empty_store(() => {
    expect commit_text(changes_after_a_check) == printed("committed batch 1\n")
    expect run_command("game due") == printed(
      "ember\nfireball -> damage\nsalve -> burn -> damage\n"
        + "twin -> fireball -> damage\nward -> burn -> damage\n"
    )
    expect run_command("game due --max 1") == printed("ember\nfireball -> damage\n")
    expect run_command("game due ember --max 1") == printed("ember\nember -> burn\n")

    expect commit_text("checked fireball\nchecked burn\nend\n")
      == complaint(1, "line 2: burn is a rule, and only cards are checked")
    expect commit_text(
      "checked ember\nchecked ward\nunlink burn damage\nchecked salve\nchanged shield\nend\n"
    ) == printed("committed batch 2\n")
    expect run_command("game due")
      == printed("ember -> burn\nfireball -> burn\nward -> burn\ntwin -> fireball -> burn\n")
    expect run_command("game due ward") == printed("ward -> burn\nward -> shield\n")

    expect commit_text("checked-all\nend").exit_code == 0
    expect run_command("game due") == printed("")
  })
}

test "an export builds the same prototype in another store" with scenarios {
  with_game(() => {
    exported = """
      rule burn Lose 1 life each turn.
      rule damage
      card fireball Deal 3 damage, and burn.
      card salve End one burn.
      link burn damage
      link damage burn
      link fireball burn
      link fireball damage
      link salve burn
      end

      """
    expect run_command("game export") == printed(exported)
    init_store("other")
    expect run_command("other commit", input: exported).exit_code == 0
    expect run_command("other export") == printed(exported)
  })
}

test "an export ticks nothing off, and has the checks only if it's asked to" with scenarios {
  with_game(() => {
    plain = run_command("game export").stdout
    expect run_command("game export --checks") == printed(plain)
    expect commit_text("checked-all\nchanged damage\nchecked salve\nend").exit_code == 0
    expect run_command("game export") == printed(plain)
    expect run_command("game export --checks") == printed(
      plain.trim_suffix("end\n") + "checked fireball\nchanged damage\nchecked salve\nend\n"
    )

    expect commit_text(plain).exit_code == 0
    expect run_command("game due") == printed("fireball -> damage\n")
  })
}
