// How a batch is given, and how it's kept or refused.
import server/scenarios { run_command, write_file }
import /src/main { commit_text, complaint, printed, with_empty_store, with_game }

test "a batch can come from standard input" with scenarios {
  with_game(() => {
    expect commit_text("delete salve\nend") == printed("committed batch 2\n")
    expect run_command("game commit -", input: "rule ward\nend") == printed("committed batch 3\n")
    expect run_command("game status") == printed("batches 3\ncards 1\nrules 3\nreferences 4\n")
  })
}

test "a refused batch names its line, and none of it is kept" with scenarios {
  with_game(() => {
    expect commit_text("card ice\n\nlink ice freeze\nend")
      == complaint(1, "line 3: there's no card or rule named freeze")
    expect commit_text("card ice\ndelete burn\nend")
      == complaint(1, "line 2: burn is still referred to by damage, fireball, salve")
    expect commit_text("card burn\nend") == complaint(1, "line 1: burn is already a rule")
    expect commit_text("unlink burn salve\nend")
      == complaint(1, "line 1: burn doesn't point to salve")
    expect commit_text("card ice\nlink ice\nend")
      == complaint(1, "line 2: expected exactly two names")
    expect commit_text("card ice\n")
      == complaint(1, "the batch has no `end` line, so it may be cut short")
    expect run_command("game status") == printed("batches 1\ncards 2\nrules 2\nreferences 5\n")
  })
}

const first_playtest = """
  # The first playtest.
  rule -1/-1 A counter that shrinks a creature.
  rule wither Damage is dealt as -1/-1 counters.
  card blight Put a counter on a creature.
  card Rot Wither.
  card echo Copy a Rot.
  card draft

  link blight -1/-1
  link wither -1/-1
  link -1/-1 wither
  link Rot wither
  link echo Rot
  link draft wither
  link draft draft
  delete draft
  checked-all
  changed wither
  checked blight
  end
  """

test "a batch with odd names and a deleted draft outlasts a refusal and a compaction"
    with scenarios {
  with_empty_store(() => {
    write_file("first.txt", first_playtest)
    expect run_command("game commit first.txt") == printed("committed batch 1\n")
    expect commit_text("delete echo\ndelete wither\nend\n")
      == complaint(1, "line 2: wither is still referred to by -1/-1, Rot")
    expect run_command("game compact") == printed("")

    expect run_command("game status") == printed("batches 1\ncards 3\nrules 2\nreferences 5\n")
    expect run_command("game affected --max 2 -- -1/-1") == printed("1 blight\n2 Rot\n")
    exported = """
      rule -1/-1 A counter that shrinks a creature.
      card Rot Wither.
      card blight Put a counter on a creature.
      card echo Copy a Rot.
      rule wither Damage is dealt as -1/-1 counters.
      link -1/-1 wither
      link Rot wither
      link blight -1/-1
      link echo Rot
      link wither -1/-1
      checked Rot
      checked echo
      changed wither
      checked blight
      end

      """
    expect run_command("game export --checks") == printed(exported)
  })
}
