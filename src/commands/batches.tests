// How a batch is given, and refused.
import server/scenarios { run_command }
import /src/main { commit_text, complaint, printed, with_game }

test "a batch can come from standard input" with scenarios {
  with_game(() => {
    expect commit_text("delete salve\nend") == printed("committed batch 2\n")
    expect run_command("game commit -", input: "rule ward\nend") == printed("committed batch 3\n")
    expect run_command("game status") == printed("batches 3\ncards 1\nrules 3\nreferences 4\n")
  })
}

test "a refused batch names its line, and none of it is kept" with scenarios {
  with_game(() => {
    expect commit_text("card ice\n\nlink ice freeze\nend")
      == complaint(1, "line 3: there's no card or rule named freeze")
    expect commit_text("card ice\ndelete burn\nend")
      == complaint(1, "line 2: burn is still referred to by damage, fireball, salve")
    expect commit_text("card burn\nend") == complaint(1, "line 1: burn is already a rule")
    expect commit_text("unlink burn salve\nend")
      == complaint(1, "line 1: burn doesn't point to salve")
    expect commit_text("card ice\nlink ice\nend")
      == complaint(1, "line 2: expected exactly two names")
    expect commit_text("card ice\n")
      == complaint(1, "the batch has no `end` line, so it may be cut short")
    expect run_command("game status") == printed("batches 1\ncards 2\nrules 2\nreferences 5\n")
  })
}
