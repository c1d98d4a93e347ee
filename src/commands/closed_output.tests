// Commands whose output can't be written.
import server/scenarios { run_command, start_command }
import /src/main { printed, with_game }

test "a query whose reader goes away ends quietly" with scenarios {
  with_game(() => {
    process = start_command(
      each("game export", "game paths salve damage --max 2", "game due salve", "game due")
    )
    process.close_output()
    expect process.wait_for_exit(1m) == 141
  })
}

test "a commit whose answer can't be printed says that it went through" with scenarios {
  with_game(() => {
    process = start_command("game commit", piped_input: "card ice\nend")
    process.close_output()
    expect process.wait_for_exit(1m) == 4
    expect run_command("game neighbors ice") == printed("card ice\n")
  })
}
