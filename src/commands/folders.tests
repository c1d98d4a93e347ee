// How a store's folder is named, and what's said if it's no store.
import server/scenarios { run_command }
import /src/main { complaint, every_command, with_game }

test "a store can be named with a dot at the end" with scenarios {
  with_game(() => {
    expect run_command("game/. neighbors salve") == run_command("game neighbors salve")
  })
}

test "every command works however the store's folder is spelled" with scenarios {
  with_game(() => {
    folder = each("", "./", "game/../", "/here/") + "new" + each("", "/", "/.", "/./", "//", "/./.")
    for command in every_command {
      answer = run_command("{folder} {command}")
      expect answer.exit_code == 0 and answer == run_command("plain {command}")
    }

    expect run_command("new export") == run_command("game export")
  })
}

test "missing files and folders" with scenarios {
  with_game(() => {
    expect run_command("typo status") == complaint(2, "typo isn't a store; `init` makes one")
    expect run_command("first.txt status")
      == complaint(2, "first.txt isn't a store; `init` makes one")
    expect run_command(". status") == complaint(2, ". isn't a store; `init` makes one")
    expect run_command(". init") == complaint(2, ". isn't a store, and isn't empty")
    expect run_command("game commit typo") == complaint(2, `"typo": no such file or folder`)
  })
}
