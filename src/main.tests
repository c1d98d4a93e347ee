// Runs the real main on a simulated machine, for the tests in commands/.
import server/scenarios { CommandResult, read_file_bytes, run_command, write_file }

const prototype = """
  rule burn Lose 1 life each turn.
  rule damage
  card fireball Deal 3 damage, and burn.
  card salve End one burn.
  link fireball damage
  link fireball burn
  link salve burn
  link burn damage
  link damage burn
  end
  """

// Runs a test's commands on a new machine.
pub fn with_no_store(scene: fn()) { scenarios.run(main, autostart: false, () => scene()) }

// The same, once `init` has made the store `game`.
pub fn with_empty_store(scene: fn()) {
  with_no_store(() => {
    init_store("game")
    scene()
  })
}

// The same, once `game` holds the prototype, which is also in first.txt.
pub fn with_game(scene: fn()) {
  with_empty_store(() => {
    write_file("first.txt", prototype)
    expect run_command("game commit first.txt") == printed("committed batch 1\n")
    scene()
  })
}

pub fn init_store(folder: Str) { expect run_command("{folder} init") == CommandResult {} }

pub fn printed(stdout: Str) -> CommandResult { CommandResult { stdout } }

pub fn complaint(exit_code: u8, message: Str) -> CommandResult {
  CommandResult { exit_code, stderr: "cardgraph: {message}\n" }
}

pub fn commit_text(text: Str) -> CommandResult { run_command("game commit", input: text) }

pub fn contents_of(path: Str) -> List<u8> { read_file_bytes(path) else panic("there's no {path}") }

pub const every_command: List<Text> = [
  "init",
  "commit first.txt",
  "compact",
  "status",
  "neighbors burn",
  "affected burn",
  "paths salve damage --max 2",
  "due",
  "due salve",
  "export",
  "export --checks",
]
