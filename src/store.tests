import file_details
import system { FakeDisk }
import unix
import ./refusal { Rejected }
import ./sample_graphs { prototype_of }

with Fs, Disk, FileInfo, FileControl = FakeDisk.new()

fn burn() -> List<Change> { [:put("burn", :rule, "Lose 1 life.")] }
fn fireball() -> List<Change> { [:put("fireball", :card, ""), :link("fireball", "burn")] }

fn store_with_burn() {
  create("game")
  expect commit("game", burn()) == 1
}

fn names() -> List<Text> { open("game").graph.components.keys().sorted() }

test "committed batches outlast a power cut" {
  store_with_burn()
  expect commit("game", fireball()) == 2
  Disk.restart(each(0..10))

  contents = open("game")
  expect contents.batches == 2 and contents.graph.refers("fireball", "burn")
}

test "a store can be counted on a disk that can't sync a folder" {
  store_with_burn()
  Fs.can_sync_folders = false
  expect open_durably("game").batches == 1
}

test "a rejected batch leaves every file as it was" {
  store_with_burn()
  before = copy Fs.files
  expect commit("game", fireball() + [:link("fireball", "ice")]) fails Rejected {
    index: 2,
    refusal: :unknown("ice"),
  }

  expect Fs.files == before
}

test "a power cut at any point leaves all of a batch or none" {
  store_with_burn()
  writes = each(0..20)
  Disk.power_loss_after = writes
  is_acknowledged = (commit("game", fireball()) == 2) catch _ { false }
  if writes == 19 { expect is_acknowledged }  // So no write was left out.
  Disk.restart(each(0..10))

  graph = open("game").graph
  expect graph.has("burn") and graph.has("fireball") == graph.refers("fireball", "burn")
  if is_acknowledged { expect graph.has("fireball") }
}

test "a whole record that the head never covered isn't revived by later commits" {
  store_with_burn()
  Fs.files["game/log.0"].append(log.record_of(fireball()))
  expect names() == ["burn"]
  expect commit("game", [:link("fireball", "burn")]) fails Rejected { .. }
  expect commit("game", [:put("ice", :card, "")]) == 2
  expect names() == ["burn", "ice"]
}

test "a full disk fails the commit, and the next one works" {
  store_with_burn()
  Fs.free_bytes = 5
  expect commit("game", fireball()) fails io.Error { reason: :full, .. }
  expect names() == ["burn"]

  Fs.free_bytes = 1_000_000
  expect commit("game", fireball()) == 2
}

test "a damaged store is neither read nor written" {
  store_with_burn()
  Fs.files[each("game/head", "game/log.0")][9] ^= 1
  before = copy Fs.files
  expect open("game") fails log.Damage(_)
  expect commit("game", fireball()) fails log.Damage(_)
  expect Fs.files == before
}

test "a lost log isn't taken for an empty store" {
  store_with_burn()
  io.remove("game/log.0")
  expect open("game") fails log.Damage.short_log
}

test "creating a store again keeps what's in it, even if it has lost its head" {
  store_with_burn()
  create("game")
  expect names() == ["burn"]

  io.remove("game/head")
  expect open("game") fails log.Damage.lost_head
  expect create("game") fails log.Damage.lost_head
}

test "a file that's only named like a log doesn't make a folder a damaged store" {
  create("game")
  io.save("game/log.001", "mine")
  expect commit("game", burn()) == 1

  Fs.files["notes/log.001"] = []
  expect open("notes") fails NotAStore {}
  expect create("notes") fails FolderInUse {}
}

test "a commit doesn't create a store" {
  expect commit("typo", burn()) fails NotAStore {}
  expect not io.exists("typo")
}

test "compaction keeps the contents and the count of batches, and drops what's deleted" {
  store_with_burn()
  _ = commit("game", fireball() + [:put("secret", :card, "")])
  _ = commit("game", [:delete("secret")])
  before = open("game")
  compact("game")

  expect prototype_of(open("game").graph) == prototype_of(before.graph)
  expect io.list_names("game") == ["head", "log.1"]
  expect not io.read("game/log.1").contains("secret")
  expect commit("game", [:delete("fireball")]) == 4
  expect names() == ["burn"]
}

test "compaction keeps what a card has seen, and what it hasn't" {
  store_with_burn()
  _ = commit("game", fireball() + [:checked_all, :changed("burn")])
  compact("game")

  graph = open("game").graph
  expect graph.has_seen("fireball", "fireball") and not graph.has_seen("fireball", "burn")
}

test "rewriting a rule again and again doesn't fill the disk" {
  store_with_burn()
  _ = commit("game", fireball())
  for draft in 0..60 {
    text = "Draft {draft}. {"x".repeat(10_000)}"
    expect commit("game", [:put("burn", :rule, text)]) == draft + 3

    graph = open("game").graph
    expect graph.components["burn"].text == text and graph.refers("fireball", "burn")
    expect Fs.files.values().sum(file => file.size) < 90_000
  }
}

test "a commit removes what a killed compaction left, and nothing of the user's" {
  store_with_burn()
  for name in ["log.1", "log.txt", "notes"] { io.save("game/{name}", "junk") }
  _ = commit("game", fireball())
  expect io.list_names("game") == ["head", "log.0", "log.txt", "notes"]
}

test "a playtest's dated log outlasts a commit" {
  store_with_burn()
  io.save("game/log.20270106", "Ann won in six turns.")
  _ = commit("game", fireball())
  expect io.list_names("game") == ["head", "log.0", "log.20270106"]
}

type Few = Int where 0 <= it <= 3
type Writer = create | commit | compacting_commit | compact

fn Writer.run(self) {
  match self {
    :create => create("game")
    :commit => _ = commit("game", burn())
    :compacting_commit => _ = commit("game", long_rule())
    :compact => compact("game")
  }
}

test "no change touches a file whose name isn't one of the store's own" (
  compactions: Few,
  writer: Writer,
  number: Int,
  width: Few,
  ending: Few,
) {
  store_with_burn()
  for _ in 0..compactions { compact("game") }

  // The store's own names go up to the log after the current one, which a compaction may begin.
  current = compactions + if writer is :compacting_commit | :compact { 1 } else { 0 }
  name = "log.{number.zero_pad(width)}{["", "", ".bak", "~"][ending]}"
  if List.filled_by(current + 2, n => "log.{n}").has(name) { return }

  io.save("game/{name}", "mine")
  writer.run()
  expect Fs.files.get("game/{name}") == "mine".bytes
}

fn details_of(path: Path) -> unix.Metadata {
  file_details.metadata(path, true) else panic("there's no such file")
}

test "a private log is still private after a compaction" {
  store_with_burn()
  file_details.chmod("game/log.0", 0o600)
  compact("game")
  expect details_of("game/log.1").mode == 0o600
}

type Writers = List<Writer> where it.size <= 4
type OthersMode = Int where 0 <= it <= 0o77

test "whatever changes a store, its files keep the access that they were given" (
  earlier: Writers,
  later: Writers,
  others_mode: OthersMode,
  user: Few,
  group: Few,
) {
  create("game")
  for writer in earlier { writer.run() }

  mode = 0o600 | others_mode
  for name in io.list_names("game") {
    file_details.chown("game/{name}", user, group)
    file_details.chmod("game/{name}", mode)
  }

  for writer in later {
    writer.run()
    for name in io.list_names("game") {
      details = details_of("game/{name}")
      expect (details.mode, details.user, details.group) == (mode, user, group)
    }
  }
}

test "a damaged store isn't compacted" {
  store_with_burn()
  Fs.files["game/log.0"][9] ^= 1
  before = copy Fs.files
  expect compact("game") fails log.Damage.bad_checksum
  expect Fs.files == before
}

// Leaves what an `init` does if it's killed before it has synced the head's name.
fn store_with_unsynced_head() {
  io.make_folders("game")
  io.save("game/head", Head {}.encoded(), durable: false)
  io.sync("game/head")
}

fn long_rule() -> List<Change> { [:put("lore", :rule, "x".repeat(70_000))] }

test "a power cut in a new store's first change is never taken for damage" {
  store_with_unsynced_head()
  writes = each(0..40)
  Disk.power_loss_after = writes
  is_done = {
    match each("append", "compacting commit", "compact") {
      "append" => _ = commit("game", burn())
      "compacting commit" => _ = commit("game", long_rule())
      else => compact("game")
    }

    true
  } catch _ {
    false
  }

  if writes == 39 { expect is_done }  // So no write was left out.
  Disk.restart(each(0..10))

  expect create("game") succeeds
  expect open("game") succeeds
}
