import ./sample_graphs { Part, graph_of, prototype_of }

fn fireball_and_burn() -> Graph {
  graph_of([:put("fireball", :card, "Burn 3."), :put("burn", :rule, ""), :link("fireball", "burn")])
}

test "a reference is listed at both ends, once" {
  var graph = fireball_and_burn()
  graph.apply(:link("fireball", "burn"))
  expect graph.targets("fireball") == ["burn"]
  expect graph.sources("burn") == ["fireball"]
  expect graph.refers("fireball", "burn") and not graph.refers("burn", "fireball")
}

test "rewriting a component keeps its references" {
  var graph = fireball_and_burn()
  graph.apply(:put("burn", :rule, "Lose 1 life a turn."))
  expect graph.components["burn"].text == "Lose 1 life a turn."
  expect graph.sources("burn") == ["fireball"]
}

test "each refusal says what's wrong" {
  var graph = fireball_and_burn()
  expect graph.apply(:link("fireball", "brun")) fails Refusal.unknown("brun")
  expect graph.apply(:link("ice", "burn")) fails Refusal.unknown("ice")
  expect graph.apply(:delete("ice")) fails Refusal.unknown("ice")
  expect graph.apply(:unlink("burn", "fireball")) fails Refusal.not_linked("burn", "fireball")
  expect graph.apply(:put("burn", :card, "")) fails Refusal.other_kind("burn", :rule)
  expect graph.apply(:delete("burn")) fails Refusal.still_referenced("burn", ["fireball"])
  expect graph.apply(:checked("burn")) fails Refusal.not_a_card("burn")
  expect graph.apply(:checked("ice")) fails Refusal.unknown("ice")
  expect graph.apply(:changed("ice")) fails Refusal.unknown("ice")
  expect graph.apply(:rename("ice", "frost")) fails Refusal.unknown("ice")
  expect graph.apply(:rename("burn", "burn")) fails Refusal.same_name("burn")
  expect graph.apply(:rename("burn", "fireball")) fails Refusal.name_taken("fireball")
}

test "a deleted component takes its own references with it, even one to itself" {
  var graph = fireball_and_burn()
  graph.apply(:link("fireball", "fireball"))
  graph.apply(:delete("fireball"))
  expect graph.sources("burn").is_empty()

  graph.apply(:put("fireball", :card, ""))
  expect prototype_of(graph)["fireball"] == Part { kind: :card, text: "", targets: [], sources: [] }
}

// Checks fireball, applies the changes, and returns the components that it then hasn't seen.
fn unseen_after(changes: [Change]) -> List<Text> {
  var graph = fireball_and_burn()
  graph.apply(:checked("fireball"))
  graph.apply_all(changes)
  graph.components.keys().filter(name => not graph.has_seen("fireball", name)).sorted()
}

test "a component changes when it's added, reworded, or gains or loses a reference" {
  expect unseen_after([:put("ice", :card, "")]) == ["ice"]
  expect unseen_after([:put("burn", :rule, "Ouch.")]) == ["burn"]
  expect unseen_after([:link("burn", "fireball")]) == ["burn"]
  expect unseen_after([:unlink("fireball", "burn")]) == ["fireball"]
  expect unseen_after([:changed("burn")]) == ["burn"]
}

test "giving a component what it has is no change, but changing it back is" {
  expect unseen_after([:put("fireball", :card, "Burn 3."), :link("fireball", "burn")]).is_empty()
  expect unseen_after([:put("burn", :rule, "Ouch."), :put("burn", :rule, "")]) == ["burn"]
  expect unseen_after([:unlink("fireball", "burn"), :link("fireball", "burn")]) == ["fireball"]
}

test "a check covers the changes before it, and none after it" {
  check: Change = each(:checked("fireball"), :checked_all)
  expect unseen_after([:changed("burn"), check]).is_empty()
  expect unseen_after([check, :changed("burn")]) == ["burn"]
}

test "deleting a card forgets its check, however it was checked" {
  check: Change = each(:checked("fireball"), :checked_all)
  expect unseen_after([check, :delete("fireball"), :put("fireball", :card, "Burn 3.")])
    == ["burn", "fireball"]
}

test "a renamed component keeps its kind, its text and its references, even one to itself" {
  var graph = fireball_and_burn()
  graph.apply_all([:link("fireball", "fireball"), :link("burn", "fireball")])
  graph.apply(:rename("fireball", "blaze"))
  expected = graph_of([
    :put("blaze", :card, "Burn 3."),
    :put("burn", :rule, ""),
    :link("blaze", "blaze"),
    :link("blaze", "burn"),
    :link("burn", "blaze"),
  ])
  expect prototype_of(graph) == prototype_of(expected)
}

test "a rename is no change, hides none, and keeps a card's check" {
  expect unseen_after([:rename("burn", "scorch")]).is_empty()
  expect unseen_after([:changed("burn"), :rename("burn", "scorch")]) == ["scorch"]
  expect unseen_after([:rename("fireball", "blaze"), :rename("blaze", "fireball")]).is_empty()
}

test "a new card doesn't get the check of the one that had its name" {
  check: Change = each(:checked("fireball"), :checked_all)
  expect unseen_after([check, :rename("fireball", "blaze"), :put("fireball", :card, "Burn 3.")])
    == ["blaze", "burn", "fireball"]
}

fn with_twin(changes: [Change]) -> Graph {
  var graph = fireball_and_burn()
  graph.apply(:put("Burn", :rule, ""))
  graph.apply_all(changes)
  graph
}

test "a merge leaves one reference from whatever pointed to either rule, even the rules themselves" {
  target = each("burn", "Burn")
  graph = with_twin([
    :link("fireball", "Burn"),
    :link("burn", target),
    :link("Burn", target),
    :rename("Burn", "burn"),
  ])
  var expected = fireball_and_burn()
  expected.apply(:link("burn", "burn"))
  expect prototype_of(graph) == prototype_of(expected)
}

test "after a merge it's the changes to the rule that stays that count, whichever had more sources" {
  source: List<Change> = [:put("ice", :card, ""), :link("ice", "Burn"), :link("fireball", "Burn")]
  (name, twin) = each(("Burn", "burn"), ("burn", "Burn"))
  changed = each(name, twin)
  graph = with_twin(source + [:checked_all, :changed(changed), :rename(name, twin)])
  expect graph.sources(twin).sorted() == ["fireball", "ice"]
  expect graph.has_seen("ice", twin) == (changed == name)
}

fn can_merge_after(changes: [Change], first: Str = "burn") -> Bool {
  var graph = with_twin(changes)
  change: Change = each(:rename(first, "Burn"), :rename("Burn", first))
  graph.apply(change) catch :name_taken(_) { return false }
  true
}

test "only two rules with the same text and the same targets merge" {
  expect can_merge_after([])
  expect not can_merge_after([:put("Burn", :rule, "Ouch.")])
  expect not can_merge_after([:link("Burn", "fireball")])
  expect not can_merge_after([:link("Burn", "Burn"), :link("burn", "burn")])
  expect not can_merge_after([:link("Burn", "burn"), :link("burn", "Burn")])
  expect not can_merge_after([:delete("Burn"), :put("Burn", :card, "")])
  expect not can_merge_after(
    [:delete("Burn"), :put("Burn", :card, ""), :put("ice", :card, "")],
    "ice",
  )
}
