fn first() -> List<u8> { record_of([:put("fireball", :card, "Burn 3.")]) }

fn second() -> List<u8> {
  record_of([:put("burn", :rule, ""), :link("fireball", "burn")])
}

fn head_of_both() -> Head { Head {}.with_record(first()).with_record(second()) }

test "recovery builds both halves of a committed reference" {
  recovered = recover(head_of_both(), first() + second())
  expect recovered.targets("fireball") == ["burn"]
  expect recovered.sources("burn") == ["fireball"]
}

test "a batch past the head leaves no trace, however much of it was written" {
  written = second()[..each(0..=second().size)]
  recovered = recover(Head {}.with_record(first()), first() + written)
  expect recovered.components.keys() == ["fireball"]
  expect recovered.targets("fireball").is_empty()
}

test "a log that has lost committed bytes is damaged" {
  log = first() + second()
  expect recover(head_of_both(), log[..each(0..log.size)]) fails Damage.short_log
}

test "any flipped bit in the log is noticed" {
  var log = first() + second()
  log[each(0..log.size)] ^= u8(1) << each(0..8)
  expect recover(head_of_both(), log) fails Damage.bad_checksum
}

test "a head reads back, unless it's cut short or has a flipped bit" {
  var file = head_of_both().encoded()
  expect decode_head(file) == head_of_both()

  at = each(0..file.size)
  expect decode_head(file[..at]) fails Damage.bad_head
  file[at] ^= u8(1) << each(0..8)
  expect decode_head(file) fails Damage.bad_head
}

expect decode_head(List.filled(32, u8(0))) fails Damage.bad_head

test "even under a good checksum, a head that can't be read isn't taken for a new one" {
  expect decode_head(concat([crc.crc64(0, "junk").le_bytes(), "junk"])) fails Damage.bad_head
}

test "even under a good checksum, a reference to a missing component isn't restored" {
  expect recover(Head {}.with_record(second()), second()) fails Damage.refused_record
}

test "even under a good checksum, a record that can't be read isn't skipped" {
  expect recover(Head {}.with_record("junk"), "junk") fails Damage.bad_record
}
