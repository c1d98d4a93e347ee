const every_kind_of_line = """
  # Comments and blank lines are skipped.

  card fireball   Deal 3.  Then burn. # This is text.
  rule burn
  link fireball burn
  unlink fireball burn
  delete burn
  checked fireball
  checked-all
  changed fireball
  rename fireball blaze
  end
  """

test "reads each kind of change, and remembers its line" {
  expect parse(every_kind_of_line) == Batch {
    changes: [
      :put("fireball", :card, "Deal 3.  Then burn. # This is text."),
      :put("burn", :rule, ""),
      :link("fireball", "burn"),
      :unlink("fireball", "burn"),
      :delete("burn"),
      :checked("fireball"),
      :checked_all,
      :changed("fireball"),
      :rename("fireball", "blaze"),
    ],
    line_numbers: [3, 4, 5, 6, 7, 8, 9, 10, 11],
  }
}

test "reads a file from Windows, with tabs and accents" {
  batch = parse("\u{feff}card\tépée\tCoupe\t2\r\n\tend\r\n")
  expect batch.changes == [:put("épée", :card, "Coupe\t2")]
}

test "a batch that's cut short anywhere is refused" {
  cut = each(0..every_kind_of_line.size)
  expect parse(every_kind_of_line.bytes[..cut]) fails _
}

expect parse("") fails Unfinished {}
expect parse("card a\n") fails Unfinished {}
expect parse("end\n# Done.\n") == Batch {}

fn problem_in(line: [u8]) -> Problem? {
  _ = parse(concat([line, "\nend"])) catch BadLine(bad) { return bad.problem }
  none
}

expect problem_in([0xff]) == :not_utf8
expect problem_in("spell a") == :unknown_change
expect problem_in("card") == :needs_name
expect problem_in("delete a b") == :needs_one_name
expect problem_in("checked") == :needs_one_name
expect problem_in("changed a b") == :needs_one_name
expect problem_in("checked-all a") == :needs_no_name
expect problem_in("link a") == :needs_two_names
expect problem_in("unlink a b c") == :needs_two_names
expect problem_in("rename a") == :needs_two_names
expect problem_in("rename a b c") == :needs_two_names
expect problem_in("rename a b\u{a0}c") == :bad_name
expect problem_in("rename a\u{1b} b") == :bad_name
expect problem_in("card a\u{1b}[2J") == :bad_name
expect problem_in("card a\u{a0}b") == :bad_name
expect problem_in("card a b\rc") == :bad_text
expect problem_in("end now") == :after_end
expect parse("end\n\ncard a") fails BadLine { line_number: 3, problem: :after_end }

test "whatever is accepted is written back as the same changes" (operands: Text) {
  verb =
    each("card", "rule", "link", "unlink", "delete", "checked", "checked-all", "changed", "rename")
  batch = parse("{verb} {operands}\nend") catch _ { return }
  expect parse(text_of(batch.changes)).changes == batch.changes
}
