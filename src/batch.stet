// The text form of a batch: a change on each line, and then a line that says `end`.
import ./graph { Change, Kind }

// `line_numbers` says which line each change came from.
pub data Batch { changes: List<Change> = [], line_numbers: List<Int> = [] }

pub data BadLine { line_number: Int, problem: Problem }

// Without its `end`, a batch can't be told from one whose writer died halfway.
pub data Unfinished {}

pub table Problem | message: Str {
  not_utf8        | "this isn't UTF-8"
  unknown_change  | "expected card, rule, link, unlink, delete, rename, checked, checked-all, changed or end"
  needs_name      | "expected a name, and then any text"
  needs_no_name   | "expected nothing after `checked-all`"
  needs_one_name  | "expected exactly one name"
  needs_two_names | "expected exactly two names"
  bad_name        | "a name can't have spaces or control characters in it"
  bad_text        | "a text can't have control characters in it"
  after_end       | "nothing may follow `end`"
}

const blanks = ascii_set(" \t")
const byte_order_mark: [u8] = [0xef, 0xbb, 0xbf]

pub fn parse(input: [u8]) -> Batch {
  var batch = Batch {}, has_ended = false, line_number = 0
  for raw_line in (input.strip_prefix(byte_order_mark) else input).split('\n') {
    line_number += 1
    line = raw_line.trim().utf8() else fail BadLine { line_number, problem: :not_utf8 }
    if line.is_empty() or line.starts_with("#") { continue }
    if has_ended { fail BadLine { line_number, problem: :after_end } }

    if line == "end" {
      has_ended = true
    } else {
      change = parse_change(line) catch problem { fail BadLine { line_number, problem } }
      batch.changes.push(change)
      batch.line_numbers.push(line_number)
    }
  }

  if not has_ended { fail Unfinished {} }
  batch
}

fn parse_change(line: Str) -> Change {
  (verb, rest) = first_word(line)
  if Kind.from_name(verb) is some(kind) {
    (name, text) = first_word(rest)
    if name.is_empty() { fail Problem.needs_name }
    return :put(parse_name(name), kind, parse_text(text))
  }

  match (verb, rest.words().list()) {
    ("link", [from, to]) => :link(parse_name(from), parse_name(to))
    ("unlink", [from, to]) => :unlink(parse_name(from), parse_name(to))
    ("rename", [name, new_name]) => :rename(parse_name(name), parse_name(new_name))
    ("link" | "unlink" | "rename", _) => fail Problem.needs_two_names
    ("delete", [name]) => :delete(parse_name(name))
    ("checked", [card]) => :checked(parse_name(card))
    ("changed", [name]) => :changed(parse_name(name))
    ("delete" | "checked" | "changed", _) => fail Problem.needs_one_name
    ("checked-all", []) => :checked_all
    ("checked-all", _) => fail Problem.needs_no_name
    ("end", _) => fail Problem.after_end
    else => fail Problem.unknown_change
  }
}

// Returns the first word, and what follows the blanks after it.
fn first_word(text: Str) -> (Str, Str) {
  end = text.find_in(blanks) else text.size
  (text[..end], text[end..].trim_start())
}

fn parse_name(word: Str) -> Text {
  for c in word.chars {
    if c.is_space() or c.is_unsafe_to_print() { fail Problem.bad_name }
  }

  word
}

// Marks that set the direction of text are allowed, since a card in Hebrew or Arabic may need them.
fn parse_text(text: Str) -> Text {
  for c in text.chars {
    if c != '\t' and Int(c) is 0..=0x1f | 0x7f..=0x9f { fail Problem.bad_text }
  }

  text
}

pub fn text_of(changes: [Change]) -> Text {
  var text = ""
  for change in changes { text.add("{line_of(change)}\n") }
  text + "end\n"
}

// Returns the line that `parse` reads as this change, without its newline.
pub fn line_of(change: Change) -> Text {
  match change {
    :put(name, kind, "") => "{kind.name} {name}"
    :put(name, kind, text) => "{kind.name} {name} {text}"
    :delete(name) => "delete {name}"
    :link(from, to) => "link {from} {to}"
    :unlink(from, to) => "unlink {from} {to}"
    :checked(card) => "checked {card}"
    :checked_all => "checked-all"
    :changed(name) => "changed {name}"
    :rename(name, new_name) => "rename {name} {new_name}"
  }
}
