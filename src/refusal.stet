// Why a change or a query is refused, and how that's worded.
import ./graph { Kind }

pub type Refusal =
  | unknown(name: Text)
  | other_kind(name: Text, kind: Kind)
  | not_linked(from: Text, to: Text)
  | still_referenced(name: Text, sources: List<Text>)
  | not_a_card(name: Text)
  | same_name(name: Text)
  | name_taken(name: Text)
  // Only a new batch is refused for this; see admit.stet.
  | loses_a_reason(name: Text, twin: Text, cards: List<Text>)

// The change at this index is the first that doesn't fit.
pub data Rejected { index: Size, refusal: Refusal }

pub fn Refusal.message(self) -> Text {
  match self {
    :unknown(name) => "there's no card or rule named {name}"
    :other_kind(name, kind) => "{name} is already a {kind.name}"
    :not_linked(from, to) => "{from} doesn't point to {to}"
    :still_referenced(name, sources) => "{name} is still referred to by {first_few(sources)}"
    :not_a_card(name) => "{name} is a rule, and only cards are checked"
    :same_name(name) => "{name} can't be renamed to itself"
    :name_taken(name) =>
      "{name} is taken, and only rules with the same text that point to the same things can merge"
    :loses_a_reason(name, twin, cards) =>
      "this merge would hide a change to {name} from {first_few(cards)}; "
        + "before it, put `checked CARD` for each such card, or `changed {twin}`"
  }
}

fn first_few(names: [Text]) -> Text {
  shown = names.first_items(5)
  more = if shown.size < names.size { " and {names.size - shown.size} more" } else { "" }
  shown.join(", ") + more
}
