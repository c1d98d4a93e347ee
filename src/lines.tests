// The names and the lines of a batch that tests generate, and give to the code and the model alike.

// With so few names, generated references often make cycles.
pub type Name = a | b | c | d | e | f

pub type Sort = card | rule
pub type Wording = blank | short | other

pub type Line =
  | put(Name, Sort, Wording)
  | delete(Name)
  | link(Name, Name)
  | unlink(Name, Name)
  | checked(Name)
  | checked_all
  | changed(Name)
  | rename(Name, Name)

pub fn Line.text(self) -> Text {
  match self {
    :put(name, sort, :blank) => "{sort.name} {name.name}"
    :put(name, sort, wording) => "{sort.name} {name.name} Some {wording.name} words."
    :delete(name) => "delete {name.name}"
    :link(from, to) => "link {from.name} {to.name}"
    :unlink(from, to) => "unlink {from.name} {to.name}"
    :checked(card) => "checked {card.name}"
    :checked_all => "checked-all"
    :changed(name) => "changed {name.name}"
    :rename(name, new_name) => "rename {name.name} {new_name.name}"
  }
}

// Adds the cards a, b and c and the rules d and e, so that most generated lines fit.
pub fn opening() -> List<Line> {
  Name.all[..5].map(name => Line.put(name, if Int(name) < 3 { :card } else { :rule }, :short))
}
