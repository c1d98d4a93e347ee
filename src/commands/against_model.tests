// Generated commands, whose output is compared with the plain model's.
import server/scenarios { CommandResult, power_loss, run_command }
import /src/lines { Line, Name, opening }
import /src/main { commit_text, init_store, printed, with_empty_store }
import /src/model { Model, lines_of }

type Lines = List<Line> where it.size <= 3
type Action = commit(Lines) | link(Name, Name) | rename(Name, Name) | compact | init | cut_power
type Actions = List<Action> where it.size <= 16

fn commit_to_both(edit model: Model, lines: [Line]) {
  answer = commit_text(lines.map(line => "{line.text()}\n").join("") + "end")
  if model.commit(lines) is some(number) {
    expect answer == printed("committed batch {number}\n")
  } else {
    expect answer.exit_code == 1 and answer.stdout.is_empty()
  }
}

test "after any commands, every query agrees with a plain model" (actions: Actions) with scenarios {
  with_empty_store(() => {
    var model = Model()
    commit_to_both(edit model, opening())
    for action in actions {
      match action {
        :commit(lines) => commit_to_both(edit model, lines)
        :link(from, to) => commit_to_both(edit model, [:link(from, to)])
        :rename(name, new_name) => commit_to_both(edit model, [:rename(name, new_name)])
        :compact => expect run_command("game compact") == CommandResult {}
        :init => expect run_command("game init") == CommandResult {}
        :cut_power => power_loss()
      }

      expect run_command("game export") == printed(model.export())
      expect run_command("game due") == printed(lines_of(model.first_reasons(none)))
    }

    expect run_command("game status") == printed(model.status())
    exported = run_command("game export --checks").stdout
    init_store("twin")
    expect run_command("twin commit", input: exported).exit_code == 0
    expect run_command("twin due") == printed(lines_of(model.first_reasons(none)))
    for card in model.cards() {
      expected = printed(lines_of(model.reasons(card, none)))
      expect run_command("game due {card.name}") == expected
      expect run_command("twin due {card.name}") == expected
    }

    names = model.names()
    for name in names {
      expect run_command("game neighbors {name.name}") == printed(model.neighbors(name))
      expect run_command("game affected {name.name}") == printed(model.affected(name))
      expect run_command("game paths {names[0].name} {name.name} --max 3")
        == printed(model.paths(names[0], name, 3))
    }
  })
}
