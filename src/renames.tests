import ./office_model { Office, Step, Steps, Wishes }
import ./overwrites { Overwrites }
import ./reports
import ./taking_over { give_letters }

// Takes the steps in an office that has issued two sheets, and then issues a last set. It calls
// the rules directly, with no disk and no commands.
fn check_rules(steps: [Step], wishes: Wishes = [none]) {
  opening: List<Step> = [:save(:a, :plan), :save(:b, :section), :issue]
  var office = Office.new(), register = Register {}, moves = Moves {}
  var overwrites = Overwrites.new(register, moves)
  for step in opening + steps + [:issue] {
    if not office.apply(step) { continue }
    if step is :rename(from, to) {
      overwrites.note(edit moves, register, :renamed(from.name, to.name))
    }

    if step is :save(name, _) { overwrites.note(edit moves, register, :saved(name.name)) }
    if step is :issue {
      usual = register.next_set(office.contents(), moves)
      (granted, refused) = office.sort_wishes(wishes, reports.pending(usual))
      for name, letters in refused {
        expect give_letters(usual, Map.of_pairs([(name, letters)])) fails _
      }

      next = give_letters(usual, granted)
      if next.has_changes() {
        office.receive(reports.transmittal(next, Moment.epoch()), at: granted)
        (register, moves) = (next, Moves {})
        overwrites = Overwrites.new(register, moves)
      } else {
        office.receive(reports.pending(next))
      }
    }
  }
}

test "over any history of saves and renames, the transmittals keep the rules" (steps: Steps) {
  check_rules(steps)
}

test "over any history, --at is granted or refused as the model says" (
  steps: Steps,
  wishes: Wishes,
) {
  check_rules(steps, wishes)
}

test "an unchanged sheet keeps its letter, even if another file has left its name too" {
  check_rules([:rename(:a, :c), :save(:a, :detail), :rename(:a, :d), :rename(:c, :e)])
}

test "a new file under a name that a sheet left by an overwrite isn't taken for that sheet" {
  check_rules([
    :rename(:a, :b),
    :rename(:b, :e),
    :rename(:e, :b),
    :save(:e, :plan),
    :rename(:b, :c),
  ])
}

test "a sheet that's renamed over another is still followed if a copy leaves its old name" {
  opening: List<Step> = [
    :rename(:b, :c),
    :issue,
    :rename(:a, :e),
    :save(:a, :plan),
    :rename(:c, :d),
  ]
  check_rules(opening + [:rename(:e, :d), :rename(:a, :c), :save(:d, :section)])
}

type Issued = a | b | c | d
type Unissued = p | q | r | s | t

// Each step renames a sheet, if the name is free, and says whether a watcher saw it.
test "sheets that are only renamed keep their letters, whichever renames were seen" (
  steps: List<(Issued, Unissued, Bool)>,
) {
  // A sheet's drawing is the name that it was issued under.
  var names = Map.of(Issued.all, sheet => ("{sheet.name}", "{sheet.name}")), moves = Moves {}
  asked = Map.of(Issued.all, sheet => ("{sheet.name}", sheet.name.upper_ascii()))
  register = give_letters(Register {}.next_set(names), asked)
  for (sheet, to, is_seen) in steps {
    if names.values().has(to.name) { continue }
    if is_seen { moves.follow(register, names[sheet.name], to.name) }
    names[sheet.name] = to.name
  }

  next = register.next_set(Map.of_pairs(names.map((drawing, name) => (name, drawing))), moves)
  for issued_name, name in names {
    expect next.sheets[name].version == register.sheets[issued_name].version
    expect name == issued_name or next.sheets[name].event == :renamed_from(issued_name)
  }
}
