import ./office_model { Office, Step, Steps, Wishes }
import ./reports
import ./taking_over { give_letters }

// Takes the steps in an office that has issued two sheets, and then issues a last set.
fn check_history(steps: [Step], wishes: Wishes = [none]) {
  opening: List<Step> = [:save(:a, :plan), :save(:b, :section), :issue]
  var office = Office.new(), register = Register {}, moves = Moves {}
  for step in opening + steps + [:issue] {
    if not office.apply(step) { continue }
    if step is :rename(from, to) { moves.follow(register, from.name, to.name) }
    if step is :issue {
      usual = register.next_set(office.contents(), moves)
      (granted, refused) = office.sort_wishes(wishes, reports.pending(usual))
      for name, letters in refused {
        expect give_letters(usual, Map.of_pairs([(name, letters)])) fails _
      }

      next = give_letters(usual, granted)
      if next.has_changes() {
        office.receive(reports.transmittal(next, Moment.epoch()), at: granted)
        (register, moves) = (next, Moves {})
      } else {
        office.receive(reports.pending(next))
      }
    }
  }
}

test "over any history of saves and renames, the transmittals keep the rules" (steps: Steps) {
  check_history(steps)
}

test "over any history, --at is granted or refused as the model says" (
  steps: Steps,
  wishes: Wishes,
) {
  check_history(steps, wishes)
}

test "an unchanged sheet keeps its letter, even if another file has left its name too" {
  check_history([:rename(:a, :c), :save(:a, :detail), :rename(:a, :d), :rename(:c, :e)])
}
