import ./office_model { Office, Step, Steps }
import ./reports

// Takes the steps in an office that has issued two sheets, and then issues a last set.
fn check_history(steps: [Step]) {
  opening: List<Step> = [:save(:a, :plan), :save(:b, :section), :issue]
  var office = Office.new(), register = Register {}, moves = Moves {}
  for step in opening + steps + [:issue] {
    if not office.apply(step) { continue }
    if step is :rename(from, to) { moves.follow(register, from.name, to.name) }
    if step is :issue {
      next = register.next_set(office.contents(), moves)
      if next.has_changes() {
        office.receive(reports.transmittal(next, Moment.epoch()))
        (register, moves) = (next, Moves {})
      } else {
        office.receive(reports.pending(next))
      }
    }
  }
}

test "over any history of saves and renames, the transmittals keep the rules" (steps: Steps) {
  check_history(steps)
}

test "an unchanged sheet keeps its letter, even if another file has left its name too" {
  check_history([:rename(:a, :c), :save(:a, :detail), :rename(:a, :d), :rename(:c, :e)])
}
