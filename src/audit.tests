import ./booking { Place }
import ./samples { dated, double_booked, edit_of, having_seen, made_by, program_of, with_slot }

fn first() -> Edit { edit_of(1, "bob", "keynote", "09:00") }
fn second() -> Edit { edit_of(2, "ann", "keynote", "10:00") }
fn third() -> Edit { edit_of(3, "bob", "keynote", none) }

const second_in_log = Place { origin: 0, at: 1 }

fn audit_of(edits: [Edit]) -> Audit {
  var audit = Audit()
  for change in edits { audit.record_edit(change) }
  audit
}

fn showing(change: Edit?) -> Program {
  if change is some(made) { program_of([made]) } else { Program() }
}

// Each of these gives an organizer one kind of answer, with no warnings.
fn Audit.show(edit self, who: Str, program: Program) -> List<Violation> {
  @check_and_record_answer(who, :shown(program, Warnings {}), Token {})
}

fn Audit.tell(edit self, who: Str, talk: Str, standing: Edit?) -> List<Violation> {
  @check_and_record_answer(who, :looked_up(talk, standing, Warnings {}), Token {})
}

fn Audit.confirm(edit self, who: Str, change: Edit, later: Edit? = none) -> List<Violation> {
  @check_and_record_answer(who, :confirmed(change, later, Warnings {}), Token {})
}

fn broke(who: Str, promise: Promise) -> List<Violation> {
  [Violation { who, promise, subject: "keynote" }]
}

test "an organizer has to see their confirmed edit or a later one, and others needn't" {
  var audit = audit_of([first(), second(), third()])
  expect audit.confirm("ann", second()) == []
  expect audit.show("bob", showing(none)) == []
  expect audit.show("ann", showing(none)) == broke("ann", :own_edits)
  expect audit.show("ann", showing(first())) == broke("ann", :own_edits)
  expect audit.show("ann", showing(second())) == []
  expect audit.show("ann", showing(third())) == []
}

test "a program that hasn't changed is caught once a newer edit has been confirmed" {
  var audit = audit_of([first(), second()])
  program = showing(each(none, some(first())))
  expect audit.show("ann", program) == []
  expect audit.confirm("ann", second()) == []
  expect audit.show("ann", program) == broke("ann", :own_edits)
}

test "a program that goes back is caught, each time" {
  var audit = audit_of([first(), second()])
  expect audit.show("cy", showing(second())) == []
  for older in [showing(first()), showing(first()), showing(none)] {
    expect audit.show("cy", older) == broke("cy", :never_older)
  }
}

test "a later edit that an organizer is told of counts as read, by them alone" {
  var audit = audit_of([first(), second(), third()])
  expect audit.confirm("cy", first(), later: third()) == []
  expect audit.show("cy", showing(second())) == broke("cy", :never_older)
  expect audit.confirm("cy", first(), later: second()) == broke("cy", :never_older)
  expect audit.show("cy", showing(third())) == []
  expect audit.show("dee", showing(second())) == []
}

test "an edit that an organizer is told of has to be real, and no older than their own" {
  var audit = audit_of([first(), second()])
  expect audit.confirm("ann", second(), later: first()) == broke("ann", :own_edits)
  expect audit.confirm("ann", second(), later: third()) == broke("ann", :nothing_made_up)
}

test "a lookup may not go back on what was confirmed or shown, even by finding nothing" {
  var audit = audit_of([first(), second(), third()])
  expect audit.confirm("ann", second()) == []
  expect audit.show("bob", showing(second())) == []
  expect audit.tell("cy", "keynote", second()) == []

  older = each(none, some(first()))
  expect audit.tell("ann", "keynote", older) == broke("ann", :own_edits)
  expect audit.tell("dee", "keynote", older) == []
  for who in ["bob", "cy"] {
    expect audit.tell(who, "keynote", older) == broke(who, :never_older)
    expect audit.show(who, showing(older)) == broke(who, :never_older)
    expect audit.tell(who, "keynote", third()) == []
    expect audit.tell(who, "panel", none) == []
  }
}

test "a program that's older than an edit in either kind of warning is caught" {
  var audit = audit_of([first(), second(), third()])
  warnings = if each(true, false) {
    Warnings { overruled: [second()] }
  } else {
    double_booked("10:00", [second()], second_in_log)
  }

  answer = Answer.looked_up("panel", none, warnings)
  expect audit.check_and_record_answer("cy", answer, Token { counts: [3] }) == []
  expect audit.show("cy", showing(first())) == broke("cy", :never_older)
  expect audit.show("dee", showing(first())) == []
}

test "later means made later, whatever time an edit carries" {
  var audit = audit_of([third(), second()])
  expect audit.confirm("ann", second()) == []
  expect audit.show("ann", showing(third())) == broke("ann", :own_edits)
}

test "an edit that nobody made is caught" {
  var audit = audit_of([first()])
  expect audit.show("ann", showing(second())) == broke("ann", :nothing_made_up)
}

test "an edit that's altered in any way is caught, even after the real one was read" {
  var audit = audit_of([first()])
  expect audit.show("ann", showing(first())) == []
  altered = each(made_by(first(), "cy"), with_slot(first(), none), having_seen(first(), second()))
  expect audit.show("ann", showing(altered))
    == broke("ann", :nothing_made_up) + broke("ann", :never_older)
}

test "settled replicas have to agree, and to have every confirmed edit" {
  var audit = audit_of([first(), second(), third()])
  expect audit.check_settled("annex", showing(none), showing(first())) == broke("annex", :agreement)
  expect audit.check_settled("annex", showing(first()), showing(each(none, some(second()))))
    == broke("annex", :agreement)

  expect audit.confirm("ann", second()) == []
  expect audit.check_settled("annex", showing(first()), showing(first()))
    == broke("annex", :not_forgotten)
  expect audit.check_settled("annex", showing(third()), showing(third())) == []
}

test "an old edit that's confirmed late doesn't excuse forgetting a newer one" {
  var audit = audit_of([first(), second()])
  expect audit.confirm("ann", second()) == []
  expect audit.confirm("bob", first()) == []
  expect audit.check_settled("annex", showing(first()), showing(first()))
    == broke("annex", :not_forgotten)
}

// Checks the warnings of a replica that holds these edits.
fn Audit.check(
  edit self,
  held: [Edit],
  warnings: Warnings,
  scope: Scope = :whole_program,
) -> List<Violation> {
  @record_logs(0, [copy held], Token { counts: [held.size] })
  @check_warnings(0, "hall", warnings, scope)
}

test "an overruled edit has to be warned of once, and no other edit may be" {
  scope = each(Scope.whole_program, Scope.one_talk("keynote"))
  var audit = audit_of([first(), second(), third()])
  expect audit.check([second()], Warnings {}, scope) == []

  held = [second(), first(), first()]
  expect audit.check(held, Warnings { overruled: [first()] }, scope) == []
  expect audit.check(held, Warnings {}, scope) == broke("hall", :every_warning)
  extra = each(first(), second(), third(), dated(first(), 9))
  expect audit.check(held, Warnings { overruled: [first(), extra] }, scope)
    == broke("hall", :true_warnings)
}

test "an edit is only cleared if it was seen before the later one was made" {
  var audit = audit_of([first()])
  is_in_time = each(true, false)
  if not is_in_time { audit.record_edit(second()) }
  expect audit.confirm("ann", first(), later: first()) == []
  audit.record_edit(second())

  held = each([first(), second()], [second(), first()])
  expect audit.check(held, Warnings {}).is_empty() == is_in_time
  expect audit.check(held, Warnings { overruled: [first()] }).is_empty() != is_in_time
}

fn talks_at_nine(count: Int) -> List<Edit> {
  List.filled_by(count, at => edit_of(at + 1, "bob", "talk{at}", "09:00"))
}

test "a double booking has to name just the edits that stand in its slot, however many" {
  scope = each(Scope.whole_program, Scope.one_talk("talk0"))
  edits = talks_at_nine(each(3, small_booking + 50))
  (held, stray) = (edits[..edits.size - 1], edits[edits.size - 1])
  missing = Violation { who: "hall", promise: :every_warning, subject: "09:00" }
  untrue = Violation { ..missing, promise: :true_warnings }

  var audit = audit_of(edits)
  expect audit.check(held[..1], double_booked("09:00", held[..1]), scope) == [untrue]
  expect audit.check(held, double_booked("09:00", held), scope) == []
  expect audit.check(held, Warnings {}, scope) == [missing]
  expect audit.check(held, double_booked("09:00", held[1..], second_in_log), scope) == [missing]
  expect audit.check(held, double_booked("09:00", edits), scope) == [untrue]
  expect audit.check(held, double_booked("09:00", held[1..] + [stray], second_in_log), scope)
    == [untrue]
}

test "a double booking that was right is caught once its slot has changed" {
  edits = talks_at_nine(3)
  newer = edit_of(4, "bob", each("talk1", "talk3"), "09:00")
  var audit = audit_of(edits + [newer])
  warnings = double_booked("09:00", edits)
  for _ in 0..2 { expect audit.check(edits, warnings) == [] }

  promise: Promise = if newer.talk == "talk1" { :true_warnings } else { :every_warning }
  scope = each(Scope.whole_program, Scope.one_talk("talk0"))
  for _ in 0..2 {
    expect audit.check(edits + [newer], warnings, scope)
      == [Violation { who: "hall", promise, subject: "09:00" }]
  }
}

test "a confirmation may not warn of another talk" {
  lunch = edit_of(3, "cy", "lunch", "12:00")
  var audit = audit_of([first(), second(), lunch])
  expect audit.check(
    [first(), second(), lunch],
    Warnings { overruled: [first()] },
    :one_talk("lunch"),
  ) == broke("hall", :true_warnings)
}

test "a lookup has to give the edit of its talk that stands at that replica" {
  lunch = edit_of(4, "cy", "lunch", "12:00")
  var audit = audit_of([first(), second(), third(), lunch])
  audit.record_logs(0, [[second(), first(), lunch]], Token { counts: [3] })
  audit.record_logs(1, [[]], Token { counts: [0] })
  expect audit.check_lookup(0, "hall", "keynote", second()) == []
  expect audit.check_lookup(1, "annex", "keynote", none) == []

  wrong = each(first(), third(), lunch, dated(second(), 9))
  expect audit.check_lookup(0, "hall", "keynote", each(none, some(wrong)))
    == broke("hall", :true_lookups)
  expect audit.check_lookup(1, "annex", "keynote", wrong) == broke("annex", :true_lookups)
}
