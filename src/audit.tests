import ./booking { Booking, Place }

const first = Edit { time: 1, organizer: "bob", talk: "keynote", slot: "09:00" }
const second = Edit { time: 2, organizer: "ann", talk: "keynote", slot: "10:00" }
const third = Edit { time: 3, organizer: "bob", talk: "keynote", slot: none }

fn audit_of(edits: [Edit]) -> Audit {
  var audit = Audit()
  for change in edits { audit.made(change) }
  audit
}

fn showing(change: Edit?) -> Program {
  var program = Program()
  if change is some(made) { program.apply(made) }
  program
}

fn broke(who: Str, promise: Promise) -> List<Violation> {
  [Violation { who, promise, talk: "keynote" }]
}

test "an organizer has to see their confirmed edit or a later one, and others needn't" {
  var audit = audit_of([first, second, third])
  audit.confirmed("ann", second)
  expect audit.shown("bob", showing(none)) == []
  expect audit.shown("ann", showing(none)) == broke("ann", :own_edits)
  expect audit.shown("ann", showing(first)) == broke("ann", :own_edits)
  expect audit.shown("ann", showing(second)) == []
  expect audit.shown("ann", showing(third)) == []
}

test "a program that goes back is caught, each time" {
  var audit = audit_of([first, second])
  expect audit.shown("cy", showing(second)) == []
  for older in [showing(first), showing(first), showing(none)] {
    expect audit.shown("cy", older) == broke("cy", :never_older)
  }
}

test "a later edit that an organizer is told of counts as read, by them alone" {
  var audit = audit_of([first, second, third])
  expect audit.told_of("cy", third) == []
  expect audit.shown("cy", showing(second)) == broke("cy", :never_older)
  expect audit.told_of("cy", second) == broke("cy", :never_older)
  expect audit.shown("cy", showing(third)) == []
  expect audit.shown("dee", showing(second)) == []
}

test "an edit that an organizer is told of has to be real, and no older than their own" {
  var audit = audit_of([first, second])
  audit.confirmed("ann", second)
  expect audit.told_of("ann", first) == broke("ann", :own_edits)
  expect audit.told_of("ann", third) == broke("ann", :nothing_made_up)
}

// Each edit is at the place in the first log that its time says.
fn double_booked(slot: Str, edits: [Edit]) -> Warnings {
  var booking = Booking()
  for change in edits {
    booking.add(Place { origin: 0, at: change.time - 1 }, change)
  }

  Warnings { double_booked: Map.of_pairs([(copy slot, booking)]) }
}

test "a program that's older than an edit in either kind of warning is caught" {
  var audit = audit_of([first, second, third])
  warnings = if each(true, false) {
    Warnings { overruled: [second] }
  } else {
    double_booked("10:00", [second])
  }

  audit.heeded("cy", warnings, Token { counts: [3] })
  expect audit.shown("cy", showing(first)) == broke("cy", :never_older)
  expect audit.shown("dee", showing(first)) == []
}

test "later means made later, whatever time an edit carries" {
  var audit = audit_of([third, second])
  audit.confirmed("ann", second)
  expect audit.shown("ann", showing(third)) == broke("ann", :own_edits)
}

test "an edit that nobody made is caught" {
  var audit = audit_of([first])
  expect audit.shown("ann", showing(second)) == broke("ann", :nothing_made_up)
}

test "settled replicas have to agree, and to have every confirmed edit" {
  var audit = audit_of([first, second, third])
  expect audit.settled("annex", showing(none), showing(first)) == broke("annex", :agreement)
  expect audit.settled("annex", showing(first), showing(each(none, some(second))))
    == broke("annex", :agreement)

  audit.confirmed("ann", second)
  expect audit.settled("annex", showing(first), showing(first)) == broke("annex", :not_forgotten)
  expect audit.settled("annex", showing(third), showing(third)) == []
}

test "an old edit that's confirmed late doesn't excuse forgetting a newer one" {
  var audit = audit_of([first, second])
  audit.confirmed("ann", second)
  audit.confirmed("bob", first)
  expect audit.settled("annex", showing(first), showing(first)) == broke("annex", :not_forgotten)
}
