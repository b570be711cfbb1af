import ./samples { edit_of, journal_of, with_slot }

fn talk(name: Str, time: Int) -> Edit { edit_of(time, "ann", name, "09:00") }
fn a() -> Edit { talk("a", 1) }
fn b() -> Edit { talk("b", 2) }
fn c() -> Edit { talk("c", 3) }

test "a journal shows the latest edit of each talk" {
  journal = journal_of([[talk("a", 5), b()], [a()]])
  expect journal.program.latest.values() == [talk("a", 5), b()]
  expect journal.token().counts == [2, 1]
}

test "a batch holds just what the other replica lacks" {
  journal = journal_of([[a(), b()], [c()]])
  expect journal.batch_after(Token { counts: [1, 4] }).logs == [[b()], []]
  expect journal.batch_after(Token {}).logs == journal.logs
}

test "batches that repeat, overlap or come late add each edit once" {
  early = journal_of([[a()], []]).batch_after(Token {})
  late = journal_of([[a(), b()], [c()]]).batch_after(Token {})
  var journal = journal_of([[], []])
  for batch in [each(early, late), late, each(early, late)] { journal.merge(batch) }
  expect journal == journal_of([[a(), b()], [c()]])
}

test "a batch that would leave a gap is ignored" {
  var journal = journal_of([[], []])
  journal.merge(journal_of([[a(), b()], [c()]]).batch_after(Token { counts: [1, 0] }))
  expect journal.logs == [[], []]
}

fn double_bookings(warnings: Warnings) -> List<(Text, Set<Edit>)> {
  warnings.double_booked.map((slot, booking) => (copy slot, Set.of(booking.edits())))
}

test "a slot is double-booked while two talks stand in it, whichever logs have them" {
  var journal = journal_of([[a(), b()], [b()]])
  expect double_bookings(journal.warnings()) == [("09:00", Set.of([a(), b()]))]
  expect journal.warnings_about(each("a", "b")) == journal.warnings()

  journal.append(1, [edit_of(5, "ann", "b", each(none, some("10:00")))])
  expect double_bookings(journal.warnings()) == []
}

test "an edit that comes too late to stand books nothing, and canceled talks share no slot" {
  canceled = [edit_of(5, "ann", "b", none), with_slot(c(), none)]
  expect double_bookings(journal_of([[a()], canceled, [b()]]).warnings()) == []
}

test "a talk's warnings leave out the other slots" {
  journal = journal_of([[a(), b(), with_slot(c(), "10:00")]])
  expect journal.warnings_about("c") == Warnings {}
}

test "an overruled edit that two replicas accepted is listed once, and only for its own talk" {
  bobs = edit_of(5, "bob", "a", none)
  journal = journal_of([[a(), b()], [bobs, a()]])
  expect journal.warnings() == Warnings { overruled: [a()] } == journal.warnings_about("a")
  expect journal.warnings_about("b") == Warnings {}
}
