import ./samples { edit_of, program_of }

fn keynote(time: Int, organizer: Str, slot: Text?) -> Edit {
  edit_of(time, organizer, "keynote", slot)
}

fn expect_winner(winner: Edit, loser: Edit) {
  expect program_of([winner, loser]).latest.values() == [winner]
  expect program_of([loser, winner]).latest.values() == [winner]
}

test "the later edit wins, whichever arrives first" {
  expect_winner(keynote(2, "ann", "09:00"), keynote(1, "bob", "10:00"))
}

test "a tie goes to the name that sorts last" {
  expect_winner(keynote(1, "bob", "09:00"), keynote(1, "ann", "10:00"))
}

test "an older edit doesn't bring a canceled talk back, but a newer one does" {
  expect_winner(keynote(2, "ann", none), keynote(1, "bob", "09:00"))
  expect_winner(keynote(3, "bob", "09:00"), keynote(2, "ann", none))
}

// With so few values, generated edits often compete and often tie.
type Word = one | two

test "neither order nor repeats change the program" (drawn: List<(Word, Word, Word, Word?)>) {
  edits = drawn.map(((time, organizer, talk, slot)) => {
    edit_of(Int(time), organizer.name, talk.name, slot.map(word => "{word.name}"))
  })

  expect program_of(edits) == program_of(edits.reversed() + edits)
}

test "a copy of a program doesn't change with it" {
  first = keynote(1, "ann", "09:00")
  var program = program_of([first])
  snapshot = copy program
  program.apply(keynote(2, "bob", none))
  expect snapshot.latest.values() == [first] and program != snapshot
}
