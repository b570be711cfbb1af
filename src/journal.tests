fn talk(name: Str, time: Int) -> Edit { Edit { time, organizer: "ann", talk: name, slot: "09:00" } }

const a = talk("a", 1)
const b = talk("b", 2)
const c = talk("c", 3)

test "a replayed journal shows the latest edit of each talk" {
  journal = Journal.replay([[talk("a", 5), b], [a]])
  expect journal.program.latest.values() == [talk("a", 5), b]
  expect journal.token().counts == [2, 1]
}

test "a batch holds just what the other replica lacks" {
  journal = Journal.replay([[a, b], [c]])
  expect journal.batch_after(Token { counts: [1, 4] }).logs == [[b], []]
  expect journal.batch_after(Token {}).logs == journal.logs
}

test "batches that repeat, overlap or come late add each edit once" {
  early = Journal.replay([[a], []]).batch_after(Token {})
  late = Journal.replay([[a, b], [c]]).batch_after(Token {})
  var journal = Journal.replay([[], []])
  for batch in [each(early, late), late, each(early, late)] { journal.merge(batch) }
  expect journal == Journal.replay([[a, b], [c]])
}

test "a batch that would leave a gap is ignored" {
  var journal = Journal.replay([[], []])
  journal.merge(Journal.replay([[a, b], [c]]).batch_after(Token { counts: [1, 0] }))
  expect journal.logs == [[], []]
}
