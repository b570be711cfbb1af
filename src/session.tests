import ./booking { Place }
import ./samples { double_booked, edit_of, program_of, with_slot }
import ./warnings { Warnings }

const later_token = Token { counts: [1, 2] }

fn serving(request: Request, take answer: Answer) -> Reply {
  Reply { request, outcome: :served(Frozen.of(answer), later_token) }
}

fn showing(request: Request, edits: [Edit]) -> Reply {
  serving(request, :shown(program_of(edits), Warnings {}))
}

// Only proofs look at the logs that an answer came from.
fn Session.hear(edit self, reply: Reply) -> Bool { @receive(reply, proof_only([])) }

fn time_of(request: Request) -> Int? {
  if request.action is :change(made) { made.time } else { none }
}

fn bobs() -> Edit { edit_of(900_000, "bob", "keynote", "10:00") }

fn edit_in(request: Request) -> Edit {
  :change(made) = request.action else panic("a change carries its edit")
  made
}

fn Session.next_edit(edit self, talk: Str) -> Edit { edit_in(@change(talk, "11:00", 0, 0s)) }

// Has an edit of this talk confirmed.
fn Session.confirm(edit self, talk: Str, later: Edit?, warnings: Warnings = Warnings {}) {
  request = @change(talk, "10:00", 0, 0s)
  expect @hear(serving(request, :confirmed(edit_in(request), later, warnings)))
}

fn Session.be_told(edit self, talk: Str, standing: Edit?, warnings: Warnings = Warnings {}) {
  request = @look_up(talk, 0, 0s)
  expect @hear(serving(request, :looked_up(talk, standing, warnings)))
}

test "the token that comes back goes out with the next request" {
  var session = Session(0, "ann")
  first = session.view(0, 0s)
  expect first.token == Token {}
  expect session.hear(showing(first, []))
  expect session.view(1, 1s).token == later_token
}

test "a repeated reply, or one to an earlier request, is ignored" {
  var session = Session(0, "ann")
  first = session.view(0, 0s)
  second = session.view(0, 0s)
  expect not session.hear(showing(first, []))
  expect session.hear(showing(second, []))
  expect not session.hear(showing(second, []))
}

test "an edit is dated by the clock, but after all that its organizer has made or seen" {
  var session = Session(0, "ann")
  expect time_of(session.change("keynote", "09:00", 0, 5s)) == 5000
  expect time_of(session.change("keynote", "10:00", 0, each(5s, 1s))) == 5001

  from_fast_clock = edit_of(900_000, "bob", "keynote", none)
  request = session.view(0, 6s)
  expect session.hear(showing(request, [from_fast_clock]))
  expect time_of(session.change("keynote", "11:00", 0, 7s)) == 900_001
}

test "an edit is dated after one that a confirmation named, whatever the clock says" {
  var session = Session(0, "ann")
  request = session.change("keynote", "09:00", 0, 5s)
  from_fast_clock = edit_of(900_000, "bob", "keynote", none)
  expect session.hear(serving(request, :confirmed(edit_in(request), from_fast_clock, Warnings {})))
  expect time_of(session.change("keynote", "11:00", 0, 7s)) == 900_001
}

test "a request is sent again until patience runs out, and can then be retried with the same edit" {
  var session = Session(0, "ann")
  request = session.change("keynote", "09:00", 1, 0s)
  expect session.tick(499ms) is none
  expect session.tick(500ms) == :resend(1, request)
  expect session.tick(999ms) is none
  expect session.tick(3s) == :give_up(1)
  expect session.tick(4s) is none
  retried = Request { ..request, retries: 1 }
  expect session.retry(0, 5s) == retried

  // A retry gets the same patience as a new request.
  expect session.tick(5499ms) is none
  expect session.tick(7999ms) == :resend(0, retried)
  expect session.tick(8s) == :give_up(0)
}

test "only a refusal of the latest attempt turns a request away" {
  var session = Session(0, "ann")
  first = session.view(0, 0s)
  second = session.retry(each(0, 1), 1s) else panic("it wasn't served")
  expect not session.hear(Reply { request: first, outcome: :not_yet })
  expect session.hear(Reply { request: second, outcome: :not_yet })
  expect session.attempt is none and session.token == Token {}
}

test "an answer to an earlier attempt still serves a retry" {
  var session = Session(0, "ann")
  first = session.view(0, 0s)
  _ = session.retry(each(0, 1), 1s)
  expect session.hear(showing(first, []))
  expect session.attempt is none and session.token == later_token
}

test "a request that was served can't be retried" {
  var session = Session(0, "ann")
  request = session.view(0, 0s)
  expect session.hear(showing(request, []))
  expect session.retry(1, 1s) is none
}

test "edits say what their organizer had read of that talk, until one is confirmed" {
  var session = Session(0, "ann")
  request = session.view(0, 0s)
  expect session.hear(showing(request, [with_slot(bobs(), each(none, some("10:00")))]))
  expect session.next_edit("panel").seen.value == []
  for _ in 0..2 {
    expect session.next_edit("keynote").seen.value == [bobs().stamp()]
  }

  session.confirm("keynote", none)
  expect session.next_edit("keynote").seen.value == []
}

test "an answer that's ignored shows the organizer nothing" {
  var session = Session(0, "ann")
  abandoned = session.view(0, 0s)
  _ = session.view(0, 0s)
  expect not session.hear(showing(abandoned, [bobs()]))
  expect session.next_edit("keynote").seen.value == []
}

test "the later edit in a confirmation has been seen" {
  var session = Session(0, "ann")
  session.confirm("keynote", bobs())
  expect session.next_edit("keynote").seen.value == [bobs().stamp()]
}

test "an edit in a double booking has been seen, and is replaced whatever the clock says" {
  var session = Session(0, "ann")
  warnings = double_booked("10:00", [bobs()])
  for talk in ["panel", "demos"] { session.confirm(talk, none, warnings) }
  made = session.next_edit("keynote")
  expect made.seen.value == [bobs().stamp()] and made.replaces(bobs())
}

test "an overruled edit has been seen, and is replaced whatever the clock says" {
  var session = Session(0, "ann")
  session.confirm("keynote", none, Warnings { overruled: [bobs()] })
  made = session.next_edit("keynote")
  expect made.seen.value == [bobs().stamp()] and made.replaces(bobs())
}

test "an edit that was looked up has been seen, and is replaced whatever the clock says" {
  var session = Session(0, "ann")
  cys = edit_of(5, "cy", "keynote", "10:00")
  standing = with_slot(bobs(), each(none, some("11:00")))

  // Looking again doesn't make the next edit carry more, and looking elsewhere forgets nothing.
  for _ in 0..3 {
    session.be_told("keynote", standing, Warnings { overruled: [cys] })
  }

  session.be_told("panel", none)

  made = session.next_edit("keynote")
  expect made.seen.value == [cys.stamp(), bobs().stamp()] and made.replaces(standing)
}

test "of the edits seen in double bookings, only each organizer's latest is carried" {
  var session = Session(0, "ann")
  for at, organizer in ["dee", "bob", "cy", "bob", "cy"] {
    change = edit_of(at, organizer, "keynote", "10:00")
    session.be_told("panel", none, double_booked("10:00", [change], Place { origin: 2, at }))
  }

  expect session.next_edit("keynote").seen.value == [(0, "dee"), (3, "bob"), (4, "cy")]
}
