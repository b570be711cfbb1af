import ./message { Action, Outcome }
import ./program { Edit }
import ./samples { edit_of, journal_of, made_by }
import ./warnings { Warnings }

fn keynote() -> Edit { edit_of(1, "ann", "keynote", "09:00") }
fn moved() -> Edit { edit_of(2, "ann", "keynote", "10:00") }

fn empty_replica(id: Size) -> Replica { Replica(id, Journal(3)) }

fn asking(action: Action, take counts: List<Size>) -> Request {
  Request { session: 0, number: 1, token: Token { counts }, action }
}

fn served(take answer: Answer, take counts: List<Size>) -> Outcome {
  :served(Frozen.of(answer), Token { counts })
}

fn reply(from: Size, request: Request, outcome: Outcome) -> Message {
  :reply(from, Reply { request, outcome })
}

test "an edit is on disk when it's confirmed, and is logged once if it comes twice" {
  var replica = empty_replica(1)
  request = asking(:change(keynote()), [])
  for _ in 0..2 {
    expect replica.receive_request(request, 0s)
      == [reply(1, request, served(:confirmed(keynote(), none, Warnings {}), [0, 1, 0]))]
    expect replica.journal.logs == [[], [keynote()], []]
  }
}

test "a late copy of an old edit doesn't undo a newer one" {
  var replica = Replica(1, journal_of([[keynote(), moved()], [], []]))
  _ = replica.receive_request(asking(:change(keynote()), []), 0s)
  expect replica.journal.program.latest.values() == [moved()]
}

test "a confirmation names an edit that came in while its request was waiting" {
  var replica = empty_replica(1)
  request = asking(:change(keynote()), [1, 0, 0])
  bobs = made_by(moved(), "bob")
  warnings = Warnings { overruled: [keynote()] }
  _ = replica.receive_request(request, 0s)
  expect replica.receive_batch(Batch { after: Token {}, logs: [[bobs], [], []] })
    == [reply(1, request, served(:confirmed(keynote(), bobs, warnings), [1, 1, 0]))]
}

test "a replica that's behind asks its peers, and answers once it has all that the token names" {
  peer = Replica(2, journal_of([[keynote(), moved()], [], []]))
  var replica = empty_replica(1)
  request = asking(:view, [2, 0, 0])
  nothing = Token { counts: [0, 0, 0] }
  expect replica.receive_request(request, 0s) == [:pull(1, 0, nothing), :pull(1, 2, nothing)]
  expect replica.receive_batch(Batch { after: nothing, logs: [[keynote()], [], []] }) == []

  [:batch(2, 1, batch)] = peer.receive_pull(1, nothing) else panic("the peer sent no batch")
  expect replica.receive_batch(batch)
    == [reply(1, request, served(:shown(peer.journal.program, Warnings {}), [2, 0, 0]))]
  expect replica.waiting == []
}

test "a lookup has just its talk and its warnings, and a token for all that the replica holds" {
  bobs = edit_of(2, "bob", "keynote", each(none, some("10:00")))
  lunch = edit_of(3, "cy", "lunch", "12:00")
  var replica = Replica(1, journal_of([[keynote()], [bobs], [lunch]]))
  for answer in [
    Answer.looked_up("keynote", bobs, Warnings { overruled: [keynote()] }),
    Answer.looked_up("lunch", lunch, Warnings {}),
    Answer.looked_up("Keynote", none, Warnings {}),
  ] {
    :looked_up(talk, _, _) = answer else panic("these are lookups")
    request = asking(:look_up(talk), [])
    expect replica.receive_request(request, 0s) == [reply(1, request, served(answer, [1, 1, 1]))]
  }
}

test "a replica that can't catch up says so once, and doesn't make the edit afterward" {
  var replica = empty_replica(1)
  request = asking(:change(moved()), [1, 0, 0])
  for now in [0s, 500ms] { _ = replica.receive_request(request, now) }
  expect replica.tick(799ms) == []
  expect replica.tick(800ms) == [reply(1, request, :not_yet)]

  expect replica.receive_batch(Batch { after: Token {}, logs: [[keynote()], [], []] }) == []
  expect replica.journal.logs == [[keynote()], [], []]
}

test "a restart keeps the journal, and forgets who was waiting" {
  var replica = Replica(0, journal_of([[keynote()], []]))
  _ = replica.receive_request(asking(:view, [1, 1]), 0s)
  replica.restart(5s)
  expect replica.journal.program.latest.values() == [keynote()]
  expect replica.tick(5.9s) == []
}

test "a token that names a replica outside the cluster is never served" {
  var replica = empty_replica(0)
  expect replica.receive_request(asking(:view, [0, 0, 0, 1]), 0s)
    .all(sent => sent is :pull(_, _, _))
}

test "a peer that lacks nothing is sent nothing" {
  expect Replica(0, journal_of([[keynote()], []])).receive_pull(1, Token { counts: [1, 5] }) == []
}

test "a replica asks each of its peers in turn" {
  var replica = empty_replica(1)
  nothing = Token { counts: [0, 0, 0] }
  expect replica.tick(1s) == [:pull(1, 2, nothing)]
  expect replica.tick(1.9s) == []
  expect replica.tick(2s) == [:pull(1, 0, nothing)]
  expect replica.tick(3s) == [:pull(1, 2, nothing)]

  var alone = Replica(0, journal_of([[]]))
  expect alone.tick(1s) == []
}
