// The rules that each replica follows. Each takes one message or the time, and returns the messages
// to send. What it adds to the journal is on disk before those go out.
import ./history { are_true, is_true, messages_stay_true }
import ./journal { Batch, Journal, end_of, extends, has_edit, holds, is_token_of }
import ./message { Answer, Message, Reply, Request, are_from }
import ./program { Edit }
import ./token { Token }

// How often a replica asks one of its peers for news, when nobody is waiting.
pub const pull_interval = 1s

// How long a replica tries to catch up before it says that it can't serve a request yet. It ends
// between two of a session's resends, or one would cross the refusal and start the wait again.
pub const catch_up_time = 800ms

pub data Waiting { request: Request, deadline: Duration }

pub type Replica {
  pub readonly id: Size,
  pub readonly journal: Journal,
  pub readonly waiting: List<Waiting> = [],
  last_pulled: Size,
  next_pull: Duration,
}
  claim @id < @journal.logs.size

  // Nothing that's on disk is ever lost or changed.
  claim every method {
    @id == old @id and extends(@journal.logs, (old @journal).logs)
  }

pub fn Replica.new(id: Size, take journal: Journal) -> Replica {
  require id < journal.logs.size
  claim result.id == id and result.journal.logs == (old journal).logs and result.waiting.is_empty()

  Replica { id, journal, last_pulled: id, next_pull: pull_interval }
}

// Starts again after a crash, with nothing but the journal.
pub fn Replica.restart(edit self, now: Duration) {
  claim identical(@journal, old @journal) and @waiting.is_empty()

  @waiting.clear()
  @last_pulled = @id
  @next_pull = now + pull_interval
}

// Whether this replica holds every edit that the organizer has written or seen.
fn Replica.can_serve(self, request: Request) -> Bool {
  claim result == holds(@journal.logs, request.token)

  @journal.token().covers(request.token)
}

pub spec fn has_only_added_own_edits(replica: Replica, before: Replica) -> Bool {
  extends(replica.journal.logs, before.journal.logs)
    and every origin in 0..replica.journal.logs.size {
      origin == replica.id or replica.journal.logs[origin] == before.journal.logs[origin]
    }
}

// Whether the edit is in the replica's logs, or in a request that's waiting there.
pub spec fn has_heard_of(replica: Replica, change: Edit) -> Bool {
  has_edit(replica.journal.logs, change)
    or any held in replica.waiting { held.request.action == :change(change) }
}

pub fn Replica.receive_request(edit self, request: Request, now: Duration) -> List<Message> {
  // A replica that isn't behind answers at once. One that is changes nothing, and only asks peers.
  claim if (old self).can_serve(request) {
    result is [:reply(_, reply)] and reply.request == request and reply.outcome is :served(_, _)
  } else {
    @journal.logs == old @journal.logs
      and @waiting.any(held => held.request == request)
      and every message in result { message is :pull(_, _, _) }
  }

  claim are_true(result, @journal.logs) and are_from(result, @id)
  claim has_only_added_own_edits(self, old self)
  claim every change: Edit {
    if has_heard_of(self, change) {
      has_heard_of(old self, change) or request.action == :change(change)
    }
  }

  if @can_serve(request) { return [@serve(request)] }
  if not @waiting.any(held => held.request == request) {
    @waiting.push(Waiting { request, deadline: now + catch_up_time })
  }

  // Any peer may have the missing edits, even if the replica that accepted them is down.
  var pulls = List<Message>()
  for peer in 0..@journal.logs.size {
    if peer != @id { pulls.push(:pull(@id, peer, @journal.token())) }
  }

  pulls
}

fn Replica.serve(edit self, request: Request) -> Message {
  proved require @can_serve(request)
  claim result is :reply(_, reply) and reply.request == request and reply.outcome is :served(_, _)
  claim is_true(result, @journal.logs) and are_from([result], @id)
  claim has_only_added_own_edits(self, old self)
  claim @waiting == old @waiting
  claim every change: Edit {
    if has_edit(@journal.logs, change) {
      has_edit((old @journal).logs, change) or request.action == :change(change)
    }
  }

  answer: Answer = match request.action {
    :view => :shown(@journal.program)
    :change(change) => {
      is_repeat = @journal.program.latest.get(change.talk) == change
      if not is_repeat { @journal.append(@id, [change]) }
      :confirmed(change)
    }
  }

  :reply(@id, Reply { request, outcome: :served(answer, @journal.token()) })
}

// A peer that lacks anything is sent all of it.
pub spec fn answers_pull(replica: Replica, peer: Size, token: Token, sent: [Message]) -> Bool {
  logs = replica.journal.logs
  (every origin, log in logs { token.count(origin) >= log.size })
    or (sent is [:batch(_, to, batch)]
      and to == peer
      and batch.after == token
      and every origin, log in logs { end_of(batch, origin) >= log.size })
}

pub fn Replica.receive_pull(self, peer: Size, token: Token) -> List<Message> {
  claim answers_pull(self, peer, token, result)
  claim are_true(result, @journal.logs) and are_from(result, @id)

  if token.covers(@journal.token()) { return [] }
  [:batch(@id, peer, @journal.batch_after(token))]
}

pub spec fn has_taken_in(replica: Replica, batch: Batch) -> Bool {
  every origin, log in replica.journal.logs { log.size >= end_of(batch, origin) }
}

spec fn serves(sent: [Message], request: Request) -> Bool {
  any message in sent {
    message is :reply(_, reply) and reply.request == request and reply.outcome is :served(_, _)
  }
}

// Each request that was waiting is served, unless the replica is still behind it. A token that
// counts more of a replica's own edits than it has made is a forgery, and has no such promise.
pub spec fn serves_all_it_can(replica: Replica, before: Replica, sent: [Message]) -> Bool {
  (every held in before.waiting { serves(sent, held.request) or replica.waiting.has(held) })
    and every held in replica.waiting {
      before.waiting.has(held)
        and (not holds(replica.journal.logs, held.request.token)
          or held.request.token.count(before.id) > before.journal.logs[before.id].size)
    }
}

// Takes in a peer's edits, and serves the requests that were waiting for them.
pub fn Replica.receive_batch(edit self, batch: Batch) -> List<Message> {
  require batch.logs.size == @journal.logs.size
  claim if holds((old @journal).logs, batch.after) { has_taken_in(self, batch) }
  claim serves_all_it_can(self, old self, result)
  claim are_true(result, @journal.logs) and are_from(result, @id)

  // Each new edit from another replica goes where the batch says that it belongs.
  claim every origin in 0..@journal.logs.size {
    every at in (old @journal).logs[origin].size..@journal.logs[origin].size {
      origin == @id
        or batch.logs[origin].get(at - batch.after.count(origin)) == @journal.logs[origin][at]
    }
  }

  claim every change: Edit {
    if has_heard_of(self, change) {
      has_heard_of(old self, change) or has_edit(batch.logs, change)
    }
  }

  @journal.merge(batch)
  @serve_waiting()
}

fn Replica.serve_waiting(edit self) -> List<Message> {
  claim serves_all_it_can(self, old self, result)
  claim are_true(result, @journal.logs) and are_from(result, @id)
  claim has_only_added_own_edits(self, old self)
  claim every change: Edit {
    if has_heard_of(self, change) { has_heard_of(old self, change) }
  }

  var replies = List<Message>()
  for held in replace(edit @waiting, []) {
    if @can_serve(held.request) {
      spec before = @journal.logs
      reply = @serve(held.request)
      proof messages_stay_true(replies, before, @journal.logs)
      replies.push(reply)
    } else {
      @waiting.push(held)
    }
  }

  replies
}

// Turns away the requests that have waited too long, and asks the next peer for news if it's time.
pub fn Replica.tick(edit self, now: Duration) -> List<Message> {
  claim @journal.logs == old @journal.logs
  claim are_true(result, @journal.logs) and are_from(result, @id)
  claim every held in @waiting { (old @waiting).has(held) }

  var messages = List<Message>()
  for held in replace(edit @waiting, []) {
    if now >= held.deadline {
      messages.push(:reply(@id, Reply { request: held.request, outcome: :not_yet }))
    } else {
      @waiting.push(held)
    }
  }

  if now >= @next_pull and @peer_after(@last_pulled) is some(peer) {
    messages.push(:pull(@id, peer, @journal.token()))
    @last_pulled = peer
    @next_pull = now + pull_interval
  }

  messages
}

// Peers take turns, so that each is asked in the end. A replica that's alone has none.
fn Replica.peer_after(self, previous: Size) -> Size? {
  count = @journal.logs.size
  if count == 1 { return none }
  next = (previous + 1) % count
  if next == @id { (next + 1) % count } else { next }
}
