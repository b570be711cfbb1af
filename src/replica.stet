// The rules that each replica follows. Each takes one message or the time, and returns the messages
// to send. What it adds to the journal is on disk before those go out.
import ./history { are_true, counted, is_latest, is_true, messages_stay_true }
import ./journal {
  Batch, Journal, end_of, extends, has_edit, holds, is_token_of, the_program_is_what_stands,
}
import ./message { Answer, Message, Reply, Request, is_answer_from, sender }
import ./program { Edit }
import ./token { Token }

// How often a replica asks one of its peers for news, when nobody is waiting.
pub const pull_interval = 1s

// How long a replica tries to catch up before it says that it can't serve a request yet. It ends
// between two of a session's resends, or one would cross the refusal and start the wait again.
pub const catch_up_time = 800ms

pub data Waiting { request: Request, deadline: Duration }

pub type Replica {
  pub readonly id: Size,
  pub readonly journal: Journal,
  pub readonly waiting: List<Waiting> = [],
  last_pulled: Size,
  next_pull: Duration,
}
  claim @id < @journal.logs.size and @last_pulled < @journal.logs.size

  // Nothing that's on disk is ever lost or changed.
  claim every method {
    @id == old @id and extends(@journal.logs, (old @journal).logs)
  }

pub fn Replica.new(id: Size, take journal: Journal) -> Replica {
  require id < journal.logs.size
  claim result.id == id and result.journal.logs == (old journal).logs and result.waiting.is_empty()

  Replica { id, journal, last_pulled: id, next_pull: pull_interval }
}

// Starts again after a crash, with nothing but the journal.
pub fn Replica.restart(edit self, now: Duration) {
  claim identical(@journal, old @journal) and @waiting.is_empty()
  claim @next_pull == now + pull_interval

  @waiting.clear()
  @last_pulled = @id
  @next_pull = now + pull_interval
}

// Whether this replica holds every edit that the organizer has written or seen.
fn Replica.can_serve(self, request: Request) -> Bool {
  claim result == holds(@journal.logs, request.token)

  @journal.token().covers(request.token)
}

// Each message names this replica as its sender, and a pull says just what the replica holds.
spec fn are_from(sent: [Message], replica: Replica) -> Bool {
  every message in sent {
    sender(message) == replica.id
      and if message is :pull(_, _, token) {
        is_token_of(token, replica.journal.logs)
      } else {
        true
      }
  }
}

pub spec fn has_only_added_own_edits(replica: Replica, before: Replica) -> Bool {
  extends(replica.journal.logs, before.journal.logs)
    and every origin in 0..replica.journal.logs.size {
      origin == replica.id or replica.journal.logs[origin] == before.journal.logs[origin]
    }
}

// Whether the edit is in the replica's logs, or in a request that's waiting there.
pub spec fn has_heard_of(replica: Replica, change: Edit) -> Bool {
  has_edit(replica.journal.logs, change)
    or any held in replica.waiting { held.request.action == :change(change) }
}

spec fn confirms(sent: [Message], change: Edit) -> Bool {
  any message in sent {
    message is :reply(_, reply)
      and reply.outcome is :served(:confirmed(made, _, _), _)
      and made == change
  }
}

spec fn is_new(change: Edit, replica: Replica, before: Replica) -> Bool {
  has_edit(replica.journal.logs, change) and not has_edit(before.journal.logs, change)
}

// A replica never logs an edit as its own if it has it already, even if it has since been replaced.
// That would raise the count in tokens, and leave its peers behind for nothing.
spec fn logs_no_repeat(replica: Replica, before: Replica) -> Bool {
  own = replica.journal.logs[replica.id]
  every at in before.journal.logs[before.id].size..own.size {
    not has_edit(before.journal.logs, own[at])
      and every earlier in 0..at { own[earlier] != own[at] }
  }
}

// An answer's token leaves out nothing that the replica held, so neither does what it says. Edits
// that were waiting are made one at a time, and each answer needn't count those made after it.
pub spec fn answers_from_all_it_holds(replica: Replica, before: Replica, sent: [Message]) -> Bool {
  every message in sent {
    if message is :reply(_, reply) and reply.outcome is :served(_, token) {
      holds(replica.journal.logs, token) and every origin, log in replica.journal.logs {
        token.count(origin)
          >= if origin == before.id { before.journal.logs[origin].size } else { log.size }
      }
    }
  }
}

spec fn asks(replica: Replica, peer: Int, sent: [Message]) -> Bool {
  any message in sent {
    message is :pull(from, to, _) and from == replica.id and to == peer
  }
}

// A replica that isn't behind answers at once. One that is changes nothing on disk, holds the
// request, and only asks its peers, all of them.
pub spec fn answers_or_asks(
  replica: Replica,
  before: Replica,
  request: Request,
  sent: [Message],
) -> Bool {
  if holds(before.journal.logs, request.token) {
    sent.size == 1 and serves(sent, request)
  } else {
    replica.journal.logs == before.journal.logs
      and replica.waiting.any(held => held.request == request)
      and (every message in sent { message is :pull(_, _, _) })
      and every peer in 0..replica.journal.logs.size {
        peer == replica.id or asks(replica, peer, sent)
      }
  }
}

// However busy a replica is, that doesn't put off its next pull or change whose turn it is.
spec fn has_same_timer(replica: Replica, before: Replica) -> Bool {
  replica.next_pull == before.next_pull and replica.last_pulled == before.last_pulled
}

pub fn Replica.receive_request(edit self, request: Request, now: Duration) -> List<Message> {
  claim answers_or_asks(self, old self, request, result)
  claim answers_from_all_it_holds(self, old self, result)

  // A request's wait starts when it first arrives, and nothing that arrives later changes it.
  claim if holds((old @journal).logs, request.token)
      or (old @waiting).any(held => held.request == request) {
    @waiting == old @waiting
  } else {
    @waiting == old @waiting + [Waiting { request, deadline: now + catch_up_time }]
  }

  claim has_same_timer(self, old self)
  claim are_true(result, @journal.logs) and are_from(result, self)
  claim has_only_added_own_edits(self, old self) and logs_no_repeat(self, old self)
  claim every change: Edit {
    if has_heard_of(self, change) {
      has_heard_of(old self, change) or request.action == :change(change)
    }
  }

  // An organizer's edit only goes into the logs as it's confirmed, and so never while it's waiting.
  claim every change: Edit {
    if is_new(change, self, old self) { confirms(result, change) }
  }

  if @can_serve(request) { return [@serve(request)] }
  if not @waiting.any(held => held.request == request) {
    @waiting.push(Waiting { request, deadline: now + catch_up_time })
  }

  // Any peer may have the missing edits, even if the replica that accepted them is down.
  var pulls = List<Message>()
  for peer in 0..@journal.logs.size {
    if peer != @id { pulls.push(:pull(@id, peer, @journal.token())) }
  }

  pulls
}

fn Replica.serve(edit self, request: Request) -> Message {
  proved require @can_serve(request)
  claim result is :reply(_, reply) and reply.request == request and reply.outcome is :served(_, _)
  claim result is :reply(_, reply)
    and reply.outcome is :served(_, token)
    and is_token_of(token, @journal.logs)
  claim is_true(result, @journal.logs) and are_from([result], self)
  claim has_only_added_own_edits(self, old self) and logs_no_repeat(self, old self)
  claim @waiting == old @waiting
  claim every change: Edit {
    if has_edit(@journal.logs, change) {
      has_edit((old @journal).logs, change) or request.action == :change(change)
    }
  }

  answer: Answer = match request.action {
    :view => :shown(@journal.program, @journal.warnings())
    :look_up(talk) =>
      :looked_up(talk, @journal.program.latest.get(talk), @journal.warnings_about(talk))
    :change(change) => {
      if not @journal.edits.has(change) { @journal.append(@id, [change]) }
      standing = @journal.program.latest[change.talk]
      later: Edit? = if standing.slot == change.slot { none } else { standing }
      :confirmed(change, later, @journal.warnings_about(change.talk))
    }
  }

  proof the_program_is_what_stands(@journal)
  prove is_answer_from(answer, @journal.logs)
  prove every _, winner in @journal.program.latest {
    is_latest(winner, @journal.token(), @journal.logs)
  }

  prove identical(counted(@journal.token(), @journal.logs), @journal.logs[..])
  :reply(@id, Reply { request, outcome: :served(Frozen.of(answer), @journal.token()) })
}

// A peer that lacks anything is sent all of it.
pub spec fn answers_pull(replica: Replica, peer: Size, token: Token, sent: [Message]) -> Bool {
  logs = replica.journal.logs
  if every origin, log in logs { token.count(origin) >= log.size } { return sent.is_empty() }
  sent is [:batch(_, to, batch)]
    and to == peer
    and batch.after == token
    and every origin, log in logs { end_of(batch, origin) >= log.size }
}

pub fn Replica.receive_pull(self, peer: Size, token: Token) -> List<Message> {
  claim answers_pull(self, peer, token, result)
  claim are_true(result, @journal.logs) and are_from(result, self)

  if token.covers(@journal.token()) { return [] }
  [:batch(@id, peer, @journal.batch_after(token))]
}

pub spec fn has_taken_in(replica: Replica, batch: Batch) -> Bool {
  every origin, log in replica.journal.logs { log.size >= end_of(batch, origin) }
}

spec fn serves(sent: [Message], request: Request) -> Bool {
  any message in sent {
    message is :reply(_, reply) and reply.request == request and reply.outcome is :served(_, _)
  }
}

// Each request that was waiting is served, unless the replica is still behind it. A token that
// counts more of a replica's own edits than it has made is a forgery, and has no such promise.
pub spec fn serves_all_it_can(replica: Replica, before: Replica, sent: [Message]) -> Bool {
  (every held in before.waiting { serves(sent, held.request) or replica.waiting.has(held) })
    and every held in replica.waiting {
      before.waiting.has(held)
        and (not holds(replica.journal.logs, held.request.token)
          or held.request.token.count(before.id) > before.journal.logs[before.id].size)
    }
}

// Takes in a peer's edits, and serves the requests that were waiting for them.
pub fn Replica.receive_batch(edit self, batch: Batch) -> List<Message> {
  require batch.logs.size == @journal.logs.size
  claim if holds((old @journal).logs, batch.after) { has_taken_in(self, batch) }
  claim serves_all_it_can(self, old self, result)
  claim answers_from_all_it_holds(self, old self, result)
  claim every message in result {
    message is :reply(_, reply) and reply.outcome is :served(_, _)
  }

  claim has_same_timer(self, old self)
  claim are_true(result, @journal.logs) and are_from(result, self)

  // Each new edit from another replica goes where the batch says that it belongs.
  claim every origin in 0..@journal.logs.size {
    every at in (old @journal).logs[origin].size..@journal.logs[origin].size {
      origin == @id
        or batch.logs[origin].get(at - batch.after.count(origin)) == @journal.logs[origin][at]
    }
  }

  claim every change: Edit {
    if has_heard_of(self, change) {
      has_heard_of(old self, change) or has_edit(batch.logs, change)
    }
  }

  claim every change: Edit {
    if is_new(change, self, old self) { has_edit(batch.logs, change) or confirms(result, change) }
  }

  @journal.merge(batch)
  @serve_waiting()
}

fn Replica.serve_waiting(edit self) -> List<Message> {
  claim serves_all_it_can(self, old self, result)
  claim answers_from_all_it_holds(self, old self, result)
  claim every message in result {
    message is :reply(_, reply) and reply.outcome is :served(_, _)
  }

  claim are_true(result, @journal.logs) and are_from(result, self)
  claim has_only_added_own_edits(self, old self) and logs_no_repeat(self, old self)
  claim every change: Edit {
    if has_heard_of(self, change) { has_heard_of(old self, change) }
  }

  claim every change: Edit {
    if is_new(change, self, old self) { confirms(result, change) }
  }

  var replies = List<Message>()
  for held in replace(edit @waiting, []) {
    if @can_serve(held.request) {
      spec before = @journal.logs
      reply = @serve(held.request)
      proof messages_stay_true(replies, before, @journal.logs)
      replies.push(reply)
    } else {
      @waiting.push(held)
    }
  }

  replies
}

spec fn refuses(sent: [Message], request: Request) -> Bool {
  any message in sent {
    message is :reply(_, reply) and reply.request == request and reply.outcome is :not_yet
  }
}

// If the message is a refusal, it's of a request that was waiting here, and whose wait is over.
pub spec fn is_not_refused_early(message: Message, replica: Replica, now: Duration) -> Bool {
  :reply(_, reply) = message else return true
  reply.outcome is not :not_yet
    or any held in replica.waiting { held.request == reply.request and now >= held.deadline }
}

// How many pulls away this peer's turn is. The next pull counts as one.
spec fn turns_until(replica: Replica, peer: Int) -> Int {
  count = replica.journal.logs.size
  place = if peer >= replica.id { peer - replica.id } else { peer - replica.id + count }
  last = replica.last_pulled
    - replica.id
    + if replica.last_pulled >= replica.id { 0 } else { count }
  if place > last { place - last } else { place - last + count - 1 }
}

// No peer is passed over: each is asked within as many pulls as there are peers.
spec fn takes_a_turn(replica: Replica, before: Replica, sent: [Message]) -> Bool {
  every peer in 0..before.journal.logs.size {
    if peer != before.id {
      1 <= turns_until(before, peer) < before.journal.logs.size
        and if turns_until(before, peer) == 1 {
          asks(replica, peer, sent)
        } else {
          turns_until(replica, peer) == turns_until(before, peer) - 1
        }
    }
  }
}

// A request waits until its deadline and is then refused, and a pull goes out when it's due.
pub spec fn runs_timers(replica: Replica, before: Replica, now: Duration, sent: [Message]) -> Bool {
  (every held in before.waiting {
    if now >= held.deadline { refuses(sent, held.request) } else { replica.waiting.has(held) }
  })
    and (every held in replica.waiting { before.waiting.has(held) and now < held.deadline })
    and if now >= before.next_pull and before.journal.logs.size > 1 {
      takes_a_turn(replica, before, sent) and replica.next_pull == now + pull_interval
    } else {
      has_same_timer(replica, before)
    }
}

// Turns away the requests that have waited too long, and asks the next peer for news if it's time.
pub fn Replica.tick(edit self, now: Duration) -> List<Message> {
  claim runs_timers(self, old self, now, result)
  claim every message in result { is_not_refused_early(message, old self, now) }
  claim every message in result { message is not :batch(_, _, _) }
  claim every message in result {
    if message is :reply(_, reply) { reply.outcome is :not_yet }
  }

  claim @journal.logs == old @journal.logs
  claim are_true(result, @journal.logs) and are_from(result, self)

  var messages = List<Message>()
  for held in replace(edit @waiting, []) {
    if now >= held.deadline {
      messages.push(:reply(@id, Reply { request: held.request, outcome: :not_yet }))
    } else {
      @waiting.push(held)
    }
  }

  if now >= @next_pull and @peer_after(@last_pulled) is some(peer) {
    messages.push(:pull(@id, peer, @journal.token()))
    @last_pulled = peer
    @next_pull = now + pull_interval
  }

  messages
}

// Peers take turns, so that each is asked in the end. A replica that's alone has none.
fn Replica.peer_after(self, previous: Size) -> Size? {
  count = @journal.logs.size
  if count == 1 { return none }
  next = (previous + 1) % count
  if next == @id { (next + 1) % count } else { next }
}
