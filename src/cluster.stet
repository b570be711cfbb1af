// Replicas and sessions on one simulated network and clock.
import ./history {
  are_true, counted, is_true, is_true_reply, messages_stay_true, stands_for,
  token_keeps_its_meaning,
}
import ./journal {
  Journal, Logs, extends, has_edit, holds, programs_never_go_back, same_logs_same_program,
  same_logs_same_warnings,
}
import ./message {
  Action, Answer, Message, Reply, Request, answers_double_book_only_what_stands,
  answers_name_only_what_is_held, double_books, names, sender,
}
import ./network { Faults, Network, is_among }
import ./program { Edit, shows }
import ./replica {
  Replica, answers_from_all_it_holds, answers_or_asks, answers_pull, catch_up_time, has_heard_of,
  has_taken_in, is_not_refused_early, pull_interval, runs_timers, serves_all_it_can,
}
import ./session {
  Session, clears_what_was_seen, has_seen, is_dated_fairly, is_waiting_for, patience,
}
import ./token { Token }
import ./warnings { say_the_same, stands }

// How often replicas and sessions look at their timers.
const tick_interval = 100ms

// A replica that's down receives nothing, and its timers don't run.
pub data Node { replica: Replica, is_up: Bool = true }

pub data Visit { session: Size, replica: Size }

// What happened in one step. Only the last three are seen by organizers.
pub type Event =
  | delivered(Message, responses: List<Message>)
  | lost(Message)
  | answered(Visit, Answer)
  | turned_away(Visit)
  | ticked(given_up: List<Visit>)

pub type Cluster {
  pub readonly now: Duration = 0s,
  pub readonly nodes: List<Node>,
  pub readonly sessions: List<Session> = [],
  network: Network,
  next_tick: Duration = tick_interval,
  history: ProofOnly<Logs>,

  // Every edit that `change` has returned.
  asked_for: ProofOnly<List<Edit>> = proof_only([]),
}
  // Each replica has all of its own log, and the start of every other.
  claim @history.size == @nodes.size and every id, node in @nodes {
    node.replica.id == id
      and extends(@history, node.replica.journal.logs)
      and @history[id] == node.replica.journal.logs[id]
  }

  claim are_true(@network.sent, @history)

  claim every message in @network.sent { leaves_no_gap(message, @nodes) }

  // A token stands for all that its organizer has had confirmed or has read.
  claim every session in @sessions {
    every change in session.known { stands_for(session.token, change, @history) }
  }

  // A token counts only edits that exist, so there's always a way to catch up with it.
  claim every session in @sessions { holds(@history, session.token) }

  // An organizer's last answer came from edits that their token stands for.
  claim every session in @sessions {
    is_counted_by(session.sightings.logs, session.token, @history)
  }

  // Nobody is kept waiting at a replica that could serve them.
  claim every node in @nodes {
    every held in node.replica.waiting {
      holds(@history, held.request.token)
        and not holds(node.replica.journal.logs, held.request.token)
    }
  }

  // Nothing is made up. An edit is only on a device, the network or a replica if it was asked for.
  claim every session in @sessions {
    if session.unserved is some(request) { was_asked_for(request, @asked_for) }
  }
  claim every message in @network.sent {
    if message is :request(_, request) { was_asked_for(request, @asked_for) }
  }
  claim every node in @nodes {
    every change: Edit {
      if has_heard_of(node.replica, change) { @asked_for.has(change) }
    }
  }

  claim every id, session in @sessions { session.id == id }

  // A session keeps its organizer, and its record of those edits only grows.
  claim every method {
    @sessions.size >= (old @sessions).size and every id, session in old @sessions {
      @sessions[id].organizer == session.organizer
        and session.known.is_prefix_of(@sessions[id].known)
    }
  }

  // No replica loses an edit, even in a crash.
  claim every method {
    @nodes.size == (old @nodes).size and every id, node in old @nodes {
      extends(@nodes[id].replica.journal.logs, node.replica.journal.logs)
    }
  }

  // No replica's program goes back to an edit that was outranked.
  claim every method {
    every id, node in old @nodes {
      every change: Edit {
        if shows(node.replica.journal.program, change) {
          shows(@nodes[id].replica.journal.program, change)
        }
      }
    }
  }

  // A replica that's down sends nothing.
  claim every method {
    (old @network).sent.is_prefix_of(@network.sent)
      and every at in (old @network).sent.size..@network.sent.size {
        if sender(@network.sent[at]) is some(id) { id < @nodes.size and @nodes[id].is_up }
      }
  }

  // Nor does it change, until it's restarted.
  claim every method {
    every id, node in old @nodes {
      if not node.is_up and not @nodes[id].is_up { identical(@nodes[id], node) }
    }
  }

  // A replica answers from all that it holds, and never from an earlier state.
  claim every method {
    every at in (old @network).sent.size..@network.sent.size {
      if @network.sent[at] is :reply(from, _) {
        from < (old @nodes).size
          and answers_from_all_it_holds(@nodes[from].replica, (old @nodes)[from].replica, [
            @network.sent[at],
          ])
      }
    }
  }

  // A replica only refuses a request that it's still behind, once that has waited its full time.
  claim every method {
    every at in (old @network).sent.size..@network.sent.size {
      if @network.sent[at] is :reply(from, _) {
        from < (old @nodes).size
          and is_not_refused_early(@network.sent[at], (old @nodes)[from].replica, @now)
      }
    }
  }

// A batch starts from edits that its receiver already holds, so it's never ignored, however late.
spec fn leaves_no_gap(message: Message, nodes: [Node]) -> Bool {
  match message {
    :pull(from, _, token) => from < nodes.size and holds(nodes[from].replica.journal.logs, token)
    :batch(_, to, batch) => to < nodes.size and holds(nodes[to].replica.journal.logs, batch.after)
    :request(_, _) | :reply(_, _) => true
  }
}

spec fn is_counted_by(logs: [List<Edit>], token: Token, history: [List<Edit>]) -> Bool {
  logs.is_empty()
    or (extends(history, logs) and every origin, log in logs { log.size <= token.count(origin) })
}

spec fn was_asked_for(request: Request, asked_for: [Edit]) -> Bool {
  if request.action is :change(change) { asked_for.has(change) } else { true }
}

// All that an event has to satisfy, given the cluster after it and before it.
pub spec fn follows_every_rule(event: Event, cluster: Cluster, before: Cluster) -> Bool {
  gives_nothing_older(event, before.sessions, cluster.sessions)
    and books_nothing_older(event, before.sessions)
    and answers_what_was_asked(event, before.sessions, cluster.sessions)
    and sees_what_is_named(event, before.sessions, cluster.sessions)
    and acts_on(event, cluster, before)
}

// A program has every edit that was ever confirmed or shown to its organizer, or a later one that
// replaced it. So has a lookup or a confirmation, for its own talk. What it gives is then known.
pub spec fn gives_nothing_older(event: Event, before: [Session], after: [Session]) -> Bool {
  :answered(visit, answer) = event else return true
  visit.session < before.size == after.size and match answer {
    :confirmed(change, later, _) => after[visit.session].known.has(change)
      and (every earlier in before[visit.session].known { change.replaces(earlier) })
      and if later is some(standing) {
        standing.replaces(change) and after[visit.session].known.has(standing)
      } else {
        true
      }
    :shown(program, _) => (every change in before[visit.session].known { shows(program, change) })
      and every _, winner in program.latest { after[visit.session].known.has(winner) }
    :looked_up(talk, standing, _) => (every change in before[visit.session].known {
      change.talk != talk
        or (standing is some(winner) and (winner == change or winner.replaces(change)))
    }) and if standing is some(winner) { after[visit.session].known.has(winner) } else { true }
  }
}

// Nor does a double booking take an organizer back to an older edit, even of another talk.
pub spec fn books_nothing_older(event: Event, before: [Session]) -> Bool {
  :answered(visit, answer) = event else return true
  visit.session < before.size and every seen in before[visit.session].known {
    every change: Edit {
      if double_books(answer, change) and change.talk == seen.talk { not seen.replaces(change) }
    }
  }
}

// An organizer sees just what's named in the answers that they get, and nothing older comes after.
pub spec fn sees_what_is_named(event: Event, before: [Session], after: [Session]) -> Bool {
  before.size == after.size and every id, session in before {
    if event is :answered(visit, answer) and visit.session == id {
      has_seen(after[id].sightings, session.sightings, answer)
    } else {
      identical(after[id].sightings, session.sightings)
    }
  }
}

// An answer is to the request that the organizer has out, which stays as it is until then.
pub spec fn answers_what_was_asked(event: Event, before: [Session], after: [Session]) -> Bool {
  before.size == after.size and every id, session in before {
    if event is :answered(visit, answer) and visit.session == id {
      after[id].unserved is none and session.unserved is some(request) and match answer {
        :confirmed(change, _, _) => request.action == :change(change)
        :shown(_, _) => request.action is :view
        :looked_up(talk, _, _) => request.action == :look_up(talk)
      }
    } else {
      after[id].unserved == session.unserved
    }
  }
}

// Whether all that happened is that this session sent its latest request to this replica.
pub spec fn has_only_sent(cluster: Cluster, before: Cluster, visit: Visit, action: Action) -> Bool {
  visit.session < cluster.sessions.size == before.sessions.size
    and cluster.sessions[visit.session].unserved is some(request)
    and request.action == action
    and identical(
      cluster.sessions[visit.session].sightings,
      before.sessions[visit.session].sightings,
    )
    and cluster.network.sent == before.network.sent + [:request(visit.replica, request)]
    and every id, session in before.sessions {
      id == visit.session or identical(cluster.sessions[id], session)
    }
}

spec fn sent_since(cluster: Cluster, before: Cluster) -> [Message] {
  cluster.network.sent[min(before.network.sent.size, cluster.network.sent.size)..]
}

// Whether this replica has run its timers, if it's up.
spec fn has_ticked(cluster: Cluster, before: Cluster, id: Int) -> Bool {
  node = cluster.nodes[id]
  sent = sent_since(cluster, before)
  not node.is_up or runs_timers(node.replica, before.nodes[id].replica, cluster.now, sent)
}

spec fn has_a_receiver(message: Message, cluster: Cluster) -> Bool {
  match message {
    :request(to, _) | :pull(_, to, _) | :batch(_, to, _) => to < cluster.nodes.size
    :reply(_, reply) => reply.request.session < cluster.sessions.size
  }
}

// Whoever gets a message or a tick follows the rule for it, and all that they send goes to the
// network.
pub spec fn acts_on(event: Event, cluster: Cluster, before: Cluster) -> Bool {
  if event is :ticked(_) {
    return every id in 0..cluster.nodes.size { has_ticked(cluster, before, id) }
  }

  // An organizer is only turned away if that replica refused their latest attempt.
  if event is :turned_away(visit) {
    return visit.session < before.sessions.size
      and before.sessions[visit.session].unserved is some(request)
      and before.network.sent.has(:reply(visit.replica, Reply { request, outcome: :not_yet }))
  }

  // An organizer is told just what that replica sent, and takes the token that came with it.
  if event is :answered(visit, answer) {
    return any message in before.network.sent {
      message is :reply(from, reply)
        and from == visit.replica
        and reply.request.session == visit.session
        and reply.outcome is :served(sent, token)
        and sent.value == answer
        and token == cluster.sessions[visit.session].token
    }
  }

  :delivered(message, _) = event else return true
  sent = sent_since(cluster, before)
  has_a_receiver(message, cluster) and has_a_receiver(message, before) and match message {
    :request(to, request) =>
      answers_or_asks(cluster.nodes[to].replica, before.nodes[to].replica, request, sent)
    :pull(from, to, token) => answers_pull(cluster.nodes[to].replica, from, token, sent)
    :batch(_, to, batch) => has_taken_in(cluster.nodes[to].replica, batch)
      and serves_all_it_can(cluster.nodes[to].replica, before.nodes[to].replica, sent)

    // A reply is passed on unless nobody was waiting for it.
    :reply(_, reply) => not is_waiting_for(before.sessions[reply.request.session], reply)
  }
}

pub fn Cluster.new(replica_count: Size, seed: Int) -> Cluster {
  nodes = List.filled_by(replica_count, id => Node { replica: Replica(id, Journal(replica_count)) })
  spec empty = nodes.map(_ => List<Edit>())
  Cluster { nodes, network: Network(seed), history: proof_only(empty) }
}

// Sessions are numbered in the order that they're opened.
pub fn Cluster.open_session(edit self, organizer: Str) {
  claim @sessions.size == (old @sessions).size + 1
  claim @sessions[(old @sessions).size].organizer == organizer

  @sessions.push(Session(@sessions.size, organizer))
}

pub fn Cluster.view(edit self, visit: Visit) {
  claim has_only_sent(self, old self, visit, :view)

  request = @sessions[visit.session].view(visit.replica, @now)
  @network.send(:request(visit.replica, request), @now)
}

pub fn Cluster.look_up(edit self, visit: Visit, talk: Str) {
  claim has_only_sent(self, old self, visit, :look_up(talk))

  request = @sessions[visit.session].look_up(talk, visit.replica, @now)
  @network.send(:request(visit.replica, request), @now)
}

// Returns the edit, as the session dated it.
pub fn Cluster.change(edit self, visit: Visit, talk: Str, slot: Text?) -> Edit {
  claim result.talk == talk and result.slot == slot
  claim result.organizer == @sessions[visit.session].organizer
  claim has_only_sent(self, old self, visit, :change(result))
  claim is_dated_fairly(result, (old @sessions)[visit.session], @now)
  claim every earlier in @sessions[visit.session].known { result.replaces(earlier) }
  claim clears_what_was_seen(result, @sessions[visit.session].sightings)
  claim @asked_for == old @asked_for + [result]

  request = @sessions[visit.session].change(talk, slot, visit.replica, @now)
  @network.send(:request(visit.replica, request), @now)
  :change(made) = request.action else panic("a change carries its edit")
  @asked_for = proof_only(@asked_for + [made])
  made
}

// Returns the request that's being tried again, or none if the session's last one was served.
pub fn Cluster.retry(edit self, visit: Visit) -> Request? {
  claim if (old @sessions)[visit.session].unserved is some(earlier) {
    result is some(request) and request.is_same_as(earlier) and request.retries > earlier.retries
  } else {
    result is none
  }

  claim if result is some(request) { has_only_sent(self, old self, visit, request.action) }

  request = try @sessions[visit.session].retry(visit.replica, @now)
  @network.send(:request(visit.replica, request), @now)
  request
}

pub fn Cluster.crash(edit self, id: Size) {
  claim not @nodes[id].is_up

  @nodes[id].is_up = false
}

pub fn Cluster.restart(edit self, id: Size) {
  // A crash loses the requests that were waiting. A replica that didn't crash is left alone.
  claim @nodes[id].is_up
  claim if (old @nodes)[id].is_up {
    identical(self, old self)
  } else {
    @nodes[id].replica.waiting.is_empty()
  }

  if @nodes[id].is_up { return }
  @nodes[id].replica.restart(@now)
  @nodes[id].is_up = true
}

pub fn Cluster.faults(self) -> Faults { @network.faults }
pub fn Cluster.set_faults(edit self, faults: Faults) { @network.faults = faults }
pub fn Cluster.cut(edit self, a: Size, b: Size) { @network.cut(a, b) }
pub fn Cluster.mend(edit self, a: Size, b: Size) { @network.mend(a, b) }

// Ends every fault and restarts every replica. Returns the time by which they should all agree.
// That's worked out from the timers, and not by looking, so that agreement can be checked then.
pub fn Cluster.calm(edit self) -> Duration {
  claim every node in @nodes { node.is_up }
  claim @network.faults == Faults {}

  @network.calm()
  for id in 0..@nodes.size { @restart(id) }

  last_edit_accepted = (@network.last_due() else @now) + patience + catch_up_time
  last_edit_accepted + pull_interval * @nodes.size
}

// Delivers the next packet or runs the next tick. Returns none once the clock has reached `until`.
pub fn Cluster.step(edit self, until: Duration) -> Event? {
  claim if result is some(event) {
    follows_every_rule(event, self, old self)
  } else {
    identical(@sessions, old @sessions)
  }

  // Time and messages never stop a replica, or bring one back.
  claim every id, node in old @nodes { @nodes[id].is_up == node.is_up }

  if @network.next(min(until, @next_tick)) is some(packet) {
    @now = packet.due
    return if packet.is_lost { :lost(packet.message) } else { @deliver(packet.message) }
  }

  if @next_tick > until {
    @now = max(@now, until)
    return none
  }

  @now = @next_tick
  @next_tick += tick_interval
  for id in 0..@nodes.size {
    invariant every done in 0..id { has_ticked(self, old self, done) }
    invariant every later in id..@nodes.size { identical(@nodes[later], (old @nodes)[later]) }

    spec midway = self
    @tick_replica(id)
    proof ticks_add_up(old self, midway, self)
  }

  spec ticked = self
  given_up = @tick_sessions()
  proof ticks_add_up(old self, ticked, self)
  :ticked(given_up)
}

fn Cluster.deliver(edit self, message: Message) -> Event {
  proved require is_among(message, @network.sent)
  claim follows_every_rule(result, self, old self)

  match message {
    :reply(from, reply) => @deliver_reply(from, reply)
    :request(to, _) | :pull(_, to, _) | :batch(_, to, _) => @deliver_to_replica(to, message)
  }
}

fn Cluster.deliver_reply(edit self, from: Size, reply: Reply) -> Event {
  proved require @network.sent.has(:reply(from, reply))
  proved require is_true_reply(reply, @history)
  claim follows_every_rule(result, self, old self)

  visit = Visit { session: reply.request.session, replica: from }
  spec logs = if reply.outcome is :served(_, token) {
    counted(token, @history)
  } else {
    @history[..]
  }

  prove if reply.outcome is :served(answer, token) {
    every change: Edit {
      if names(answer.value, change) { stands_for(token, change, @history) }
    }
  } by {
    if reply.outcome is :served(given, _) { answers_name_only_what_is_held(given.value, logs) }
  }

  prove if reply.outcome is :served(answer, _) {
    every change: Edit {
      if double_books(answer.value, change) { stands(change, logs) }
    }
  } by {
    // The prover can do without this, but it's the reason.
    if reply.outcome is :served(given, _) {
      answers_double_book_only_what_stands(given.value, logs)
    }
  }

  if not @sessions[visit.session].receive(reply, proof_only(copy logs)) {
    return :delivered(:reply(from, reply), [])
  }

  match reply.outcome {
    :served(answer, _) => :answered(visit, answer.value)
    :not_yet => :turned_away(visit)
  }
}

fn Cluster.deliver_to_replica(edit self, id: Size, message: Message) -> Event {
  proved require @network.sent.has(message)
  proved require message is :request(to, _) | :pull(_, to, _) | :batch(_, to, _) and to == id
  claim if @nodes[id].is_up {
    result is :delivered(delivered, _) and delivered == message
  } else {
    result == :lost(message)
  }

  claim acts_on(result, self, old self)

  if not @nodes[id].is_up { return :lost(message) }

  // Each edit in a batch is also in the log of the replica that accepted it.
  prove if message is :batch(_, _, batch) {
    every origin in 0..batch.logs.size {
      every at in 0..batch.logs[origin].size {
        has_heard_of(@nodes[origin].replica, batch.logs[origin][at])
      }
    }
  }

  prove if message is :batch(_, _, batch) {
    every change: Edit {
      if has_edit(batch.logs, change) { @asked_for.has(change) }
    }
  }

  edit running = @nodes[id].replica
  outgoing = match message {
    :request(_, request) => running.receive_request(request, @now)
    :pull(from, _, token) => running.receive_pull(from, token)
    :batch(_, _, batch) => running.receive_batch(batch)
    :reply(_, _) => panic("replies go to sessions")
  }

  spec logs = @nodes[id].replica.journal.logs
  @history = proof_only(@history.with_item_at(id, logs[id]))

  // The history has only grown, so every message and every token still means what it did.
  prove extends(@history, old @history) and extends(@history, logs)
  proof messages_stay_true(@network.sent, old @history, @history)
  proof messages_stay_true(outgoing, logs, @history)
  prove every session in @sessions {
    every change in session.known { stands_for(session.token, change, @history) }
  } by {
    // The prover can do without this, but it's the reason.
    token_keeps_its_meaning(session.token, change, old @history, @history)
  }

  proof programs_never_go_back((old @nodes)[id].replica.journal, @nodes[id].replica.journal)
  @network.send_all(outgoing, @now)
  :delivered(message, outgoing)
}

fn Cluster.tick_replica(edit self, id: Size) {
  claim has_ticked(self, old self, id)
  claim @nodes[id].is_up == (old @nodes)[id].is_up
  claim every other, node in old @nodes { other == id or identical(@nodes[other], node) }

  if @nodes[id].is_up { @network.send_all(@nodes[id].replica.tick(@now), @now) }
}

// Returns the attempts that have run out of patience.
fn Cluster.tick_sessions(edit self) -> List<Visit> {
  claim every id, session in old @sessions {
    @sessions[id].unserved == session.unserved
      and identical(@sessions[id].sightings, session.sightings)
  }

  var given_up = List<Visit>()
  for id in 0..@sessions.size {
    match @sessions[id].tick(@now) {
      some(:resend(to, request)) => @network.send(:request(to, request), @now)
      some(:give_up(at)) => given_up.push(Visit { session: id, replica: at })
      none => {}
    }
  }

  given_up
}

// A replica has still ticked if others tick before it or after it.
proof fn ticks_add_up(first: Cluster, second: Cluster, third: Cluster) {
  require first.nodes.size == second.nodes.size == third.nodes.size and second.now == third.now
  require first.network.sent.is_prefix_of(second.network.sent)
  require second.network.sent.is_prefix_of(third.network.sent)
  claim every id, node in second.nodes {
    if has_ticked(second, first, id) and identical(node, third.nodes[id]) {
      has_ticked(third, first, id)
    }
  }

  claim every id, node in second.nodes {
    if identical(first.nodes[id], node) and has_ticked(third, second, id) {
      has_ticked(third, first, id)
    }
  }
}

// Whatever has crashed, an edit that an organizer had confirmed, or has read, is on some disk.
pub proof fn nothing_is_forgotten(cluster: Cluster) {
  claim every session in cluster.sessions {
    every change in session.known {
      any node in cluster.nodes { has_edit(node.replica.journal.logs, change) }
    }
  }
}

// Whatever an organizer has had confirmed or has read, some organizer asked for just that edit.
pub proof fn nothing_is_made_up(cluster: Cluster) {
  claim every session in cluster.sessions {
    every change in session.known { cluster.asked_for.has(change) }
  }
}

// Whether this replica holds as many of each replica's edits as that replica does itself.
pub spec fn is_caught_up(replica: Replica, nodes: [Node]) -> Bool {
  every origin, node in nodes {
    replica.journal.logs[origin].size >= node.replica.journal.logs[origin].size
  }
}

// Replicas that have caught up show one program, with every confirmed edit or a later one, and they
// have the same warnings.
pub proof fn caught_up_replicas_agree(cluster: Cluster, a: Size, b: Size) {
  require a < cluster.nodes.size and is_caught_up(cluster.nodes[a].replica, cluster.nodes)
  require b < cluster.nodes.size and is_caught_up(cluster.nodes[b].replica, cluster.nodes)
  claim cluster.nodes[a].replica.journal.program == cluster.nodes[b].replica.journal.program
  claim every session in cluster.sessions {
    every change in session.known { shows(cluster.nodes[a].replica.journal.program, change) }
  }

  claim if cluster.nodes[a].replica.journal.warnings() returns at_a
      and cluster.nodes[b].replica.journal.warnings() returns at_b {
    say_the_same(at_a, at_b)
  }

  same_logs_same_program(cluster.nodes[a].replica.journal, cluster.nodes[b].replica.journal)
  same_logs_same_warnings(cluster.nodes[a].replica.journal, cluster.nodes[b].replica.journal)
}

// Nobody is locked out: a replica that has caught up is behind no token, and has nobody waiting.
pub proof fn caught_up_replicas_serve_everyone(cluster: Cluster, id: Size) {
  require id < cluster.nodes.size and is_caught_up(cluster.nodes[id].replica, cluster.nodes)
  claim every session in cluster.sessions {
    holds(cluster.nodes[id].replica.journal.logs, session.token)
  }

  claim cluster.nodes[id].replica.waiting.is_empty()
}
