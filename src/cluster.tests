import ./network { Delay, Percent }
import ./program { Program }
import ./samples { program_of }
import ./warnings { Warnings }
import ./wording { warning_lines }

const ann_at_hall = Visit { session: 0, replica: 0 }
const ann_at_annex = Visit { session: 0, replica: 1 }

fn three_replicas() -> Cluster {
  var cluster = Cluster(3, 1)
  for organizer in ["ann", "bob"] { cluster.open_session(organizer) }
  cluster
}

// Runs for a while, and returns what the organizers were told.
fn Cluster.run_for(edit self, time: Duration) -> List<Event> {
  until = @now + time
  var told = List<Event>()
  while @step(until) is some(event) {
    if event is not (:delivered(_, _) | :lost(_) | :ticked([])) { told.push(event) }
  }

  told
}

fn Cluster.settled_programs(edit self) -> List<Program> {
  until = @calm()
  _ = @run_for(until - @now)
  @nodes.filter(node => node.is_up).map(node => copy node.replica.journal.program)
}

test "an organizer sees their edit at a replica that had to catch up" {
  var cluster = three_replicas()
  made = cluster.change(ann_at_hall, "keynote", "09:00")
  expect cluster.run_for(20ms) == [:answered(ann_at_hall, :confirmed(made, none, Warnings {}))]
  cluster.view(ann_at_annex)
  expect cluster.run_for(40ms) == [:answered(ann_at_annex, :shown(program_of([made]), Warnings {}))]
}

test "a lookup waits for a replica that's behind, even on another talk" {
  var cluster = three_replicas()
  made = cluster.change(ann_at_hall, "keynote", "09:00")
  _ = cluster.run_for(20ms)
  (talk, standing) = each(("keynote", some(made)), ("panel", none))
  cluster.look_up(ann_at_annex, talk)
  expect cluster.run_for(39ms) == []
  expect cluster.run_for(1ms) == [:answered(ann_at_annex, :looked_up(talk, standing, Warnings {}))]
}

test "a confirmed edit survives a crash, and nobody answers without it meanwhile" {
  var cluster = three_replicas()
  made = cluster.change(ann_at_hall, "keynote", "09:00")
  _ = cluster.run_for(20ms)
  cluster.crash(0)
  cluster.view(ann_at_annex)
  expect cluster.run_for(5s) == [:turned_away(ann_at_annex)]
  cluster.view(ann_at_hall)
  expect cluster.run_for(5s) == [:ticked([ann_at_hall])]
  expect cluster.settled_programs() == List.filled(3, program_of([made]))
}

test "an edit that's held up doesn't undo the one that its organizer made next" {
  var cluster = three_replicas()
  cluster.set_faults(Faults { delay: Delay { shortest: 1m, longest: 1m } })
  _ = cluster.change(ann_at_annex, "keynote", "09:00")
  cluster.set_faults(Faults {})
  second = cluster.change(ann_at_hall, "keynote", "10:00")
  expect cluster.settled_programs() == List.filled(3, program_of([second]))
}

test "two organizers who edit one talk at the same instant end up with one program" {
  var cluster = three_replicas()
  _ = cluster.change(ann_at_hall, "keynote", "09:00")
  bobs = cluster.change(Visit { session: 1, replica: each(0..3) }, "keynote", "10:00")
  expect cluster.settled_programs() == List.filled(3, program_of([bobs]))
}

// Runs for a while, and returns every event that came of a message from this replica.
fn Cluster.heard_from(edit self, id: Size, time: Duration) -> List<Event> {
  until = @now + time
  var heard = List<Event>()
  while @step(until) is some(event) {
    is_from_it = match event {
      :answered(visit, _) | :turned_away(visit) => visit.replica == id
      :delivered(message, _) | :lost(message) =>
        message is :reply(from, _) | :pull(from, _, _) | :batch(from, _, _) and from == id
      :ticked(_) => false
    }

    if is_from_it { heard.push(event) }
  }

  heard
}

// The annex has an edit that its peers lack, and is holding Ann's request until it can catch up.
fn annex_is_busy() -> Cluster {
  var cluster = three_replicas()
  for peer in [0, 2] { cluster.cut(1, peer) }
  _ = cluster.change(ann_at_hall, "keynote", "09:00")
  _ = cluster.change(Visit { session: 1, replica: 1 }, "lunch", "12:00")
  _ = cluster.run_for(20ms)
  cluster.view(ann_at_annex)
  _ = cluster.run_for(50ms)
  for peer in [0, 2] { cluster.mend(1, peer) }
  expect cluster.nodes[1].replica.waiting.size == 1
  cluster
}

test "a crashed replica sends no pulls, edits, answers or refusals, until it restarts" {
  var cluster = annex_is_busy()
  cluster.crash(1)
  crashed = copy cluster.nodes[1]
  cluster.view(Visit { session: 1, replica: 1 })
  expect cluster.heard_from(1, 10s) == []
  expect cluster.nodes[1] == crashed

  cluster.restart(1)
  expect cluster.heard_from(1, 2s).any(event => event is :delivered(:pull(_, _, _), _))
}

test "what a replica sent before it crashed still arrives" {
  var cluster = three_replicas()
  made = cluster.change(ann_at_hall, "keynote", "09:00")
  _ = cluster.run_for(15ms)
  cluster.crash(0)
  expect cluster.heard_from(0, 10s) == [:answered(ann_at_hall, :confirmed(made, none, Warnings {}))]
}

test "a restart forgets who was waiting, but only after a crash" {
  var cluster = annex_is_busy()
  cluster.restart(1)
  expect cluster.nodes[1].replica.waiting.size == 1
  cluster.crash(1)
  cluster.restart(1)
  expect cluster.nodes[1].replica.waiting == []
}

test "a request that's lost is sent again, and served" {
  var cluster = three_replicas()
  cluster.set_faults(Faults { lose: 100 })
  made = cluster.change(ann_at_annex, "keynote", "09:00")
  cluster.set_faults(Faults {})
  expect cluster.run_for(519ms) == []
  expect cluster.run_for(1ms) == [:answered(ann_at_annex, :confirmed(made, none, Warnings {}))]
}

// All of a journal, except which copy came first of an edit that two replicas accepted.
fn contents(node: Node) -> (Logs, Program, Set<Edit>, List<Text>) {
  journal = node.replica.journal
  (journal.logs, journal.program, Set.of(journal.edits.keys()), warning_lines(journal.warnings()))
}

// The proofs cover each link of catching up. The rest of these tests are about its timing.
fn Cluster.expect_to_settle(edit self) {
  until = @calm()
  _ = @run_for(until - @now)
  expect @nodes.all(node => node.is_up and contents(node) == contents(@nodes[0]))
  expect @sessions.all(session => session.attempt is none)

  // Everyone is served everywhere, in one round trip.
  for replica in 0..@nodes.size {
    visits = List.filled_by(@sessions.size, session => Visit { session, replica })
    for visit in visits { @view(visit) }
    program = copy @nodes[0].replica.journal.program
    answer = Answer.shown(program, @nodes[replica].replica.journal.warnings())
    expect @run_for(20ms) == visits.map(visit => Event.answered(visit, answer))
  }
}

test "the last edit to arrive reaches every replica in time, with nobody asking for it" {
  count = each(1, 2, 3, 4, 9, 60)
  var cluster = Cluster(count, 1)
  cluster.open_session("ann")
  delay = each(20s, 20.45s, 20.95s)
  cluster.set_faults(Faults { delay: Delay { shortest: delay, longest: delay } })
  origin = if count < 10 { each(0..count) } else { count / 2 }
  made = cluster.change(Visit { session: 0, replica: origin }, "keynote", "09:00")

  // No resend gets through, so the slow copy is the only one.
  cluster.set_faults(Faults { lose: 100 })
  expect cluster.run_for(4s).size == 1
  expect cluster.settled_programs() == List.filled(count, program_of([made]))
}

// Unlike a script's lines, these take no time, so organizers often act at the same instant.
type Move =
  | view(Who, Where)
  | look_up(Who, Where, Word)
  | change(Who, Where, Word, Word?)
  | retry(Who, Where)
  | crash(Where)
  | restart(Where)
  | cut(Where, Where)
  | mend(Where, Where)
  | faults(lose: Percent, repeat: Percent, longest: Tenths)
  | wait(Tenths)

type Who = Int where 0 <= it < 3
type Where = Int where 0 <= it < 4
type Word = one | two
type Tenths = Int where 0 <= it <= 50

fn Cluster.make(edit self, move: Move) {
  match move {
    :view(session, replica) => @view(Visit { session, replica })
    :look_up(session, replica, talk) => @look_up(Visit { session, replica }, talk.name)
    :change(session, replica, talk, slot) => {
      _ = @change(Visit { session, replica }, talk.name, slot.map(word => "{word.name}"))
    }
    :retry(session, replica) => { _ = @retry(Visit { session, replica }) }
    :crash(id) => @crash(id)
    :restart(id) => @restart(id)
    :cut(a, b) => @cut(a, b)
    :mend(a, b) => @mend(a, b)
    :faults(lose, repeat, longest) =>
      @set_faults(Faults { lose, repeat, delay: Delay { shortest: 0s, longest: 100ms * longest } })
    :wait(length) => { _ = @run_for(100ms * length) }
  }
}

test "whatever came before, settling leaves the same edits on every disk" (
  seed: Int,
  moves: List<Move>,
) {
  var cluster = Cluster(4, seed)
  for organizer in ["ann", "bob", "cy"] { cluster.open_session(organizer) }
  for move in moves { cluster.make(move) }
  cluster.expect_to_settle()
}

test "however often an edit arrives, a replica counts it once" (seed: Int, moves: List<Move>) {
  var cluster = Cluster(4, seed)
  for organizer in ["ann", "bob", "cy"] { cluster.open_session(organizer) }
  for move in moves { cluster.make(move) }
  _ = cluster.settled_programs()
  for log in cluster.nodes[0].replica.journal.logs { expect Set.of(log).size == log.size }
}

// Follows a run from outside, to see whether each refusal was deserved.
type Onlooker {
  cluster: Cluster,

  // For each session, when it last asked or retried, and when its replica was last seen to be
  // behind.
  asked_at: [Duration; 3] = [0s; 3],
  behind_at: [Duration; 3] = [0s; 3],
}

fn Onlooker.make(edit self, move: Move) {
  if move is :view(who, _) | :look_up(who, _, _) | :change(who, _, _, _) | :retry(who, _) {
    @asked_at[who] = @cluster.now
  }

  if move is :wait(length) { @watch_for(100ms * length) } else { @cluster.make(move) }
}

fn Onlooker.watch_for(edit self, time: Duration) {
  until = @cluster.now + time
  while @cluster.step(until) is some(event) {
    if event is :turned_away(visit) {
      expect @behind_at[visit.session] >= @asked_at[visit.session] + 800ms
    }

    for who, session in @cluster.sessions {
      attempt = session.attempt else continue
      held = @cluster.nodes[attempt.replica].replica.journal.token()
      if not held.covers(session.token) { @behind_at[who] = @cluster.now }
    }
  }
}

test "nobody is turned away, unless their replica was still behind 0.8s after they asked" (
  seed: Int,
  moves: List<(Move, Tenths, Who)>,
) {
  var cluster = Cluster(4, seed)

  // Everyone has an edit that the last replica lacks, and has just asked there.
  for who, organizer in ["ann", "bob", "cy"] {
    cluster.open_session(organizer)
    cluster.cut(who, 3)
    _ = cluster.change(Visit { session: who, replica: who }, "keynote", "09:00")
  }

  _ = cluster.run_for(20ms)
  var onlooker = Onlooker { cluster }
  for who in 0..3 { onlooker.make(:view(who, 3)) }

  // Drawn moves seldom retry at the same replica by themselves, so someone does after each.
  for (move, pause, who) in moves {
    onlooker.make(move)
    onlooker.watch_for(20ms * pause)
    onlooker.make(:retry(who, 3))
  }

  onlooker.watch_for(10s)
}
