// Plays a script on a cluster, prints what happens, and has the audit check it.
import ./audit { Audit, Violation, scope_of }
import ./cluster { Cluster, Event, Visit }
import ./message { Answer, Message }
import ./network { Faults }
import ./program { Program }
import ./script { Ask, Script, Step, is_within_limits }
import ./warnings { Warnings }
import ./wording {
  answer_text, edit_text, message_text, program_lines, time_column, token_text, warning_lines,
}

// How much is printed. A broken promise always is.
pub type Detail = quiet | story | messages

pub data Totals {
  edits_confirmed: Int = 0,
  reads_and_lookups: Int = 0,
  turned_away: Int = 0,
  unanswered: Int = 0,
  crashes: Int = 0,
  messages_delivered: Int = 0,
  messages_lost: Int = 0,
  violations: Int = 0,
}

type Simulation {
  replicas: [Text],
  detail: Detail,
  cluster: Cluster,
  session_ids: Map<Text, Size> = Map(),
  audit: Audit = Audit(),
  totals: Totals = Totals {},
}

pub fn run(script: Script, seed: Int, detail: Detail) -> Totals {
  proved require is_within_limits(script)

  cluster = Cluster(script.replicas.size, seed)
  var simulation = Simulation { replicas: script.replicas, detail, cluster }
  simulation.play_script(script)
}

// Every run ends with the network settling, whether or not the script says so.
fn Simulation.play_script(edit self, script: Script) -> Totals {
  for step in script.steps { @play(step, script.line_for(step)) }
  if script.steps.last() is not some(:settle) { @play(:settle, script.line_for(:settle)) }
  @totals
}

fn Simulation.play(edit self, step: Step, line: Str) {
  // A request takes a moment to type, so of any two edits, one was made later.
  if step is :ask(_) { @run_until(@cluster.now + 1ms) }
  @say(line)

  match step {
    :ask(ask) => @ask(ask)
    :crash(id) => {
      if @cluster.nodes[id].is_up { @totals.crashes += 1 }
      @cluster.crash(id)
    }
    :restart(id) => @cluster.restart(id)
    :cut(a, b) => @cluster.cut(a, b)
    :mend(a, b) => @cluster.mend(a, b)
    :lose(lose) => @cluster.set_faults(Faults { ..@cluster.faults(), lose })
    :repeat(repeat) => @cluster.set_faults(Faults { ..@cluster.faults(), repeat })
    :delay(delay) => @cluster.set_faults(Faults { ..@cluster.faults(), delay })
    :wait(length) => @run_until(@cluster.now + length)
    :settle => @settle()
  }
}

fn Simulation.ask(edit self, ask: Ask) {
  if not @session_ids.has(ask.organizer) {
    @session_ids[ask.organizer] = @cluster.sessions.size
    @cluster.open_session(ask.organizer)
  }

  visit = Visit { session: @session_ids[ask.organizer], replica: ask.replica }
  if ask.deed is not :retry and @cluster.sessions[visit.session].unconfirmed_edit() is some(last) {
    @say("  {ask.organizer} abandons an unconfirmed edit: {edit_text(last)}")
  }

  match ask.deed {
    :view => @cluster.view(visit)
    :look_up(talk) => @cluster.look_up(visit, talk)
    :change(talk, slot) => @audit.record_edit(@cluster.change(visit, talk, slot))
    :retry => if @cluster.retry(visit) is none { @say("  {ask.organizer} has nothing to retry") }
  }

  if ask.in_background { return }
  while @cluster.sessions[visit.session].attempt is some(attempt) {
    // A session only notices its deadline at the tick after it.
    if @cluster.step(attempt.deadline + 1s) is some(event) { @observe(event) }
  }
}

fn Simulation.run_until(edit self, until: Duration) {
  while @cluster.step(until) is some(event) { @observe(event) }
}

fn Simulation.observe(edit self, event: Event) {
  match event {
    :delivered(message, responses) => {
      @totals.messages_delivered += 1
      @trace_message(message, "")
      for response in responses { @audit_response(response) }
    }
    :lost(message) => {
      @totals.messages_lost += 1
      @trace_message(message, " (lost)")
    }
    :answered(visit, answer) => {
      @totals.messages_delivered += 1
      @observe_answer(visit, answer)
    }
    :turned_away(visit) => {
      @totals.messages_delivered += 1
      @totals.turned_away += 1
      @say("  {@replicas[visit.replica]} is behind, and can't serve {@organizer(visit)} yet")
    }
    :ticked(given_up) => for visit in given_up {
      @totals.unanswered += 1
      @say("  {@organizer(visit)} got no answer from {@replicas[visit.replica]}")
    }
  }
}

fn Simulation.observe_answer(edit self, visit: Visit, answer: Answer) {
  match answer {
    :confirmed(_, _, _) => @totals.edits_confirmed += 1
    :shown(_, _) | :looked_up(_, _, _) => @totals.reads_and_lookups += 1
  }

  @print_answer(visit, answer)
  session = @cluster.sessions[visit.session]
  found = @audit.check_and_record_answer(session.organizer, answer, session.token)
  @report(found)
}

// Warnings and lookups are checked as they're sent, since the replica may have moved on by the time
// they arrive.
fn Simulation.audit_response(edit self, response: Message) {
  :reply(id, reply) = response else return
  :served(answer, token) = reply.outcome else return
  @audit.record_logs(id, @cluster.nodes[id].replica.journal.logs, token)
  if answer is :looked_up(talk, standing, _) {
    @report(@audit.check_lookup(id, @replicas[id], talk, standing))
  }

  @report(@audit.check_warnings(id, @replicas[id], answer.warnings(), scope_of(answer.value)))
}

fn Simulation.settle(edit self) {
  @run_until(@cluster.calm())
  @audit_replicas()
}

fn Simulation.audit_replicas(edit self) {
  programs = @cluster.nodes.map(node => copy node.replica.journal.program)

  // Every replica has to have the warnings that are due at the first.
  first = @cluster.nodes[0].replica.journal
  @audit.record_logs(0, first.logs, first.token())

  var violations = List<Violation>()
  for id, program in programs {
    violations += @audit.check_settled(@replicas[id], program, programs[0])
    warnings = @cluster.nodes[id].replica.journal.warnings()
    violations += @audit.check_warnings(0, @replicas[id], warnings, :whole_program)
  }

  @report(violations)
  if violations.is_empty() {
    @say("  every replica agrees on the program")
    @show(programs[0])
    @warn(@cluster.nodes[0].replica.journal.warnings())
  }
}

fn Simulation.organizer(self, visit: Visit) -> Text { @cluster.sessions[visit.session].organizer }

fn Simulation.report(edit self, violations: [Violation]) {
  @totals.violations += violations.size
  for found in violations {
    Console.print(
      "{time_column(@cluster.now)}  BROKEN: {found.who} {found.promise.broken} ({found.subject})"
    )
  }
}

fn Simulation.say(self, line: Str) {
  if @detail is not :quiet { Console.print("{time_column(@cluster.now)}  {line}") }
}

fn Simulation.print_answer(self, visit: Visit, answer: Answer) {
  if @detail is :quiet { return }
  token = token_text(@cluster.sessions[visit.session].token, @replicas)
  @say("  {@replicas[visit.replica]} {answer_text(answer, @organizer(visit))}, token {token}")
  if answer is :shown(program, _) { @show(program) }
  @warn(answer.warnings())
}

fn Simulation.trace_message(self, message: Message, fate: Str) {
  if @detail is not :messages { return }
  text = message_text(message, @replicas, session => @cluster.sessions[session].organizer)
  @say("    {text}{fate}")
}

fn Simulation.show(self, program: Program) {
  if @detail is not :quiet { print_indented(program_lines(program)) }
}

fn Simulation.warn(self, warnings: Warnings) {
  if @detail is not :quiet { print_indented(warning_lines(warnings)) }
}

fn print_indented(lines: [Text]) {
  for line in lines { Console.print("               {line}") }
}

pub fn Totals.summary(self) -> Text {
  verdict = if @violations == 0 {
    "Every promise was kept."
  } else {
    "Promises broken: {@violations}."
  }

  """
    Requests: {@edits_confirmed} confirmed, {@reads_and_lookups} read, {@turned_away} turned away, {@unanswered} unanswered.
    Messages: {@messages_delivered} delivered, {@messages_lost} lost. Crashes: {@crashes}.
    {verdict}
    """
}
