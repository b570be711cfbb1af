import ./network { Delay }
import ./program { Program }

const ann_at_hall = Visit { session: 0, replica: 0 }
const ann_at_annex = Visit { session: 0, replica: 1 }

fn three_replicas() -> Cluster {
  var cluster = Cluster(3, 1)
  for organizer in ["ann", "bob"] { cluster.open_session(organizer) }
  cluster
}

// Runs for a while, and returns what the organizers were told.
fn Cluster.run_for(edit self, time: Duration) -> List<Event> {
  until = @now + time
  var told = List<Event>()
  while @step(until) is some(event) {
    if event is not (:delivered(_) | :lost(_) | :ticked([])) { told.push(event) }
  }

  told
}

fn Cluster.settled_programs(edit self) -> List<Program> {
  until = @calm()
  _ = @run_for(until - @now)
  @nodes.filter(node => node.is_up).map(node => copy node.replica.journal.program)
}

fn program_of(edits: [Edit]) -> Program {
  var program = Program()
  program.apply_all(edits)
  program
}

test "an organizer sees their edit at a replica that had to catch up" {
  var cluster = three_replicas()
  made = cluster.change(ann_at_hall, "keynote", "09:00")
  expect cluster.run_for(20ms) == [:answered(ann_at_hall, :confirmed(made))]
  cluster.view(ann_at_annex)
  expect cluster.run_for(40ms) == [:answered(ann_at_annex, :shown(program_of([made])))]
}

test "a confirmed edit survives a crash, and nobody answers without it meanwhile" {
  var cluster = three_replicas()
  made = cluster.change(ann_at_hall, "keynote", "09:00")
  _ = cluster.run_for(20ms)
  cluster.crash(0)
  cluster.view(ann_at_annex)
  expect cluster.run_for(5s) == [:turned_away(ann_at_annex)]
  cluster.view(ann_at_hall)
  expect cluster.run_for(5s) == [:ticked([ann_at_hall])]
  expect cluster.settled_programs() == List.filled(3, program_of([made]))
}

test "an edit that's held up doesn't undo the one that its organizer made next" {
  var cluster = three_replicas()
  cluster.set_faults(Faults { delay: Delay { shortest: 1m, longest: 1m } })
  _ = cluster.change(ann_at_annex, "keynote", "09:00")
  cluster.set_faults(Faults {})
  second = cluster.change(ann_at_hall, "keynote", "10:00")
  expect cluster.settled_programs() == List.filled(3, program_of([second]))
}

test "two organizers who edit one talk at the same instant end up with one program" {
  var cluster = three_replicas()
  _ = cluster.change(ann_at_hall, "keynote", "09:00")
  bobs = cluster.change(Visit { session: 1, replica: each(0..3) }, "keynote", "10:00")
  expect cluster.settled_programs() == List.filled(3, program_of([bobs]))
}
