// The edits that a replica holds, and the program and the warnings that they add up to.
import ./booking { Booking, Place, books, has_at }
import ./dispute { Dispute, would_clear }
import ./program { Edit, Program, clears, shows }
import ./token { Token }
import ./warnings {
  Warnings, are_due, is_booking_of, is_cleared, is_double_booked, is_overruled_unseen, say_the_same,
  stands,
}

// `logs[origin]` has the edits that replica `origin` accepted from organizers, in its order.
pub type Logs = List<List<Edit>>

// All of this is on disk, so a restart takes no longer as the logs grow.
pub type Journal {
  pub readonly logs: Logs,
  pub readonly program: Program,

  // Every edit in the logs and where it first came, so that a repeat is recognized without a
  // search.
  pub readonly edits: Map<Edit, Place> = Map(),

  // The program's edits again, by slot.
  slots: Map<Text, Booking> = Map(),

  // For each talk, which of its edits haven't been cleared.
  disputes: Map<Text, Dispute> = Map(),
}
  claim every change: Edit { @edits.has(change) == has_edit(@logs, change) }

  // The program is the latest edit of each talk in the logs.
  claim every log in @logs {
    every change in log { shows(@program, change) }
  }
  claim every _, winner in @program.latest { has_edit(@logs, winner) }

  // The rest is kept in step with those.
  claim every change, place in @edits { is_at(@logs, place, change) }
  claim are_slots_of(@slots, @program, @edits)
  claim are_disputes_of(@disputes, @edits)

spec fn is_booked(slots: Map<Text, Booking>, slot: Text, place: Place, change: Edit) -> Bool {
  slots.get(slot) is some(booking) and has_at(booking, place, change)
}

spec fn are_slots_of(slots: Map<Text, Booking>, program: Program, edits: Map<Edit, Place>) -> Bool {
  opaque
  every slot: Text {
    every place: Place {
      every change: Edit {
        is_booked(slots, slot, place, change)
          == (program.latest.get(change.talk) == change
            and change.slot == slot
            and edits.get(change) == place)
      }
    }
  }
}

spec fn are_disputes_of(disputes: Map<Text, Dispute>, edits: Map<Edit, Place>) -> Bool {
  opaque
  (every change, _ in edits { disputes.has(change.talk) }) and every talk, dispute in disputes {
    every change: Edit {
      dispute.uncleared.has(change)
          == (change.talk == talk and edits.has(change) and not would_clear(dispute, change))
        and if change.talk == talk {
          would_clear(dispute, change) == any later, _ in edits { clears(later, change) }
        } else {
          true
        }
    }
  }
}

pub spec fn is_at(logs: [List<Edit>], place: Place, change: Edit) -> Bool {
  place.origin < logs.size and logs[place.origin].get(place.at) == change
}

pub spec fn has_edit(logs: [List<Edit>], change: Edit) -> Bool {
  any origin in 0..logs.size { logs[origin].has(change) }
}

// Whether each log has only grown at its end.
pub spec fn extends(logs: [List<Edit>], earlier: [List<Edit>]) -> Bool {
  logs.size == earlier.size
    and every origin in 0..logs.size { earlier[origin].is_prefix_of(logs[origin]) }
}

// Whether the logs have every edit that the token stands for.
pub spec fn holds(logs: [List<Edit>], token: Token) -> Bool {
  every origin, count in token.counts {
    count <= if origin < logs.size { logs[origin].size } else { 0 }
  }
}

// Whether the token stands for just the edits in the logs.
pub spec fn is_token_of(token: Token, logs: [List<Edit>]) -> Bool {
  token.counts.size == logs.size and every origin, log in logs { token.counts[origin] == log.size }
}

// What one replica sends another: `logs[origin]` continues that log from `after.count(origin)`.
pub data Batch { after: Token, logs: Logs }

// Whether each edit of the batch is at the place in `logs` where the batch says that it belongs.
pub spec fn is_part_of(batch: Batch, logs: [List<Edit>]) -> Bool {
  batch.logs.size == logs.size and every origin in 0..logs.size {
    every at in 0..batch.logs[origin].size {
      logs[origin].get(batch.after.count(origin) + at) == batch.logs[origin][at]
    }
  }
}

// How far the batch goes in one origin's log.
pub spec fn end_of(batch: Batch, origin: Int) -> Int {
  batch.after.count(origin)
    + if 0 <= origin < batch.logs.size { batch.logs[origin].size } else { 0 }
}

pub fn Journal.new(replica_count: Size) -> Journal {
  claim result.logs.size == replica_count and every log in result.logs { log.is_empty() }

  Journal { logs: List.filled(replica_count, List<Edit>()), program: Program() }
}

// The token that stands for every edit here.
pub fn Journal.token(self) -> Token {
  claim is_token_of(result, @logs)

  Token { counts: @logs.map(log => log.size) }
}

pub fn Journal.append(edit self, origin: Size, edits: [Edit]) {
  require origin < @logs.size
  claim @logs == (old @logs).with_item_at(origin, (old @logs)[origin] + edits)

  for change in edits { @push(origin, change) }
}

fn Journal.push(edit self, origin: Size, change: Edit) {
  require origin < @logs.size
  claim @logs == (old @logs).with_item_at(origin, (old @logs)[origin] + [change])

  place = Place { origin, at: @logs[origin].size }
  @logs[origin].push(change)
  if @edits.has(change) { return }
  @edits[change] = place
  @disputes.get_or_insert(change.talk, Dispute()).add(change)

  if @program.latest.get(change.talk) is some(standing) {
    if not change.replaces(standing) { return }
    if standing.slot is some(slot) { vacate(edit @slots, slot, @edits[standing]) }
  }

  @program.apply(change)
  if change.slot is some(slot) { @slots.get_or_insert(slot, Booking()).add(place, change) }
}

// A slot that's left empty is dropped, since a read goes through them all.
fn vacate(edit slots: Map<Text, Booking>, slot: Text, place: Place) {
  claim every other: Text {
    every at: Place {
      every held: Edit {
        is_booked(slots, other, at, held)
          == (is_booked(old slots, other, at, held) and (other != slot or at != place))
      }
    }
  }

  slots[slot].remove(place)
  if slots[slot].is_empty() { slots.swap_remove(slot) }
}

pub fn Journal.warnings(self) -> Warnings {
  claim are_due(result, none, @logs)

  proof the_program_is_what_stands(self)
  proof indexes_are_true(self)
  var found = Warnings {}
  for talk, dispute in @disputes {
    invariant every change: Edit {
      found.overruled.has(change)
        == (not _rest.has(change.talk) and is_overruled_unseen(change, @logs))
    }

    // The edit that stands is never cleared, so if it's alone, none was overruled unseen.
    prove if not dispute.uncleared.is_empty() {
      @program.latest.get(talk) is some(standing) and dispute.uncleared.has(standing)
    }

    if dispute.uncleared.size > 1 { found.overruled += @overruled_unseen(talk) }
  }

  found.double_booked = @slots.filter((_, booking) => booking.is_double())
  prove every change: Edit {
    if is_double_booked(change, @logs) {
      change.slot is some(slot) and found.double_booked.has(slot)
    }
  }

  prove every slot, _ in found.double_booked {
    any change: Edit { change.slot == slot and is_double_booked(change, @logs) }
  }

  found
}

pub fn Journal.warnings_about(self, talk: Str) -> Warnings {
  claim are_due(result, copy talk, @logs)

  proof the_program_is_what_stands(self)
  proof indexes_are_true(self)
  standing = @program.latest.get(talk) else return Warnings {}
  var found = Warnings { overruled: @overruled_unseen(talk) }
  if standing.slot is some(slot) and @slots[slot].is_double() {
    found.double_booked[slot] = @slots[slot]
  }

  found
}

fn Journal.overruled_unseen(self, talk: Str) -> List<Edit> {
  proved require @program.latest.has(talk)
  claim every change: Edit {
    result.has(change) == (change.talk == talk and is_overruled_unseen(change, @logs))
  }

  proof the_program_is_what_stands(self)
  proof indexes_are_true(self)
  standing = @program.latest[talk]
  @disputes[talk].uncleared.filter(change => change != standing)
}

// The edits here that a replica with this token lacks.
pub fn Journal.batch_after(self, token: Token) -> Batch {
  claim is_part_of(result, @logs) and result.after == token
  claim every origin in 0..@logs.size {
    token.count(origin) + result.logs[origin].size >= @logs[origin].size
  }

  logs = List.filled_by(@logs.size, origin => {
    log = @logs[origin]
    copy log[min(token.count(origin), log.size)..]
  })

  Batch { after: token, logs }
}

// Adds the edits that are new. A batch that would leave a gap is ignored, since a count has to
// stand for every edit before it.
pub fn Journal.merge(edit self, batch: Batch) {
  require batch.logs.size == @logs.size
  claim extends(@logs, old @logs)

  // Each new edit goes where the batch says that it belongs.
  claim every origin in 0..@logs.size {
    every at in (old @logs)[origin].size..@logs[origin].size {
      batch.logs[origin].get(at - batch.after.count(origin)) == @logs[origin][at]
    }
  }

  // All of the batch is taken, unless it would leave a gap.
  claim if (old self).token().covers(batch.after) {
    every origin in 0..@logs.size {
      @logs[origin].size >= batch.after.count(origin) + batch.logs[origin].size
    }
  }

  if not @token().covers(batch.after) { return }
  for origin, edits in batch.logs {
    already_held = @logs[origin].size - batch.after.count(origin)
    @append(origin, edits[min(already_held, edits.size)..])
  }
}

// The order in which edits arrived doesn't matter.
pub proof fn same_logs_same_program(a: Journal, b: Journal) {
  require a.logs == b.logs
  claim a.program == b.program
}

pub proof fn same_logs_same_warnings(a: Journal, b: Journal) {
  require a.logs == b.logs
  claim if a.warnings() returns at_a and b.warnings() returns at_b { say_the_same(at_a, at_b) }
}

pub proof fn programs_never_go_back(earlier: Journal, later: Journal) {
  require extends(later.logs, earlier.logs)
  claim every change: Edit {
    if shows(earlier.program, change) { shows(later.program, change) }
  }
}

pub proof fn the_program_is_what_stands(journal: Journal) {
  claim every change: Edit {
    stands(change, journal.logs) == (journal.program.latest.get(change.talk) == change)
  }
}

proof fn indexes_are_true(journal: Journal) {
  claim every slot, booking in journal.slots { is_booking_of(booking, slot, journal.logs) }
  claim every talk, dispute in journal.disputes {
    every change: Edit {
      dispute.uncleared.has(change)
        == (change.talk == talk
          and has_edit(journal.logs, change)
          and not is_cleared(change, journal.logs))
    }
  }

  the_program_is_what_stands(journal)
}

// Each edit stands, has been cleared or is warned of, and only one of these.
pub proof fn no_edit_is_overruled_in_silence(journal: Journal, change: Edit) {
  require has_edit(journal.logs, change)
  claim if journal.warnings() returns found {
    if journal.program.latest.get(change.talk) == change {
      not is_cleared(change, journal.logs) and not found.overruled.has(change)
    } else {
      is_cleared(change, journal.logs) != found.overruled.has(change)
    }
  }

  the_program_is_what_stands(journal)
}
