// What one replica should be answering. The audit works that out for itself, from the edits in its
// logs and from what organizers were told. It never trusts what an edit says that they had seen.
part of audit

// Edits are known by their positions in the timeline.
type Ledger {
  // How much of each log this has followed.
  followed: Token = Token {},
  held: Set<Int> = Set(),
  standing: Versions = Map(),
  overruled: Map<Text, List<Int>> = Map(),
  slot_sizes: Map<Text, Int> = Map(),

  // The latest edit of each talk by each organizer, and for each slot.
  latest_by: Map<(Text, Text), Int> = Map(),
  latest_for: Map<(Text, Text?), Int> = Map(),

  // This only saves time, and has no part in what's due.
  checked: CheckedBookings = CheckedBookings {},
}

fn Ledger.follow(edit self, logs: [List<Edit>], token: Token, timeline: Timeline) {
  for origin, log in logs {
    for at in @followed.count(origin)..token.count(origin) {
      // An edit that nobody made is reported when it's shown.
      position = timeline.position_of(log[at]) else continue
      if @held.add(position) { @take_in(position, timeline) }
    }
  }

  @followed = token
}

fn Ledger.take_in(edit self, position: Int, timeline: Timeline) {
  change = timeline.edit_at(position)
  edit by_them = @latest_by.get_or_insert((change.talk, change.organizer), position)
  by_them = max(by_them, position)
  edit for_slot = @latest_for.get_or_insert((change.talk, change.slot), position)
  for_slot = max(for_slot, position)

  rival = copy @standing.get_or_insert(change.talk, position)
  if rival > position { return @overrule(position, position, timeline) }
  @count_in(change.slot, 1)
  if rival == position { return }

  @standing[change.talk] = position
  @count_in(timeline.edit_at(rival).slot, -1)
  @overrule(rival, position, timeline)
}

// An empty slot is forgotten, since each read's check goes through them all.
fn Ledger.count_in(edit self, slot: Text?, talks: Int) {
  text = slot else return
  @checked.slot_has_changed(text)
  @slot_sizes.get_or_insert(text, 0) += talks
  if @slot_sizes[text] == 0 { @slot_sizes.swap_remove(text) }
}

// Lists an edit that doesn't stand, unless it's cleared, and drops those that the new one clears.
fn Ledger.overrule(edit self, loser: Int, newcomer: Int, timeline: Timeline) {
  change = timeline.edit_at(loser)
  is_cleared = @latest_by[(change.talk, change.organizer)] > loser
    or @latest_for[(change.talk, change.slot)] > loser
    or timeline.seen_since[loser].any((organizer, since) => {
      @latest_by.get((change.talk, organizer)) is some(latest) and latest >= since
    })

  edit overruled = @overruled.get_or_insert(change.talk, [])
  overruled.retain(earlier => not timeline.clears(newcomer, earlier))
  if not is_cleared { overruled.push(loser) }
}

fn Ledger.check_lookup(
  self,
  replica: Str,
  talk: Str,
  given: Edit?,
  timeline: Timeline,
) -> List<Violation> {
  due = @standing.get(talk).map(position => copy timeline.edit_at(position))
  if given == due { [] } else { violations(replica, :true_lookups, [talk]) }
}

fn Ledger.check_warnings(
  edit self,
  replica: Str,
  warnings: Warnings,
  scope: Scope,
  timeline: Timeline,
) -> List<Violation> {
  found = @check_overruled(replica, warnings, scope, timeline)
    + @check_double_booked(replica, warnings, scope, timeline)
  if scope is :one_talk(_) { @checked.record_progress(warnings, @followed) }
  found
}

// The warnings have to name each overruled edit that's due once, and no other.
fn Ledger.check_overruled(
  self,
  replica: Str,
  warnings: Warnings,
  scope: Scope,
  timeline: Timeline,
) -> List<Violation> {
  var due = @overruled_due(scope), untrue = List<Text>()
  for change in warnings.overruled {
    is_due = timeline.position_of(change) is some(position) and due.swap_remove(position)
    if not is_due { untrue.push(change.talk) }
  }

  missing = due.map(position => copy timeline.edit_at(position).talk)
  violations(replica, :true_warnings, untrue) + violations(replica, :every_warning, missing)
}

fn Ledger.overruled_due(self, scope: Scope) -> Set<Int> {
  var due = Set<Int>()
  match scope {
    :whole_program => for _, positions in @overruled { due.extend(positions) }
    :one_talk(talk) => if @overruled.get(talk) is some(positions) { due.extend(positions) }
  }

  due
}

// The warnings have to have each double booking that's due, with just the edits that stand in it.
fn Ledger.check_double_booked(
  edit self,
  replica: Str,
  warnings: Warnings,
  scope: Scope,
  timeline: Timeline,
) -> List<Violation> {
  var due = @double_bookings_due(scope, timeline), untrue = List<Text>()
  for slot, booking in warnings.double_booked {
    due_size = due.get(slot) else {
      untrue.push(slot)
      continue
    }

    size = booking.size()
    if size > due_size or not @booking_stands(slot, booking, scope, timeline) { untrue.push(slot) }
    if size >= due_size { due.swap_remove(slot) }
  }

  violations(replica, :true_warnings, untrue) + violations(replica, :every_warning, due.keys())
}

// How many talks stand in each slot that has to be warned of.
fn Ledger.double_bookings_due(self, scope: Scope, timeline: Timeline) -> Map<Text, Int> {
  match scope {
    :whole_program => @slot_sizes.filter((_, size) => size > 1)
    :one_talk(talk) => {
      position = @standing.get(talk) else return Map()
      slot = timeline.edit_at(position).slot else return Map()
      size = @slot_sizes[slot]
      if size > 1 { Map.of_pairs([(slot, size)]) } else { Map() }
    }
  }
}

// Whether the booking's edits all stand in the slot, leaving out those that were checked before.
fn Ledger.booking_stands(
  edit self,
  slot: Str,
  booking: Booking,
  scope: Scope,
  timeline: Timeline,
) -> Bool {
  if @checked.was_found_right(slot, booking) { return true }
  is_right = @all_stand_in(slot, @checked.edits_to_check(slot, booking, scope), timeline)
  if is_right and scope is :whole_program { @checked.record_right(slot, booking) }
  is_right
}

// Whether each of these edits stands in the slot, and none is there twice.
fn Ledger.all_stand_in(self, slot: Str, edits: [Edit], timeline: Timeline) -> Bool {
  var listed = Set<Int>()
  listed.reserve(edits.size)
  edits.all(change => {
    timeline.position_of(change) is some(position)
      and @standing.get(change.talk) == position
      and change.slot == slot
      and listed.add(position)
  })
}
