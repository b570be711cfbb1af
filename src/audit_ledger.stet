// The audit works out each replica's warnings for itself, from the edits in its logs and from what
// organizers were told. It never looks at what an edit says that its organizer had seen.
part of audit

// The double booking in a confirmation or a lookup is checked in full up to this size. Of a larger
// one, the audit checks the size and the talks that are new, or filling a slot would take hours.
const small_booking = 100

// What one replica should be warning of. Edits are known by their positions.
type Ledger {
  // How much of each log this has followed.
  followed: Token = Token {},
  held: Set<Int> = Set(),
  standing: Versions = Map(),
  overruled: Map<Text, List<Int>> = Map(),
  slot_sizes: Map<Text, Int> = Map(),

  // The latest edit of each talk by each organizer, and for each slot.
  latest_by: Map<(Text, Text), Int> = Map(),
  latest_for: Map<(Text, Text?), Int> = Map(),

  // How far each slot's double booking has been checked.
  checked: Told = Map(),

  // Each double booking that was right in full in a read, until a talk enters or leaves its slot.
  found_right: Map<Text, Booking> = Map(),
}

// Moves a replica's ledger on to the edits that the token counts in its logs.
pub fn Audit.follow(edit self, id: Size, logs: [List<Edit>], token: Token) {
  @ledgers.get_or_insert_by(id, () => Ledger {}).follow(logs, token, @timeline)
}

// Checks that a lookup gives the edit of its talk that stands in that ledger, if there's one.
pub fn Audit.gave(self, id: Size, replica: Str, talk: Str, given: Edit?) -> List<Violation> {
  due = @ledgers[id].standing.get(talk).map(position => copy @timeline.edit_at(position))
  if given == due { [] } else { violations(replica, :true_lookups, [talk]) }
}

// Checks a replica's warnings against that ledger. Only a read's aren't `about` one talk.
pub fn Audit.warned(
  edit self,
  id: Size,
  replica: Str,
  warnings: Warnings,
  about: Str?,
) -> List<Violation> {
  edit ledger = @ledgers[id]
  found = ledger.check_overruled(replica, warnings, about, @timeline)
    + ledger.check_double_booked(replica, warnings, about, @timeline)
  if about is not none { warnings.tell(edit ledger.checked, ledger.followed) }
  found
}

fn Ledger.follow(edit self, logs: [List<Edit>], token: Token, timeline: Timeline) {
  for origin, log in logs {
    for at in @followed.count(origin)..token.count(origin) {
      // An edit that nobody made is reported when it's shown.
      position = timeline.position_of(log[at]) else continue
      if @held.add(position) { @take_in(position, timeline) }
    }
  }

  @followed = token
}

fn Ledger.take_in(edit self, position: Int, timeline: Timeline) {
  change = timeline.edit_at(position)
  edit by_them = @latest_by.get_or_insert((change.talk, change.organizer), position)
  by_them = max(by_them, position)
  edit for_slot = @latest_for.get_or_insert((change.talk, change.slot), position)
  for_slot = max(for_slot, position)

  rival = copy @standing.get_or_insert(change.talk, position)
  if rival > position { return @overrule(position, position, timeline) }
  @count_in(change.slot, 1)
  if rival == position { return }

  @standing[change.talk] = position
  @count_in(timeline.edit_at(rival).slot, -1)
  @overrule(rival, position, timeline)
}

// An empty slot is forgotten, since each read's check goes through them all.
fn Ledger.count_in(edit self, slot: Text?, talks: Int) {
  text = slot else return
  @found_right.swap_remove(text)
  @slot_sizes.get_or_insert(text, 0) += talks
  if @slot_sizes[text] == 0 { @slot_sizes.swap_remove(text) }
}

// Lists an edit that doesn't stand, unless it's cleared, and drops those that the new one clears.
fn Ledger.overrule(edit self, loser: Int, newcomer: Int, timeline: Timeline) {
  change = timeline.edit_at(loser)
  is_cleared = @latest_by[(change.talk, change.organizer)] > loser
    or @latest_for[(change.talk, change.slot)] > loser
    or timeline.seen_since[loser].any((organizer, since) => {
      @latest_by.get((change.talk, organizer)) is some(latest) and latest >= since
    })

  edit overruled = @overruled.get_or_insert(change.talk, [])
  overruled.retain(earlier => not timeline.clears(newcomer, earlier))
  if not is_cleared { overruled.push(loser) }
}

fn Ledger.check_overruled(
  self,
  replica: Str,
  warnings: Warnings,
  about: Str?,
  timeline: Timeline,
) -> List<Violation> {
  var due = Set<Int>(), untrue = List<Text>()
  if about is some(talk) {
    if @overruled.get(talk) is some(positions) { due.extend(positions) }
  } else {
    for _, positions in @overruled { due.extend(positions) }
  }

  for change in warnings.overruled {
    is_due = timeline.position_of(change) is some(position) and due.swap_remove(position)
    if not is_due { untrue.push(change.talk) }
  }

  missing = due.map(position => copy timeline.edit_at(position).talk)
  violations(replica, :true_warnings, untrue) + violations(replica, :every_warning, missing)
}

fn Ledger.check_double_booked(
  edit self,
  replica: Str,
  warnings: Warnings,
  about: Str?,
  timeline: Timeline,
) -> List<Violation> {
  var due = Map<Text, Int>(), untrue = List<Text>()
  if about is none {
    due = @slot_sizes.filter((_, size) => size > 1)
  } else if about is some(talk) and @standing.get(talk) is some(position) {
    if timeline.edit_at(position).slot is some(slot) and @slot_sizes[slot] > 1 {
      due[slot] = @slot_sizes[slot]
    }
  }

  for slot, booking in warnings.double_booked {
    if due.has(slot) and @found_right.get(slot) == booking {
      due.swap_remove(slot)
      continue
    }

    in_full = about is none or booking.size() <= small_booking
    named = if not in_full and @checked.get(slot) is some(token) {
      booking.edits_after(token)
    } else {
      booking.edits()
    }

    if not due.has(slot) or booking.size() > due[slot] or not @all_stand_in(slot, named, timeline) {
      untrue.push(slot)
    } else if about is none and booking.size() == due[slot] {
      @found_right[slot] = booking
    }

    if due.get(slot) is some(size) and booking.size() >= size { due.swap_remove(slot) }
  }

  violations(replica, :true_warnings, untrue) + violations(replica, :every_warning, due.keys())
}

// Whether each of these edits stands in the slot, and none is there twice.
fn Ledger.all_stand_in(self, slot: Str, edits: [Edit], timeline: Timeline) -> Bool {
  var listed = Set<Int>()
  edits.all(change => {
    timeline.position_of(change) is some(position)
      and @standing.get(change.talk) == position
      and change.slot == slot
      and listed.add(position)
  })
}
