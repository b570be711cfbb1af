// The program of talks, and the rules that settle competing edits.

// Puts a talk in a slot, such as "09:00 Auditorium", or cancels it if there's no slot.
//
// The organizer's device sets `time`, in milliseconds, and replicas never change it. So every copy
// of an edit ranks the same, however late it arrives and however many replicas accept it.
//
// `seen` has the edits of this talk that its organizer had seen when they first asked for it. It
// can leave out any that were cleared already. There can be thousands, and because they're frozen,
// comparing an edit with itself doesn't go through them.
pub data EditFields {
  time: Int,
  organizer: Text,
  talk: Text,
  slot: Text?,
  seen: Frozen<List<Stamp>> = Frozen.of([]),
}

// An edit never changes once it's made, so logs, programs and answers all share one copy of it.
pub type Edit = Frozen<EditFields>

// An edit's time and organizer. That names it, since a device never gives two edits the same time.
pub type Stamp = (Int, Text)

pub fn EditFields.stamp(self) -> Stamp { (@time, @organizer) }

// The later edit of a talk wins. The other fields break ties, the same way on every replica.
pub fn EditFields.replaces(self, other: Edit) -> Bool {
  claim if @time != other.time { result == (@time > other.time) }
  claim if @time == other.time and @organizer != other.organizer {
    result == (@organizer > other.organizer)
  }

  if @time != other.time { return @time > other.time }
  if @organizer != other.organizer { return @organizer > other.organizer }
  if @slot == other.slot { return @seen.value > other.seen.value }
  slot = @slot else return false
  other_slot = other.slot else return true
  slot > other_slot
}

// Whether a later edit of the same talk is by the same organizer, asks for the same thing, or was
// made by someone who had seen the earlier one.
pub spec fn clears(later: Edit, earlier: Edit) -> Bool {
  later.talk == earlier.talk
    and (later.time, later.organizer) > (earlier.time, earlier.organizer)
    and (later.organizer == earlier.organizer
      or later.slot == earlier.slot
      or later.seen.has((earlier.time, earlier.organizer)))
}

// The winning edit of each talk. A cancellation is kept, or an older edit could bring its talk
// back. Answers share these with their replica, until its program changes.
pub type Program { pub readonly latest: Frozen<Map<Text, Edit>> }
  claim every talk, winner in @latest { winner.talk == talk }

// Whether the program has this edit, or a later one that replaced it.
pub spec fn shows(program: Program, change: Edit) -> Bool {
  program.latest.get(change.talk) is some(winner) and (winner == change or winner.replaces(change))
}

pub fn Program.new() -> Program { Program { latest: Frozen.of(Map<Text, Edit>()) } }

pub fn Program.apply(edit self, change: Edit) {
  claim shows(self, change)

  // Nothing goes back to an older edit, and nothing is made up.
  claim every other: Edit {
    if shows(old self, other) { shows(self, other) }
  }

  claim every talk, winner in @latest { winner == change or (old @latest).get(talk) == winner }

  if @latest.get(change.talk) is some(winner) and not change.replaces(winner) { return }
  @latest.edit_value(latest => { latest[change.talk] = change })
}
