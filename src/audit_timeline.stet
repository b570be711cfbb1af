// Which edits were made, in what order, and when each organizer first saw them. The rest of the
// audit knows an edit by its position here.
part of audit

// For each talk, the position of an edit in the order that edits were made.
type Versions = Map<Text, Int>

type Timeline {
  edits: List<Edit> = [],

  // The positions of the edits with each time. Hashing a whole edit would read all of its `seen`.
  positions: Map<Int, List<Int>> = Map(),

  // For each edit, who has seen it, and the position of the first edit that anyone made after that.
  seen_since: List<Map<Text, Int>> = [],
}

fn Timeline.record_edit(edit self, change: Edit) {
  if @position_of(change) is not none { return }
  @positions.get_or_insert(change.time, []).push(@edits.size)
  @edits.push(change)
  @seen_since.push(Map())
}

fn Timeline.record_sighting(edit self, organizer: Str, position: Int) {
  _ = @seen_since[position].get_or_insert(organizer, @edits.size)
}

// Returns none for an edit that nobody made.
fn Timeline.position_of(self, change: Edit) -> Int? {
  for position in try @positions.get(change.time) {
    if @edits[position] == change { return position }
  }

  none
}

fn Timeline.edit_at(self, position: Int) -> read Edit { @edits[position] }

// Leaves out any edit that nobody made.
fn Timeline.versions_in(self, program: Program) -> Versions {
  var versions = Versions()
  for talk, change in program.latest {
    if @position_of(change) is some(position) { versions[talk] = position }
  }

  versions
}

// Both edits have to be of the same talk.
fn Timeline.clears(self, later: Int, earlier: Int) -> Bool {
  later > earlier
    and (@edit_at(later).organizer == @edit_at(earlier).organizer
      or @edit_at(later).slot == @edit_at(earlier).slot
      or @seen_since[earlier].get(@edit_at(later).organizer) is some(since) and later >= since)
}

fn raise(edit versions: Versions, talk: Str, position: Int) {
  edit highest = versions.get_or_insert(talk, position)
  highest = max(highest, position)
}

// The talks that are missing from `versions`, or are older there than is required.
fn talks_behind(versions: Versions, required: Versions) -> List<Text> {
  required.filter_map((talk, lowest) => {
    if versions.get(talk) is some(position) and position >= lowest { none } else { copy talk }
  })
}
