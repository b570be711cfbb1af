// Builds the values that several modules' tests start from.
import ./program { Edit, EditFields }

// An edit whose organizer had seen no other. With no slot, it's a cancellation.
pub fn edit_of(time: Int, organizer: Str, talk: Str, slot: Text?) -> Edit {
  Frozen.of(EditFields { time, organizer, talk, slot })
}

// Each of these four returns the same edit with one field changed.
pub fn dated(change: Edit, time: Int) -> Edit { Frozen.of(EditFields { ..change.value, time }) }

pub fn made_by(change: Edit, organizer: Str) -> Edit {
  Frozen.of(EditFields { ..change.value, organizer })
}

pub fn with_slot(change: Edit, slot: Text?) -> Edit {
  Frozen.of(EditFields { ..change.value, slot })
}

pub fn having_seen(change: Edit, earlier: Edit) -> Edit {
  Frozen.of(EditFields { ..change.value, seen: Frozen.of([earlier.stamp()]) })
}
