import ./program { EditFields }

fn anns() -> Edit {
  Frozen.of(EditFields { time: 1, organizer: "ann", talk: "keynote", slot: "09:00" })
}

fn bobs() -> Edit {
  Frozen.of(EditFields { time: 2, organizer: "bob", talk: "keynote", slot: "10:00" })
}

// The edits that are left, which have to be the same whichever end they arrive from.
fn uncleared(edits: [Edit]) -> List<Edit> {
  var forward = Dispute(), backward = Dispute()
  for change in edits { forward.add(change) }
  for change in reverse edits { backward.add(change) }
  expect forward.uncleared == backward.uncleared.reversed()
  forward.uncleared
}

test "an edit is cleared by its organizer, by the same wish, or by someone who had seen it" {
  later = each(
    Frozen.of(EditFields { ..bobs().value, organizer: "ann" }),
    Frozen.of(EditFields { ..bobs().value, slot: "09:00" }),
    Frozen.of(EditFields { ..bobs().value, seen: Frozen.of([anns().stamp()]) }),
  )
  expect uncleared([anns(), later]) == [later]
}

test "two cancellations agree" {
  expect uncleared([
    Frozen.of(EditFields { ..anns().value, slot: none }),
    Frozen.of(EditFields { ..bobs().value, slot: none }),
  ]).size == 1
}

test "seeing one edit doesn't clear another that was made at the same instant" {
  cys = Frozen.of(EditFields { ..anns().value, organizer: "cy", slot: none })
  later = Frozen.of(EditFields { ..bobs().value, seen: Frozen.of([cys.stamp()]) })
  expect uncleared([anns(), cys, later]) == [anns(), later]
}

test "an edit stays cleared when the one that cleared it is overruled or cleared" {
  clearing = Frozen.of(EditFields { ..bobs().value, seen: Frozen.of([anns().stamp()]) })
  cys = Frozen.of(EditFields { ..bobs().value, time: 3, organizer: "cy", slot: none })
  expect uncleared([anns(), clearing, cys]) == [clearing, cys]
  expect uncleared([anns(), clearing, Frozen.of(EditFields { ..cys.value, organizer: "bob" })]).size
    == 1
}
