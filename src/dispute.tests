import ./samples { edit_of, having_seen, made_by, with_slot }

fn anns() -> Edit { edit_of(1, "ann", "keynote", "09:00") }
fn bobs() -> Edit { edit_of(2, "bob", "keynote", "10:00") }

// The edits that are left, which have to be the same whichever end they arrive from.
fn uncleared(edits: [Edit]) -> List<Edit> {
  var forward = Dispute(), backward = Dispute()
  for change in edits { forward.add(change) }
  for change in reverse edits { backward.add(change) }
  expect forward.uncleared == backward.uncleared.reversed()
  forward.uncleared
}

test "an edit is cleared by its organizer, by the same wish, or by someone who had seen it" {
  later = each(made_by(bobs(), "ann"), with_slot(bobs(), "09:00"), having_seen(bobs(), anns()))
  expect uncleared([anns(), later]) == [later]
}

test "two cancellations agree" {
  expect uncleared([with_slot(anns(), none), with_slot(bobs(), none)]).size == 1
}

test "seeing one edit doesn't clear another that was made at the same instant" {
  cys = edit_of(anns().time, "cy", "keynote", none)
  later = having_seen(bobs(), cys)
  expect uncleared([anns(), cys, later]) == [anns(), later]
}

test "an edit stays cleared when the one that cleared it is overruled or cleared" {
  clearing = having_seen(bobs(), anns())
  cys = edit_of(3, "cy", "keynote", none)
  expect uncleared([anns(), clearing, cys]) == [clearing, cys]
  expect uncleared([anns(), clearing, made_by(cys, "bob")]).size == 1
}
