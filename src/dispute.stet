// The edits of one talk that no later edit has cleared.
import ./program { Edit, Stamp }

// What lets a later edit clear an earlier one.
type Ground = by(organizer: Text) | asks_for(slot: Text?) | had_seen(Stamp)

pub type Dispute {
  // The edit that stands is one of these, and the rest were overruled unseen.
  pub readonly uncleared: List<Edit> = [],

  // The latest edit that has each ground, so that one that arrives late is judged without a search.
  latest: Map<Ground, Stamp> = Map(),
}

pub fn Dispute.new() -> Dispute { Dispute {} }

// Takes in an edit that isn't here yet.
pub fn Dispute.add(edit self, change: Edit) {
  @uncleared.push(change)
  raise(edit @latest, :by(change.organizer), change.stamp())
  raise(edit @latest, :asks_for(change.slot), change.stamp())
  for stamp in change.seen { raise(edit @latest, :had_seen(stamp), change.stamp()) }

  @uncleared.retain(held => not is_cleared(held, @latest))
}

fn raise(edit latest: Map<Ground, Stamp>, ground: Ground, stamp: Stamp) {
  if latest.get(ground) is some(newest) and newest > stamp { return }
  latest[ground] = stamp
}

fn is_cleared(change: Edit, latest: Map<Ground, Stamp>) -> Bool {
  is_later(latest.get(:by(change.organizer)), change)
    or is_later(latest.get(:asks_for(change.slot)), change)
    or is_later(latest.get(:had_seen(change.stamp())), change)
}

fn is_later(stamp: read Stamp?, change: Edit) -> Bool {
  stamp is some(newest) and newest > change.stamp()
}
