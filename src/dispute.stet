// The edits of one talk that no later edit has cleared.
import ./program { Edit, Stamp, clears }

// What lets a later edit clear an earlier one.
type Ground = by(organizer: Text) | asks_for(slot: Text?) | had_seen(Stamp)

pub type Dispute {
  // The edit that stands is one of these, and the rest were overruled unseen.
  pub readonly uncleared: List<Edit> = [],

  // The latest edit that has each ground, so that one that arrives late is judged without a search.
  latest: Map<Ground, Stamp> = Map(),
}

// Whether an edit here clears this one, which needn't have arrived yet.
pub spec fn would_clear(dispute: Dispute, change: Edit) -> Bool {
  has_later_ground(change, dispute.latest)
}

pub fn Dispute.new() -> Dispute {
  claim result.uncleared.is_empty() and every change: Edit { not would_clear(result, change) }

  Dispute {}
}

// Takes in an edit that isn't here yet.
pub fn Dispute.add(edit self, change: Edit) {
  claim every other: Edit {
    if other.talk == change.talk {
      would_clear(self, other) == (would_clear(old self, other) or clears(change, other))
    }
  }

  claim every other: Edit {
    @uncleared.has(other)
      == (((old @uncleared).has(other) or other == change) and not would_clear(self, other))
  }

  @uncleared.push(change)
  raise(edit @latest, :by(change.organizer), change.stamp())
  raise(edit @latest, :asks_for(change.slot), change.stamp())
  spec before = @latest
  for at in 0..change.seen.size {
    invariant every ground: Ground {
      every other: Edit {
        is_later(@latest.get(ground), other)
          == (is_later(before.get(ground), other)
            or (ground is :had_seen(seen)
              and change.seen[..at].has(seen)
              and change.stamp() > other.stamp()))
      }
    }

    raise(edit @latest, :had_seen(change.seen[at]), change.stamp())
  }

  @uncleared.retain(held => not has_later_ground(held, @latest))
}

fn raise(edit latest: Map<Ground, Stamp>, ground: Ground, stamp: Stamp) {
  claim every other: Ground {
    every change: Edit {
      is_later(latest.get(other), change)
        == (is_later((old latest).get(other), change)
          or (other == ground and stamp > change.stamp()))
    }
  }

  if latest.get(ground) is some(newest) and newest > stamp { return }
  latest[ground] = stamp
}

// Whether a later edit has any of the grounds for clearing this one.
fn has_later_ground(change: Edit, latest: Map<Ground, Stamp>) -> Bool {
  is_later(latest.get(:by(change.organizer)), change)
    or is_later(latest.get(:asks_for(change.slot)), change)
    or is_later(latest.get(:had_seen(change.stamp())), change)
}

fn is_later(stamp: read Stamp?, change: Edit) -> Bool {
  stamp is some(newest) and newest > change.stamp()
}
