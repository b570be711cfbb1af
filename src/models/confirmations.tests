// Checks each printed confirmation against the replicas' logs.
import ../chaos { Shape }
import ../cluster { Cluster }
import ../simulation { play_watched }
import ./runs { counted_by }

// A token counts all that its replica held, so it says what that replica's program was.
fn check_line(line: Str, replicas: [Text], cluster: Cluster) {
  [_, _, "confirms", "to", _, "that", talk, ..] = line.words().list() else return
  (told, some(token)) = line.cut_text(", token [") else panic("a confirmation has a token")
  held = counted_by(token.trim_suffix("]"), replicas, cluster)
  of_talk = held.filter(change => change.talk == talk)
  standing = of_talk.max_by(change => change.time) else panic("the token has no edit of {talk}")
  place = standing.slot.map(slot => "at {slot}") else "canceled"
  if told.contains(" {talk} was ") {
    expect told.ends_with(", but it's now {place} (by {standing.organizer})")
    expect not told.contains(" was {place},")
  } else {
    expect told.ends_with(" that {talk} is {place}")
  }
}

test "a printed confirmation has the talk as its replica did, whatever the faults" (seed: Int) {
  generated = chaos.generate(Shape { organizers: 5, talks: 2, steps: 150 }, seed)
  _ = play_watched(generated, seed, (lines, cluster) => {
    for line in lines { check_line(line, generated.replicas, cluster) }
  })
}
