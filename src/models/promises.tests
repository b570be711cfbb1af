// A Reader follows a run from its printed words alone. The proofs and the audit both stop at
// the values, and this checks what organizers are really told.
import server/scenarios { run_command }
import ../main { with_tool }

type Reader {
  // Each edit that was asked for, in order.
  edits: List<Wish> = [],

  // The last thing that each organizer asked for: an edit's position, or none for a read.
  asked: Map<Text, Size?> = Map(),

  // For each organizer and talk, the oldest edit that they may still be shown.
  oldest: Map<(Text, Text), Size> = Map(),
  programs_checked: Int = 0,
}

data Wish { organizer: Text, talk: Text, slot: Text? }

// Settled replicas have to show every confirmed edit, as if one organizer had made them all.
const everyone = "*"

fn Reader.ask(edit self, wish: Wish) {
  @asked[wish.organizer] = @edits.size
  @edits.push(wish)
}

fn Reader.confirm(edit self, wish: Wish) {
  position = @asked[wish.organizer] else panic("a read was confirmed")
  expect @edits[position] == wish
  for who in [wish.organizer[..], everyone] {
    edit oldest = @oldest.get_or_insert((copy who, copy wish.talk), position)
    oldest = max(oldest, position)
  }
}

// `news` reads like "at 10:00 Room A (by bob)". From then on, nothing older may be shown.
fn Reader.hear(edit self, who: Str, talk: Str, news: Str) {
  from = @oldest[(copy who, copy talk)] + 1
  later_by = @edits[from..].find_where(wish => {
    place = wish.slot.map(slot => "at {slot}") else "canceled"
    wish.talk == talk and news == "{place} (by {wish.organizer})"
  }) else panic("{who} was told of an edit of {talk} that isn't later, or that nobody made")

  @oldest[(copy who, copy talk)] = from + later_by
}

// `rows` has a line such as "09:00 Room A: keynote (by ann)" for each talk that isn't canceled.
fn Reader.see(edit self, who: Str, rows: [Str]) {
  var talks_listed = 0
  for talk in Set.of(@edits.map(wish => copy wish.talk)) {
    row = rows.first_where(line => line.contains(": {talk} (by "))
    oldest = @oldest.get((copy who, copy talk))
    if row is none and oldest is none { continue }
    if row is not none { talks_listed += 1 }

    from = oldest else 0
    later_by = @edits[from..].find_where(wish => {
      wish.talk == talk and row == wish.slot.map(slot => "{slot}: {talk} (by {wish.organizer})")
    }) else panic("{who} was shown too old a version of {talk}, or one that nobody made")

    @oldest[(copy who, copy talk)] = from + later_by
  }

  expect if talks_listed == 0 { rows == ["no talks"] } else { rows.size == talks_listed }
  @programs_checked += 1
}

fn Reader.follow(edit self, line: Str, indented: [Str]) {
  rows = indented[..indented.find_where(row => row.starts_with("! ")) else indented.size]
  story = line.cut(',').0.trim_suffix(" &")
  words = story.words().list()[1..]
  match words {
    [organizer, "at", _, "reads"] => @asked[organizer] = none
    [organizer, "at", _, "cancels", talk] => @ask(Wish { organizer, talk, slot: none })
    [organizer, "at", _, "schedules", talk, ..] =>
      @ask(Wish { organizer, talk, slot: words[5..].join(" ") })
    [_, "confirms", "to", organizer, "that", talk, "is" | "was", "canceled"] =>
      @confirm(Wish { organizer, talk, slot: none })
    [_, "confirms", "to", organizer, "that", talk, "is" | "was", "at", ..] =>
      @confirm(Wish { organizer, talk, slot: words[8..].join(" ") })
    [_, "shows", organizer, "the", "program"] => {
      expect @asked[organizer] is none
      @see(organizer, rows)
    }
    ["every", "replica", "agrees", ..] => @see(everyone, rows)
    else => expect rows.is_empty()
  }

  if line.cut_text(", but it's now ").1 is some(rest) { @hear(words[3], words[5], rest.cut(',').0) }
}

test "the printed story keeps the promises too" (seed: u16) with scenarios {
  with_tool(() => {
    lines = run_command("random --seed {seed} --steps 120").stdout.lines()
    is_row = lines.map(line => line.starts_with(" ".repeat(15)))
    var reader = Reader {}
    for at, line in lines {
      if is_row[at] { continue }
      row_count = is_row[at + 1..].find(false) else 0
      reader.follow(line, lines[at + 1..at + 1 + row_count].map(row => row.trim()))
    }

    expect reader.programs_checked > 0
  })
}
