const every_line = """
  replicas hall annex
  ann at annex schedules keynote 09:00 Main Stage &
  ann at hall cancels keynote
  bob at hall reads
  cy at hall looks up keynote
  bob at annex retries
  crash annex
  restart hall
  cut hall annex
  mend annex hall
  lose 100%
  repeat 0%
  delay 5ms to 1.5s
  wait 2s
  settle
  """

test "every kind of line is read, and written back the same" {
  script = parse(every_line)
  deed = Deed.change("keynote", "09:00 Main Stage")
  expect script.steps[0] == :ask(Ask { organizer: "ann", replica: 1, deed, in_background: true })
  expect script.lines().join("\n") == every_line
}

test "comments and blank lines are skipped, and one delay is exact" {
  expect parse("# A note\r\n\r\n replicas  hall\r\n  # Another\r\ndelay\t1s\r\n").lines()
    == ["replicas hall", "delay 1s to 1s"]
}

fn mistake_in(text: Str) -> Text {
  _ = parse(text) catch mistake { return "{mistake.line_number}: {mistake.message}" }
  "none"
}

expect mistake_in(each("", "settle", "replicas")) == "1: {no_replicas}"
expect mistake_in("replicas a b a") == "1: two replicas are named `a`"
expect mistake_in("replicas a\n\ncrash b") == "3: no replica is named `b`"
expect mistake_in("replicas a\nreplicas b") == "2: can't understand `replicas b`"
expect mistake_in("replicas a\ncut a a") == "2: a link joins two different replicas"
expect mistake_in("replicas a\nlose 101%") == "2: expected 0% to 100%, but got `101%`"
expect mistake_in("replicas a\nwait -1s") == "2: expected a time such as 250ms or 2s, but got `-1s`"
expect mistake_in("replicas a\ndelay 2s to 1s") == "2: the shortest delay comes first"

const expected_deeds =
  "expected `reads`, `looks up TALK`, `schedules TALK SLOT`, `cancels TALK` or `retries`"

expect mistake_in("replicas a\nann at a {each("&", "schedules keynote", "schedules keynote &")}")
  == "2: {expected_deeds}"

test "a lookup takes exactly one talk" {
  deed = each("looks up", "looks keynote", "looks at keynote", "looks up keynote panel")
  expect mistake_in("replicas a\nann at a {deed}{each("", " &", " # keynote")}")
    == "2: {expected_deeds}"
}

fn replicas_line(count: Size) -> Text {
  "replicas {List.filled_by(count, id => "r{id}").join(" ")}"
}

test "a script can name 1,000 replicas, and no more" {
  expect parse(replicas_line(1000)).replicas.size == 1000
  expect mistake_in(replicas_line(1001)) == "1: there can be at most 1,000 replicas, but got 1,001"
}

test "a wait or a delay can be 7 days, and no longer" {
  start = each("wait", "delay", "delay 0s to")
  expect mistake_in("replicas a\n{start} {each("7d", "168h", "1w")}") == "none"
  too_long = each("7d1us", "8d", "2562047h")
  expect mistake_in("replicas a\n{start} {too_long}")
    == "2: a time can be at most 7 days, but got `{too_long}`"
}

test "a damaged script is refused, or is read as one that reads back" (position: u16, byte: u8?) {
  var bytes = copy every_line.bytes
  at = Int(position) % bytes.size
  if byte is some(replacement) { bytes[at] = replacement } else { bytes.truncate(at) }
  script = parse(bytes.utf8_lossy()) catch _ { return }
  expect parse(script.lines().join("\n")) == script
}

// Pieces of right and wrong lines, with words and spaces that could be mistaken for something else.
const pieces: List<Text> = [
  "replicas a b",
  "ann at a schedules keynote",
  "ann at b reads",
  "wait 1s",
  "settle",
  "a",
  "Room",
  "&",
  "#",
  "#3",
  "C#",
  "##",
  "",
  "\t",
  "\r",
  "\u{a0}",
  "\u{b}",
]

fn line_of(drawn: [u8]) -> Text {
  drawn.map(at => copy pieces[Int(at) % pieces.size]).join(" ")
}

type Reading = understood(Script) | refused(Mistake)

fn reading_of(lines: [Text]) -> Reading {
  :understood(parse(lines.join("\n")) catch mistake { return :refused(mistake) })
}

test "a comment on any line changes neither a script nor its mistake" (drawn: [u8], remark: [u8]) {
  var lines = every_line.replace("hall", "a").replace("annex", "b").lines().map(line => copy line)
  at = each(0..lines.size)

  // The line is as it was, or has more on it, or is another altogether.
  extra = line_of(drawn.first_items(3))
  lines[at] = each(copy lines[at], "{lines[at]} {extra}", extra)

  plain = reading_of(lines)
  lines[at] += "{each(" ", "\t")}# {line_of(remark)}".trim_end()
  expect reading_of(lines) == plain
}

test "a line that only looks empty is still blank with a comment on it" {
  expect parse("replicas a\n{each("\u{a0}", "\u{b}")} # note").steps == []
}

test "a longer word with a # in it is ordinary, unless it would name a replica" {
  word = each("#3", "##", "#&", "C#")
  lines = ["replicas hall", "ann at hall schedules {word} Room {word} &"]
  expect parse(lines.join("\n")).lines() == lines
  expect (mistake_in("replicas {word}") == "none") == (word == "C#")
}

const invisible = "\u{ad}\u{200b}\u{200e}\u{200f}\u{2060}\u{feff}"

// All of Unicode's white space, apart from the line feed.
const spaces = " \t\u{b}\u{c}\r\u{85}\u{a0}\u{1680}\u{2028}\u{2029}\u{202f}\u{205f}\u{3000}"
  + "\u{2000}\u{2001}\u{2002}\u{2003}\u{2004}\u{2005}\u{2006}\u{2007}\u{2008}\u{2009}\u{200a}"

fn pick(choices: Str, drawn: u8) -> Char { choices.char_list()[Int(drawn) % choices.char_count()] }

test "invisible characters and the kind of space change neither a script nor its mistake" (
  drawn: [u8],
  disguises: List<(u16, u8)>,
) {
  plain = " # A note\r\n \n{every_line} # Another\r\n {line_of(drawn.first_items(each(0, 3)))}"
  var chars = plain.char_list(), disguised = ""
  for (position, kind) in disguises {
    at = Int(position) % (chars.size + 1)
    if chars[at..].find(' ') is some(further) { chars[at + further] = pick(spaces, kind) }
    chars.insert(at, pick(invisible, kind))
  }

  for char in chars { disguised.push_char(char) }
  expect reading_of([disguised]) == reading_of([plain])
}

test "each character is dropped, read as a space or kept" {
  for (first, last) in [(0, 0x3100), (0xfe00, 0x10100)] {
    for code in first..last {
      char = Char.of(u32(code)) else panic("these ranges have no surrogates")
      if char == '\n' { continue }
      read_as = if invisible.chars.has(char) {
        ""
      } else if spaces.chars.has(char) {
        " "
      } else {
        "{char}"
      }

      expect parse("replicas a\nann at a schedules keynote Room{char}A").lines()
        == ["replicas a", "ann at a schedules keynote Room{read_as}A"]
    }
  }
}
