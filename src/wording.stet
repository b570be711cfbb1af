// How a run's values read in its output. `replicas` holds the replicas' names.
import ./message { Answer, Message, Request }
import ./program { Edit, Program }
import ./token { Token }
import ./warnings { Warnings }

const digits = ascii_set_where(byte => byte is '0'..='9')

// The time at the start of a line, as in "   1.250s".
pub fn time_column(now: Duration) -> Text {
  "{now.seconds()}.{(now.ms() % 1000).zero_pad(3)}s".pad_start(9)
}

pub fn token_text(token: Token, replicas: [Text]) -> Text {
  var parts = List<Text>()
  for origin, count in token.counts {
    if count > 0 { parts.push("{replicas[origin]}:{count}") }
  }

  "[{parts.join(" ")}]"
}

fn place_text(change: Edit) -> Text { change.slot.map(slot => "at {slot}") else "canceled" }

pub fn edit_text(change: Edit) -> Text { "{change.talk} {place_text(change)}" }

// What a replica does in giving this answer, as in "shows ann the program".
pub fn answer_text(answer: Answer, organizer: Str) -> Text {
  match answer {
    :confirmed(change, later, _) =>
      "confirms to {organizer} that {confirmation_text(change, later)}"
    :shown(_, _) => "shows {organizer} the program"
    :looked_up(talk, standing, _) => "tells {organizer} that {lookup_text(talk, standing)}"
  }
}

fn confirmation_text(change: Edit, later: Edit?) -> Text {
  standing = later else return "{change.talk} is {place_text(change)}"
  news = "it's now {place_text(standing)} (by {standing.organizer})"
  "{change.talk} was {place_text(change)}, but {news}"
}

fn lookup_text(talk: Str, standing: Edit?) -> Text {
  change = standing else return "it has no talk named {talk}"
  "{talk} is {place_text(change)} (by {change.organizer})"
}

// A line for each talk that isn't canceled, sorted by slot.
pub fn program_lines(program: Program) -> List<Text> {
  lines = program.latest.filter_map((talk, winner) => {
    "{try winner.slot}: {talk} (by {winner.organizer})"
  })

  if lines.is_empty() { ["no talks"] } else { in_reading_order(lines) }
}

pub fn warning_lines(warnings: Warnings) -> List<Text> {
  double_booked = warnings.double_booked.map((slot, booking) => {
    by_name = booking.edits().sorted_by(change => change.talk[..])
    talks = by_name.map(change => "{change.talk} (by {change.organizer})")
    "! double-booked: {slot} has {talks.join(", ")}"
  })

  overruled = warnings.overruled.map(change => {
    "! overruled unseen: {edit_text(change)} (by {change.organizer})"
  })

  in_reading_order(double_booked + overruled)
}

// Sorts as text, except that runs of digits compare as numbers. Lines that then tie go by text.
fn in_reading_order(take lines: List<Text>) -> List<Text> {
  lines.sort_by(line => (order_key(line), line[..]))
  lines
}

// Each number loses its leading zeros and gets its length in front, so a longer one sorts later.
// Before that goes a `0`, which compares with any other character as every digit does.
fn order_key(line: [u8]) -> List<u8> {
  var key = List<u8>(), rest = line
  while rest.find_in(digits) is some(start) {
    end = rest.skip(start, digits)
    number = rest[rest.skip(start, "0")..end]
    key.extend(rest[..start])
    key.push('0')
    key.put_be64(u64(number.size))
    key.extend(number)
    rest = rest[end..]
  }

  key.extend(rest)
  key
}

fn request_text(request: Request) -> Text {
  suffix = if request.retries == 0 { "" } else { " (retry {request.retries})" }
  "request {request.number}{suffix}"
}

// Says who sent a message to whom, and what's in it. `organizer` names a session's owner.
pub fn message_text(message: Message, replicas: [Text], organizer: fn(Size) -> Text) -> Text {
  match message {
    :request(to, request) => {
      token = token_text(request.token, replicas)
      "{organizer(request.session)} -> {replicas[to]}: {request_text(request)}, token {token}"
    }
    :reply(from, reply) => {
      kind = if reply.outcome is :not_yet { "refusal of" } else { "answer to" }
      "{replicas[from]} -> {organizer(reply.request.session)}: {kind} {request_text(reply.request)}"
    }
    :pull(from, to, token) =>
      "{replicas[from]} -> {replicas[to]}: pull after {token_text(token, replicas)}"
    :batch(from, to, batch) => {
      count = batch.logs.sum(log => log.size)
      "{replicas[from]} -> {replicas[to]}: {count.with_noun("edit", "edits")}"
    }
  }
}
