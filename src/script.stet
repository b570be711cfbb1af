// Scripts say what organizers do and what goes wrong, a line at a time. README.md lists the lines.
import time
import ./network { Delay, Percent }

// Steps name replicas by their positions in `replicas`.
pub data Script { replicas: List<Text>, steps: List<Step> }

pub type Deed = view | look_up(talk: Text) | change(talk: Text, slot: Text?) | retry

// The script waits for a request to end, unless it's in the background.
pub data Ask { organizer: Text, replica: Size, deed: Deed, in_background: Bool }

pub type Step =
  | ask(Ask)
  | crash(Size)
  | restart(Size)
  | cut(Size, Size)
  | mend(Size, Size)
  | lose(Percent)
  | repeat(Percent)
  | delay(Delay)
  | wait(Duration)
  | settle

pub const max_replicas = 1000
const max_days = 7  // For a wait or a delay.

// The limits are written out again here, so that a slip in those constants is caught.
pub spec fn is_within_limits(script: Script) -> Bool {
  script.replicas.size <= 1000 and every step in script.steps { is_short_enough(step) }
}

spec fn is_short_enough(step: Step) -> Bool {
  match step {
    :wait(length) => length <= 168h
    :delay(delay) => delay.shortest <= 168h and delay.longest <= 168h
    else => true
  }
}

type Problem { message: Text }

pub data Mistake { line_number: Int, message: Text }

const no_replicas = "a script begins with `replicas` and their names"

// Fails with the first Mistake.
pub fn parse(text: Str) -> Script {
  claim if succeeds { is_within_limits(result) }

  var script = Script { replicas: [], steps: [] }
  for index, line in text.lines() {
    visible = as_it_looks(line)
    words = words_before_comment(visible)
    if words.all(word => word.is_blank()) { continue }
    script.add_line(words) catch problem {
      fail Mistake { line_number: index + 1, message: problem.message }
    }
  }

  if script.replicas.is_empty() { fail Mistake { line_number: 1, message: no_replicas } }
  script
}

// Pasted or joined text can have invisible characters, and other kinds of space.
fn as_it_looks(line: Str) -> Text {
  var visible = ""
  for char in line.chars {
    if char is '\u{ad}' | '\u{200b}' | '\u{200e}' | '\u{200f}' | '\u{2060}' | '\u{feff}' {
      continue
    }

    visible.push_char(if char.is_space() { ' ' } else { char })
  }

  visible
}

// A comment begins at a `#` that starts the line, or that's a word by itself.
fn words_before_comment(line: Str) -> List<Str> {
  if line.trim().starts_with("#") { return [] }
  var words = line.words().list()
  if words.find("#") is some(at) { words.truncate(at) }
  words
}

fn Script.add_line(edit self, words: [Str]) {
  if not @replicas.is_empty() {
    @steps.push(@parse_step(words))
    return
  }

  ["replicas", _, ..] = words else fail Problem { message: no_replicas }
  names = words[1..]
  if names.size > max_replicas {
    limit = max_replicas.with_commas()
    fail Problem {
      message: "there can be at most {limit} replicas, but got {names.size.with_commas()}",
    }
  }

  for name in names {
    if name.starts_with("#") {
      fail Problem { message: "a replica's name can't begin with `#`, but got `{name}`" }
    }

    if @replicas.has(name) { fail Problem { message: "two replicas are named `{name}`" } }
    @replicas.push(name)
  }
}

fn Script.parse_step(self, words: [Str]) -> Step {
  match words {
    [organizer, "at", name, _, ..] => {
      in_background = words.last() == "&"
      deed = parse_deed(words[3..if in_background { words.size - 1 } else { words.size }])
      :ask(Ask { organizer, replica: @find_replica(name), deed, in_background })
    }
    ["crash", name] => :crash(@find_replica(name))
    ["restart", name] => :restart(@find_replica(name))
    ["cut" | "mend", a, b] if a == b => fail Problem {
      message: "a link joins two different replicas",
    }
    ["cut", a, b] => :cut(@find_replica(a), @find_replica(b))
    ["mend", a, b] => :mend(@find_replica(a), @find_replica(b))
    ["lose", share] => :lose(parse_percent(share))
    ["repeat", share] => :repeat(parse_percent(share))
    ["delay", length] => :delay(parse_delay(length, length))
    ["delay", shortest, "to", longest] => :delay(parse_delay(shortest, longest))
    ["wait", length] => :wait(parse_duration(length))
    ["settle"] => :settle
    else => fail Problem { message: "can't understand `{words.join(" ")}`" }
  }
}

fn Script.find_replica(self, name: Str) -> Size {
  @replicas.find_where(known => known == name)
    else fail Problem { message: "no replica is named `{name}`" }
}

fn parse_deed(words: [Str]) -> Deed {
  match words {
    ["reads"] => :view
    ["looks", "up", talk] => :look_up(talk)
    ["schedules", talk, _, ..] => :change(talk, words[2..].join(" "))
    ["cancels", talk] => :change(talk, none)
    ["retries"] => :retry
    else => fail Problem {
      message: "expected `reads`, `looks up TALK`, `schedules TALK SLOT`, `cancels TALK` or `retries`",
    }
  }
}

fn parse_percent(word: Str) -> Percent {
  if word.strip_suffix("%")?.to_int() is some(number) and Percent.of(number) is some(share) {
    return share
  }

  fail Problem { message: "expected 0% to 100%, but got `{word}`" }
}

fn parse_duration(word: Str) -> Duration {
  if time.parse_duration(word) is some(length) and length >= 0s {
    if length <= 24h * max_days { return length }
    fail Problem { message: "a time can be at most {max_days} days, but got `{word}`" }
  }

  fail Problem { message: "expected a time such as 250ms or 2s, but got `{word}`" }
}

fn parse_delay(first: Str, second: Str) -> Delay {
  shortest = parse_duration(first)
  longest = parse_duration(second)
  if shortest > longest { fail Problem { message: "the shortest delay comes first" } }
  Delay { shortest, longest }
}

// The line that `parse` reads as this step.
pub fn Script.line_for(self, step: Step) -> Text {
  match step {
    :ask(ask) => {
      suffix = if ask.in_background { " &" } else { "" }
      "{ask.organizer} at {@replicas[ask.replica]} {deed_text(ask.deed)}{suffix}"
    }
    :crash(id) => "crash {@replicas[id]}"
    :restart(id) => "restart {@replicas[id]}"
    :cut(a, b) => "cut {@replicas[a]} {@replicas[b]}"
    :mend(a, b) => "mend {@replicas[a]} {@replicas[b]}"
    :lose(share) => "lose {share}%"
    :repeat(share) => "repeat {share}%"
    :delay(delay) => "delay {delay.shortest} to {delay.longest}"
    :wait(length) => "wait {length}"
    :settle => "settle"
  }
}

fn deed_text(deed: Deed) -> Text {
  match deed {
    :view => "reads"
    :look_up(talk) => "looks up {talk}"
    :change(talk, some(slot)) => "schedules {talk} {slot}"
    :change(talk, none) => "cancels {talk}"
    :retry => "retries"
  }
}

pub fn Script.lines(self) -> List<Text> {
  ["replicas {@replicas.join(" ")}"] + @steps.map(step => @line_for(step))
}
