// Follows each edit through a run's printed story, to see that it says what became of it.
import ../chaos { Shape }
import ../simulation { Detail, run }
import ./runs { with_lookups }

// An edit that the printed story hasn't confirmed. `wish` reads like "keynote at 09:00".
data Unconfirmed { wish: Text, is_out: Bool = true }

test "each edit's fate is printed, and only an unconfirmed one is abandoned, whatever the faults" (
  seed: Int,
) {
  generated = chaos.generate(Shape { organizers: 5, steps: 200 }, seed)
  _ = run(with_lookups(generated), seed, each(Detail.story, Detail.messages))

  var unconfirmed = Map<Text, Unconfirmed>(), due: Text? = none
  for call in Console.print.calls {
    line = "{call.args.t}"
    if due.take() is some(abandonment) {
      expect line == abandonment
      continue
    }

    expect not line.contains(" abandons ")
    words = line.trim_suffix(" &").words().list()[1..]
    if words is [who, "at", _, "reads" | "looks" | "schedules" | "cancels", ..]
        and unconfirmed.swap_remove(who) is some(last) {
      due = "{line[..9]}    {who} abandons an unconfirmed edit: {last.wish}"
    }

    match words {
      [who, "at", _, "schedules", talk, ..] => unconfirmed[who] = Unconfirmed {
        wish: "{talk} at {words[5..].join(" ")}",
      }
      [who, "at", _, "cancels", talk] => unconfirmed[who] = Unconfirmed { wish: "{talk} canceled" }
      [who, "at", _, "retries"] => if edit unconfirmed.get(who) is some(last) { last.is_out = true }
      [_, "is", "behind,", _, _, _, who, "yet"]
        | [who, "got", "no", "answer", ..] => if edit unconfirmed.get(who) is some(last) {
          last.is_out = false
        }
      [_, "confirms", "to", who, ..] => expect unconfirmed.swap_remove(who) is not none
      else => {}
    }
  }

  expect due is none and not unconfirmed.any((_, last) => last.is_out)
}
