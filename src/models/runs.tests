// What the models share.
import ../cluster { Cluster }
import ../program { Edit }
import ../script { Ask, Script, Step }

// The edits that a token such as "hall:2 cafe:1" counts.
pub fn counted_by(token: Str, replicas: [Text], cluster: Cluster) -> List<Edit> {
  var edits = List<Edit>()
  for part in token.words() {
    (name, count) = part.cut(':')
    origin = replicas.find_where(replica => replica == name) else panic("a token names replicas")
    log = cluster.nodes[origin].replica.journal.logs[origin]
    edits.extend(log[..count?.to_int() else panic("a token has counts")])
  }

  edits
}

// Random scripts have no lookups, so this turns three reads in four into one.
pub fn with_lookups(generated: Script) -> Script {
  talks = ["keynote", "panel", "workshop"]
  steps = List.filled_by(generated.steps.size, at => {
    step = generated.steps[at]
    if step is :ask(ask) and ask.deed is :view and talks.get(at % 4) is some(talk) {
      Step.ask(Ask { ..ask, deed: :look_up(talk) })
    } else {
      step
    }
  })

  Script { ..generated, steps }
}
