// What tokens and messages mean, for proofs. A history is the true log of each replica: all the
// edits that it has accepted from organizers. Other replicas hold the start of that log.
import ./journal { extends, holds, is_part_of }
import ./message { Message, Reply, is_answer_from }
import ./program { Edit, Program, shows }
import ./token { Token }

pub spec fn stands_for(token: Token, change: Edit, history: [List<Edit>]) -> Bool {
  any origin in 0..history.size {
    any at in 0..history[origin].size { at < token.count(origin) and history[origin][at] == change }
  }
}

// The logs of a replica that holds just what the token stands for.
pub spec fn counted(token: Token, history: [List<Edit>]) -> [List<Edit>] {
  opaque

  claim extends(history, result)
  claim every origin, log in result { log.size == min(token.count(origin), history[origin].size) }

  range_list(0, history.size)
    .map(origin => copy history[origin][..min(token.count(origin), history[origin].size)])
}

// Any replica that holds what a token stands for finds the same edits under it.
pub proof fn counted_stays(token: Token, earlier: [List<Edit>], later: [List<Edit>]) {
  require extends(later, earlier), holds(earlier, token)
  claim identical(counted(token, later), counted(token, earlier))
}

// Whether the program is the latest of just the edits that the token stands for.
pub spec fn reflects(program: Program, token: Token, history: [List<Edit>]) -> Bool {
  (every origin in 0..history.size {
    token.count(origin) <= history[origin].size
      and every at in 0..token.count(origin) { shows(program, history[origin][at]) }
  }) and every _, winner in program.latest { stands_for(token, winner, history) }
}

// Whether this is the edit of its talk that wins, among those that the token stands for.
pub spec fn is_latest(winner: Edit, token: Token, history: [List<Edit>]) -> Bool {
  stands_for(token, winner, history) and every other: Edit {
    if other.talk == winner.talk and stands_for(token, other, history) {
      other == winner or winner.replaces(other)
    }
  }
}

// A served request's token only moves forward, counts only edits that exist, and stands for what
// the organizer is told. A confirmation names the talk's latest edit, just if its slot differs.
// A lookup always does, unless there's none. The warnings are those of the edits that the token
// stands for.
pub spec fn is_true_reply(reply: Reply, history: [List<Edit>]) -> Bool {
  :served(answer, token) = reply.outcome else return true
  (every origin in 0..history.size { token.count(origin) >= reply.request.token.count(origin) })
    and holds(history, token)
    and is_answer_from(answer.value, counted(token, history))
    and match answer {
      :shown(program, _) => reply.request.action is :view and reflects(program, token, history)
      :looked_up(talk, standing, _) => reply.request.action == :look_up(talk)
        and if standing is some(winner) {
          winner.talk == talk and is_latest(winner, token, history)
        } else {
          every change: Edit {
            change.talk != talk or not stands_for(token, change, history)
          }
        }
      :confirmed(change, later, _) => reply.request.action == :change(change)
        and stands_for(token, change, history)
        and any winner: Edit {
          is_latest(winner, token, history)
            and winner.talk == change.talk
            and if winner.slot == change.slot { later is none } else { later == winner }
        }
    }
}

pub spec fn is_true(message: Message, history: [List<Edit>]) -> Bool {
  match message {
    :request(_, request) => holds(history, request.token)
    :pull(_, _, _) => true
    :reply(_, reply) => is_true_reply(reply, history)
    :batch(_, _, batch) => is_part_of(batch, history)
  }
}

pub spec fn are_true(messages: [Message], history: [List<Edit>]) -> Bool {
  every message in messages { is_true(message, history) }
}

pub proof fn token_keeps_its_meaning(
  token: Token,
  change: Edit,
  earlier: [List<Edit>],
  later: [List<Edit>],
) {
  require extends(later, earlier), stands_for(token, change, earlier)
  claim stands_for(token, change, later)
}

// This is why a message can be delayed or repeated for any length of time.
pub proof fn message_stays_true(message: Message, earlier: [List<Edit>], later: [List<Edit>]) {
  require extends(later, earlier), is_true(message, earlier)
  claim is_true(message, later)

  if message is :reply(_, reply) and reply.outcome is :served(_, token) {
    counted_stays(token, earlier, later)
  }
}

pub proof fn messages_stay_true(messages: [Message], earlier: [List<Edit>], later: [List<Edit>]) {
  require extends(later, earlier), are_true(messages, earlier)
  claim are_true(messages, later)

  // Each one stays true by itself, since logs only grow.
  prove every message in messages { is_true(message, later) } by {
    // The prover can do without this, but it's the reason.
    message_stays_true(message, earlier, later)
  }
}
