// What travels over the network. Replicas and sessions are known by their positions in the cluster.
import ./booking { books }
import ./journal { Batch, has_edit }
import ./program { Edit, Program }
import ./token { Token }
import ./warnings { Warnings, are_due, stands, warns_of }

pub type Action = view | look_up(talk: Text) | change(Edit)

// `number` tells a session's requests apart, and `retries` tells the attempts at one request apart.
// A device that sends a request again during an attempt keeps both.
pub data Request { session: Size, number: Int, retries: Int = 0, token: Token, action: Action }

// Whether these are attempts at the same request.
pub fn Request.is_same_as(self, other: Request) -> Bool {
  claim result == (self == Request { ..other, retries: @retries })

  @session == other.session
    and @number == other.number
    and @token == other.token
    and @action == other.action
}

// `later` is the edit that stands, if the replica's program doesn't have the talk as it was asked.
// `standing` is none if the replica holds no edit of the talk. A lookup and a confirmation only
// have the warnings about their own talk.
pub type Answer =
  | shown(Program, Warnings)
  | looked_up(talk: Text, standing: Edit?, Warnings)
  | confirmed(Edit, later: Edit?, Warnings)

pub fn Answer.warnings(self) -> read Warnings {
  match self {
    :shown(_, warnings) | :looked_up(_, _, warnings) | :confirmed(_, _, warnings) => warnings
  }
}

// Whether a replica with these logs would give this answer's warnings, and holds all that it names.
pub spec fn is_answer_from(answer: Answer, logs: [List<Edit>]) -> Bool {
  opaque
  match answer {
    :shown(program, warnings) => are_due(warnings, none, logs) and every change: Edit {
      stands(change, logs) == (program.latest.get(change.talk) == change)
    }
    :looked_up(talk, standing, warnings) => are_due(warnings, talk, logs) and every change: Edit {
      (standing == change) == (change.talk == talk and stands(change, logs))
    }
    :confirmed(made, later, warnings) => are_due(warnings, made.talk, logs)
      and has_edit(logs, made)
      and if later is some(standing) { has_edit(logs, standing) } else { true }
  }
}

// Whether an organizer who gets this answer has seen this edit. A program has its cancellations.
pub spec fn names(answer: Answer, change: Edit) -> Bool {
  match answer {
    :shown(program, warnings) =>
      program.latest.get(change.talk) == change or warns_of(warnings, change)
    :looked_up(_, standing, warnings) | :confirmed(_, standing, warnings) =>
      standing == change or warns_of(warnings, change)
  }
}

pub proof fn answers_name_only_what_is_held(answer: Answer, logs: [List<Edit>]) {
  require is_answer_from(answer, logs)
  claim every change: Edit {
    if names(answer, change) { has_edit(logs, change) }
  }
}

// Whether a double booking in the answer says that this edit stands.
pub spec fn double_books(answer: Answer, change: Edit) -> Bool {
  match answer {
    :shown(_, warnings)
      | :looked_up(_, _, warnings)
      | :confirmed(_, _, warnings) => any _, booking in warnings.double_booked {
        books(booking, change)
      }
  }
}

pub proof fn answers_double_book_only_what_stands(answer: Answer, logs: [List<Edit>]) {
  require is_answer_from(answer, logs)
  claim every change: Edit {
    if double_books(answer, change) { stands(change, logs) }
  }
}

// An answer can be large, so its copies on the network share it.
pub type Outcome = served(Frozen<Answer>, Token) | not_yet

// A reply repeats its request, so that it can't be taken for the reply to another.
pub data Reply { request: Request, outcome: Outcome }

pub type Message =
  | request(to: Size, Request)
  | reply(from: Size, Reply)
  | pull(from: Size, to: Size, Token)  // Asks a peer for the edits that this token doesn't cover.
  | batch(from: Size, to: Size, Batch)

// The replica that sent a message, or none if an organizer did.
pub spec fn sender(message: Message) -> Size? {
  match message {
    :request(_, _) => none
    :reply(from, _) | :pull(from, _, _) | :batch(from, _, _) => from
  }
}
