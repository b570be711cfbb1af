// What travels over the network. Replicas and sessions are known by their positions in the cluster.
import ./journal { Batch }
import ./program { Edit, Program }
import ./token { Token }

pub type Action = view | change(Edit)

// `number` tells a session's requests apart. A request that's sent again keeps its number.
pub data Request { session: Size, number: Int, token: Token, action: Action }

pub type Answer = shown(Program) | confirmed(Edit)
pub type Outcome = served(Answer, Token) | not_yet

// A reply repeats its request, so that it can't be taken for the reply to another.
pub data Reply { request: Request, outcome: Outcome }

pub type Message =
  | request(to: Size, Request)
  | reply(from: Size, Reply)
  | pull(from: Size, to: Size, Token)  // Asks a peer for the edits that this token doesn't cover.
  | batch(from: Size, to: Size, Batch)

// The replica that sent a message, or none if an organizer did.
pub spec fn sender(message: Message) -> Size? {
  match message {
    :request(_, _) => none
    :reply(from, _) | :pull(from, _, _) | :batch(from, _, _) => from
  }
}
