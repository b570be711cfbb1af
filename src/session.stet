// The rules that an organizer's device follows. It carries the token, dates the edits, and has one
// request out at a time.
import ./journal { Logs, holds }
import ./message { Action, Answer, Reply, Request, is_answer_from, names }
import ./program { Edit, EditFields, clears }
import ./sightings { Sightings, carries, follows }
import ./token { Token }
import ./warnings { is_cleared }

// How long a session waits before it sends a request again.
const resend_interval = 500ms

// How long a session keeps trying one replica.
pub const patience = 3s

pub data Attempt { replica: Size, resend_at: Duration, deadline: Duration }

pub type Session {
  pub readonly id: Size,
  pub readonly organizer: Text,
  pub readonly token: Token = Token {},

  // The latest request, until it's served. It's kept after a failed attempt, so it can be retried.
  pub readonly unserved: Request? = none,
  pub readonly attempt: Attempt? = none,
  requests_made: Int = 0,

  // The time of the newest edit that the organizer has made or seen.
  pub readonly newest_time: Int = 0,
  pub readonly sightings: Sightings = Sightings(),

  // Every edit that was confirmed to the organizer, or that an answer has named to them: in a
  // program, a lookup, a confirmation or a warning.
  pub readonly known: ProofOnly<List<Edit>> = proof_only([]),
}
  claim if @unserved is some(request) { request.session == @id and request.token == @token }
  claim if @unserved is some(request) and request.action is :change(made) {
    made.organizer == @organizer
      and made.time <= @newest_time
      and carries(made, @sightings)
      and every earlier in @known { made.replaces(earlier) }
  }
  claim every change in @known { change.time <= @newest_time }
  claim every change in @sightings.edits { @known.has(change) }
  claim @newest_time >= 0
  claim every method { @newest_time >= old @newest_time }

  // Only an edit that's made or seen moves that time on, so the next one isn't dated needlessly
  // late.
  claim every method {
    @newest_time == old @newest_time
      or (any change in @known { change.time == @newest_time })
      or (@unserved is some(request)
        and request.action is :change(made)
        and made.time == @newest_time)
  }
  claim every method { @id == old @id and @organizer == old @organizer }

pub fn Session.new(id: Size, organizer: Str) -> Session {
  claim result.newest_time == 0

  Session { id, organizer }
}

// An edit is dated by the clock, unless its organizer has made or seen one that's dated no earlier.
// Any later date would let it outrank someone else's edit that was really made after it.
pub spec fn is_dated_fairly(made: Edit, session: Session, now: Duration) -> Bool {
  made.time == if now.ms() > session.newest_time { now.ms() } else { session.newest_time + 1 }
}

// The edit clears each edit of its talk that was seen, unless the last answer's logs had cleared it
// already. It doesn't pass off any other as seen.
pub spec fn clears_what_was_seen(made: Edit, sightings: Sightings) -> Bool {
  (every change in sightings.edits {
    change.talk != made.talk or clears(made, change) or is_cleared(change, sightings.logs)
  })
    and every stamp in made.seen {
      any change in sightings.edits { change.talk == made.talk and change.stamp() == stamp }
    }
}

// The edit that a new request would abandon, whether it's still out, turned away or unanswered.
pub fn Session.unconfirmed_edit(self) -> Edit? {
  claim every made: Edit {
    (result == made) == (@unserved is some(request) and request.action == :change(made))
  }

  // It's never one that was confirmed, or that any answer has named.
  claim if result is some(made) { not @known.has(made) }

  :change(made) = (try @unserved).action else return none
  made
}

// Starts a request, and stops waiting for any earlier one.
pub fn Session.view(edit self, replica: Size, now: Duration) -> Request {
  claim result.action is :view and @unserved == result

  @start(:view, replica, now)
}

pub fn Session.look_up(edit self, talk: Str, replica: Size, now: Duration) -> Request {
  claim result.action is :look_up(asked) and asked == talk and @unserved == result

  @start(:look_up(talk), replica, now)
}

pub fn Session.change(edit self, talk: Str, slot: Text?, replica: Size, now: Duration) -> Request {
  // The edit is the one that was asked for, and has its true date.
  claim result.action is :change(made)
    and made.talk == talk
    and made.slot == slot
    and made.organizer == @organizer
    and is_dated_fairly(made, old self, now)
  claim @unserved == result

  // The edit replaces all that the organizer has made or seen, whatever the clock says.
  claim result.action is :change(made)
    and made.time > old @newest_time
    and made.time == @newest_time
    and every earlier in @known { made.replaces(earlier) }

  claim result.action is :change(made) and clears_what_was_seen(made, @sightings)

  @newest_time = max(now.ms(), @newest_time + 1)
  seen = Frozen.of(@sightings.of_talk(talk))
  made = Frozen.of(EditFields { time: @newest_time, organizer: @organizer, talk, slot, seen })
  @start(:change(made), replica, now)
}

fn Session.start(edit self, take action: Action, replica: Size, now: Duration) -> Request {
  proved require if action is :change(made) {
    made.organizer == @organizer
      and made.time <= @newest_time
      and carries(made, @sightings)
      and every earlier in @known { made.replaces(earlier) }
  }

  @requests_made += 1
  request = Request { session: @id, number: @requests_made, token: @token, action }
  @unserved = request
  @attempt = new_attempt(replica, now)
  request
}

// Tries the latest request again, at any replica. Returns none if it has been served. An edit keeps
// its time, so it does no harm if the first attempt got through as well.
pub fn Session.retry(edit self, replica: Size, now: Duration) -> Request? {
  claim @unserved == result
  claim if old @unserved is some(earlier) {
    result is some(request) and request.is_same_as(earlier) and request.retries > earlier.retries
  } else {
    result is none
  }

  var request = try @unserved
  request.retries += 1
  @unserved = request
  @attempt = new_attempt(replica, now)
  request
}

fn new_attempt(replica: Size, now: Duration) -> Attempt {
  Attempt { replica, resend_at: now + resend_interval, deadline: now + patience }
}

// An answer is good whichever attempt it was sent for. A refusal only speaks for its own, since the
// organizer may have walked to another replica, or this one may have caught up.
pub spec fn is_waiting_for(session: Session, reply: Reply) -> Bool {
  session.attempt is not none and session.unserved is some(request) and match reply.outcome {
    :served(_, _) => reply.request.is_same_as(request)
    :not_yet => reply.request == request
  }
}

// Whether what has been seen has grown by just what the answer names.
pub spec fn has_seen(sightings: Sightings, before: Sightings, answer: Answer) -> Bool {
  every change: Edit {
    sightings.edits.has(change) == (before.edits.has(change) or names(answer, change))
  }
}

// Returns whether the reply ends the attempt, and so is passed on to the organizer.
// `logs` are those that an answer came from.
pub fn Session.receive(edit self, reply: Reply, logs: ProofOnly<Logs>) -> Bool {
  proved require if is_waiting_for(self, reply) and reply.outcome is :served(answer, token) {
    is_answer_from(answer.value, logs) and follows(logs, @sightings.logs) and holds(logs, token)
  }

  proved require if reply.outcome is :served(:confirmed(made, _, _), _) {
    reply.request.action == :change(made)
  }

  claim result == is_waiting_for(old self, reply)
  claim if result and reply.outcome is :served(answer, token) {
    reply.request.token == old @token
      and @unserved is none
      and @token == token
      and (old @known).is_prefix_of(@known)
      and (every change: Edit {
        @known.has(change)
          == ((old @known).has(change)
            or names(answer.value, change)
            or (answer is :confirmed(made, _, _) and made == change))
      })
      and has_seen(@sightings, old @sightings, answer.value)
      and identical(@sightings.logs, logs)
  } else {
    @token == old @token
      and @known == old @known
      and @unserved == old @unserved
      and identical(@sightings, old @sightings)
  }

  request = @unserved else return false
  if @attempt is none or not reply.request.is_same_as(request) { return false }

  match reply.outcome {
    :not_yet => if reply.request.retries != request.retries { return false }
    :served(answer, token) => {
      @unserved = none
      @token = token
      named = @sightings.note(answer.value, token, logs)
      for change in named { @newest_time = max(@newest_time, change.time) }
      @known = proof_only(@known + named)
      if answer is :confirmed(made, _, _) { @known = proof_only(@known + [made]) }
    }
  }

  @attempt = none
  true
}

pub type Timeout = resend(replica: Size, Request) | give_up(replica: Size)

pub fn Session.tick(edit self, now: Duration) -> Timeout? {
  claim @unserved == old @unserved
  claim if result is some(:resend(_, request)) { @unserved == request }

  attempt = try @attempt
  if now >= attempt.deadline {
    @attempt = none
    return :give_up(attempt.replica)
  }

  if now < attempt.resend_at { return none }
  @attempt = Attempt { ..attempt, resend_at: now + resend_interval }
  :resend(attempt.replica, @unserved else panic("an attempt has a request"))
}
