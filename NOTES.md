# Notes

## Open questions about the spec
None.

## Rules that must always hold
"I" is an organizer. README.md says what counts as having seen an edit, and what clears one.

1. I never go back. Once an edit has been confirmed to me or I've seen it, every program and every
   lookup of its talk gives me that edit or a later one, and no answer says that an older one
   stands. A warning that an older edit was overruled isn't going back.
2. My new edit replaces whatever I had written or seen of that talk, and clears it. A late or
   repeated copy of an old edit never undoes it.
3. An answer tells me what its replica had when it answered, however late it arrives. A read has the
   whole program and all of the warnings. A confirmation or a lookup has my talk, with just that
   talk's warnings.
4. A replica that's behind my token catches up first, or tells me that it can't serve me yet. One
   that isn't behind answers me at once. A refusal of an earlier attempt never ends my retry.
5. A confirmed edit is never forgotten, whichever replicas crash.
6. Once the network settles, every replica has the same program and the same warnings.
7. The edit that's confirmed to me is the one that I asked for, and I'm never shown one that nobody
   asked for.
8. No edit is overruled in silence. Whatever was lost, repeated or crashed, each edit that a replica
   holds either stands there, has been cleared, or is warned of, and only one of these.
9. Unless the run is quiet, I'm told of each edit that I ask for that it was confirmed, turned away,
   unanswered or abandoned. One that was confirmed to me is never called abandoned.
10. A replica that has crashed is silent until it restarts. What it had sent may still arrive.
11. A comment at the end of a line, the invisible characters that README.md lists, and the kind of
    space between words never change a run.

## Other rules that a user would notice

**Edits**
- The simulated clocks are exact, and each request line takes 1ms before it's sent. So two edits in
  a script never tie.
- An edit that was refused or unanswered may still take effect. Only its confirmation may have been
  lost, or a copy that was sent again may be served after the refusal.
- Canceling a talk that doesn't exist is an edit like any other.

**Seeing and clearing**
- An edit that has been cleared stays cleared, even if the edit that cleared it is overruled in turn.
- An organizer who has seen an edit clears it with any later edit of that talk, even if their first
  one was lost.
- Organizers see their answers even when `--show quiet` doesn't print them.

**Tokens and catching up**
- One disk is enough to confirm an edit. If that replica crashes before passing it on, everyone
  whose token covers it, even from a read, is refused everywhere until it restarts.
- An edit that two replicas accept separately may be counted under both. So a replica that has it
  from only one of them can be behind a token.
- A restart may begin a replica's turns of pulls again. So one that keeps restarting may only ever
  ask its first peer, until a token or `settle` makes it catch up.

**Requests**
- A request is sent again about every half second, and the organizer gives up after 3 seconds. An
  answer that comes after that is ignored, unless they're retrying the request.
- A retry gives the replica its full time to catch up.
- An abandoned read or lookup gets no line. Abandoning adds nothing to the totals of requests, and a
  late answer to an abandoned request is ignored.

**Faults**
- A cut link or a crashed replica loses what arrives meanwhile, whenever it was sent.
- Organizers don't crash, and their links to replicas can't be cut.
- Crashing a replica that's down, or restarting one that's up, does nothing.
- `settle` waits for every delayed message, and then 3.8 seconds and one more for each replica.

**Scripts**
- A script has to be UTF-8 throughout, even in its comments.
- A line with nothing on it but the joiners U+200C and U+200D is blank.
- The limit of 7 days is on each time in a script, and not on their sum.
- `--steps` doesn't count the three lines that make a random script's network rough, at its start
  and after each `settle`.
