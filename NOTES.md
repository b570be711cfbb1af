# Notes

## Open questions about the spec
None.

## Rules that must always hold
1. I always see my confirmed edits, or later edits that replaced them.
2. I'm never shown an older program than one I've already read.
3. A replica that's behind my token catches up first, or tells me that it can't serve me yet. One
   that isn't behind answers me at once. A refusal of an earlier attempt never ends my retry.
4. My new edit replaces whatever I had written or seen for that talk, and a late or repeated copy
   of an old edit never undoes it.
5. A confirmed edit is never forgotten, whichever replicas crash.
6. Once the network settles, every replica shows the same program.
7. The edit that's confirmed to me is the one that I asked for, and I'm never shown one that nobody
   asked for.
8. A replica that has crashed is silent until it restarts. What it had sent may still arrive.
9. What a confirmation tells me about my talk is what that replica's program had when it answered.
10. Once I've been told of a later edit, I'm never shown an older one, and my next edit of that talk
    replaces it.
11. Adding a comment to the end of a line never changes a run.
12. No edit is overruled in silence. Whatever was lost, repeated or crashed, each edit that a
    replica holds either stands there, has been cleared, or is warned of, and only one of these.
13. An answer's warnings are just those that its replica had when it answered. Once the network
    settles, every replica has the same ones.
14. Once a warning has named an edit to me, I'm never shown a program that's older than that edit,
    and my next edit of that talk replaces and clears it.
15. A lookup tells me what that replica had for my talk when it answered, with just that talk's
    warnings.
16. A lookup never gives me an older edit of the talk than one that was confirmed or shown to me,
    and nothing that I'm shown afterwards has an older one.
17. The invisible characters that README.md lists, and the kind of space between words, never change
    a run.
18. Unless the run is quiet, I'm told of each edit that I ask for that it was confirmed, turned away,
    unanswered or abandoned. One that was confirmed to me is never called abandoned.

## Other rules that a user would notice
- The later of two edits is the one that was made later, by its device's clock, whichever reaches a
  replica first. An edit always counts as later than whatever its organizer had written or seen,
  however wrong that clock is. The simulated clocks are exact.
- An edit that was refused or unanswered may still take effect. Only its confirmation may have been
  lost, or a copy that was sent again may be served after the refusal.
- One disk is enough to confirm an edit. If that replica crashes before passing it on, everyone
  whose token covers it, even from a read, is refused everywhere until it restarts.
- Two talks in one slot are warned of, but aren't refused. A slot is text that replicas only
  compare, and only edits of the same talk compete.
- An edit that has been cleared stays cleared, even if the edit that cleared it is overruled in turn.
- An organizer who has seen an edit clears it with any later edit of that talk, even if their first
  one was lost.
- A lookup counts as seeing the edit that it gives, even a cancellation, and each edit that its
  warnings name, even of another talk. It shows nothing else, though its token covers all that the
  replica held.
- A warning that an edit was overruled doesn't count as showing me an older edit.
- `--show quiet` doesn't change what organizers have seen.
- An edit waits for a replica to catch up, just as a read does.
- A confirmation's token covers all that the replica held, and not just the organizer's own edit.
- A confirmation that's slow to arrive tells of the program as it was when it was sent.
- An edit that two replicas accept separately may be counted under both. So a replica that has it
  from only one of them can be behind a token.
- A restart may begin a replica's turns of pulls again. So one that keeps restarting may only ever
  ask its first peer, until a token or `settle` makes it catch up.
- A request is sent again about every half second, and the organizer gives up after 3 seconds. An
  answer that comes after that is ignored, unless they're retrying the request.
- A retry gives the replica its full time to catch up.
- An abandoned read or lookup gets no line. Abandoning adds nothing to the totals of requests, and a
  late answer to an abandoned request is ignored.
- Organizers don't crash or lose their tokens. Cut links are only between replicas.
- A cut link or a crashed replica loses what arrives meanwhile, whenever it was sent.
- A script has to be UTF-8 throughout, even in its comments.
- The joiners U+200C and U+200D are kept in a word, but a line with nothing else on it is blank.
- Each request line takes 1ms before it's sent, so two edits in a script never tie.
- Canceling a talk that doesn't exist is an edit like any other. Crashing a replica that's down, or
  restarting one that's up, does nothing.
- `settle` waits for every delayed message, and then 3.8 seconds and one more for each replica.
- The limit of 7 days is on each time in a script, and not on their sum. A run's real time grows
  with its simulated time.
- `--steps` doesn't count the three lines that make a random script's network rough, at its start
  and after each `settle`.
