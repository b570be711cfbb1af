# Program Session Consistency Gateway

This program simulates a conference whose organizers walk between venues, reading and editing the
program of talks. Each venue has its own copy of that program, called a *replica*. Replicas pass
edits to one another, but they lag, messages are lost, delayed and repeated, and replicas crash. You
write a script of requests and faults, and the run shows how the replicas keep three promises:

- Organizers always see their own confirmed edits, or later ones that replaced them.
- They're never shown an older program than one that they've already read.
- Once the network settles, all replicas agree, and no confirmed edit has been forgotten.

To make that possible, each organizer carries a *token*, which goes out with every request and comes
back updated. It has a count for each replica. `[hall:2 annex:1]` stands for the first two edits
that the hall accepted, and the annex's first. A replica only answers if it holds all of those.

When two edits of a talk compete, the later one wins, or *stands*. An answer can come with
*warnings*, which say that two talks share a slot, or that an edit was overruled by someone who
hadn't seen it.

## Running it

Build the program, and play the example:

    stet build
    tmp/main run examples/walk.txt

This is its script:

    # Ann edits at the hall, and then walks to an annex that's cut off.
    replicas hall annex
    cut hall annex
    ann at hall schedules keynote 09:00 Auditorium
    bob at annex reads
    ann at annex reads

    # The hall crashes and comes back, and the link is mended.
    crash hall
    restart hall
    mend hall annex
    ann at annex retries

And this is its whole output:

       0.000s  cut hall annex
       0.001s  ann at hall schedules keynote 09:00 Auditorium
       0.021s    hall confirms to ann that keynote is at 09:00 Auditorium, token [hall:1]
       0.022s  bob at annex reads
       0.042s    annex shows bob the program, token []
                   no talks
       0.043s  ann at annex reads
       0.910s    annex is behind, and can't serve ann yet
       0.910s  crash hall
       0.910s  restart hall
       0.910s  mend hall annex
       0.911s  ann at annex retries
       0.951s    annex shows ann the program, token [hall:1]
                   09:00 Auditorium: keynote (by ann)
       0.951s  settle
       6.751s    every replica agrees on the program
                   09:00 Auditorium: keynote (by ann)
    Requests: 1 confirmed, 2 read, 1 turned away, 0 unanswered.
    Messages: 22 delivered, 2 lost. Crashes: 1.
    Every promise was kept.

The annex answers Bob, whose token is empty. Ann's token counts her edit, so the annex turns her
away until it has caught up with the hall.

You can also see the messages behind a run, or have a script made up for you, full of faults:

    tmp/main run examples/walk.txt --show messages
    tmp/main random --seed 7
    tmp/main random --replicas 5 --steps 100000 --show quiet
    tmp/main generate --seed 7 | tmp/main run - --seed 7  # the same run as `random --seed 7`

Time is simulated, and the same script and seed always give the same run. Every run ends by letting
the network settle, and is checked by an audit as it's played. The exit code is 1 if the audit finds
a broken promise, and 2 for a wrong option or script.

## Scripts

Names are single words. A line that begins with `#` is a comment. So is the rest of a line, from a
`#` that stands alone as a word. A longer word is ordinary, so `Room #3` is a slot, but a replica's
name can't begin with `#`.

A script is read as if the invisible characters U+00AD, U+200B, U+200E, U+200F, U+2060 and U+FEFF
weren't there, and as if any Unicode white space within a line were a plain space. Only LF or CR LF
ends a line. Every other character is kept, so names that merely look alike are still different,
such as `ann` with a Latin `a` and with a Cyrillic one.

| Line | What it does |
|-|-|
| `replicas hall annex` | Names the replicas. It comes first. |
| `ann at hall reads` | Asks for the program. |
| `ann at hall looks up keynote` | Asks about just one talk. |
| `ann at hall schedules keynote 09:00 Room A` | Adds or moves a talk. The rest of the line is its slot. |
| `ann at hall cancels keynote` | Takes a talk off the program. |
| `ann at annex retries` | Tries Ann's last request again, if it wasn't served. |
| `ann at hall reads &` | With `&`, the script goes on without waiting for the request to end. |
| `crash hall`, `restart hall` | Stops a replica, or starts it from its disk. |
| `cut hall annex`, `mend hall annex` | Breaks or repairs the link between two replicas. |
| `lose 20%`, `repeat 10%` | Sets how many messages are lost, or come twice. Both start at 0%. |
| `delay 2s`, `delay 5ms to 2s` | Sets how long messages take. It starts at 10ms. |
| `wait 2s` | Lets time pass. |
| `settle` | Ends every fault, restarts every replica, waits, and checks that they agree. |

## The order of a program

A program's lines are sorted as text, except that where two lines both come to a run of the digits 0
to 9, the runs compare as numbers. So `9:00` is before `10:00`, and `Room 2` before `Room 10`. Lines
that then tie are sorted as text. Warnings are sorted in the same way, but the talks within one are
sorted as text.

Slots are still just text. `9:00` and `09:00` are different slots, and `2pm` or `Tuesday` isn't
understood.

## Abandoned edits

An organizer has one request at a time. If a new read, lookup or edit takes the place of an edit
that's still out, was turned away or went unanswered, the run says so, unless it's quiet:

       0.001s  ann at hall schedules keynote 09:00 &
       0.002s  ann at annex schedules panel 10:00
       0.002s    ann abandons an unconfirmed edit: keynote at 09:00

That edit can't be retried afterwards, and may still take effect. `retries` abandons nothing.

## Warnings

There are two kinds of warning, which are printed below an answer:

    ! double-booked: 10:00 Auditorium has keynote (by bob), panel (by cy)
    ! overruled unseen: demos canceled (by dee)
    ! overruled unseen: keynote at 09:00 Auditorium (by ann)

**Double-booked** means that two or more talks stand in slots with exactly the same text. The
warning lasts until all but one have been moved or canceled.

**Overruled unseen** means that the replica holds a later edit of the talk, and that no later one
has cleared this one. A later edit clears it if it's by the same organizer, if it asks for the same
slot or both cancel, or if its organizer had seen this edit when they first asked for theirs.

An organizer has seen an edit once an answer to them has named it: in a program, in a lookup, as
the later edit in a confirmation, or in a warning. A read also shows them each cancellation that
stands. A token, an answer that was lost or ignored, and what `settle` prints don't count.

Reading alone clears nothing. To clear a warning, see it and then edit that talk, even if only to
put it where it already is. Here Bob overrules Ann without knowing, is told so, and insists:

       0.001s  ann at hall schedules keynote 09:00 Auditorium
       0.021s    hall confirms to ann that keynote is at 09:00 Auditorium, token [hall:1]
       0.022s  bob at hall schedules keynote 10:00 Auditorium
       0.042s    hall confirms to bob that keynote is at 10:00 Auditorium, token [hall:2]
                   ! overruled unseen: keynote at 09:00 Auditorium (by ann)
       0.043s  bob at hall schedules keynote 10:00 Auditorium
       0.063s    hall confirms to bob that keynote is at 10:00 Auditorium, token [hall:3]

Two organizers who do that at once may cause a new warning.

A read has all of the replica's warnings, and so does the program at each `settle`. A confirmation
or a lookup has its own talk's overruled edits, and the double booking of the slot where that talk
now stands. A warning isn't a refusal: the later edit still wins, and the exit code stays 0.
`--show quiet` prints none.

## Lookups

`cy at hall looks up keynote` takes exactly one talk, whose name has to match exactly. It gets one
of these answers, and then that talk's warnings:

    hall tells cy that keynote is at 10:00 Auditorium (by bob), token [hall:2]
    hall tells cy that keynote is canceled (by bob), token [hall:2]
    hall tells cy that it has no talk named keynote, token [hall:2]

The name in parentheses is whoever made the edit that stands. The last form isn't an error, and
means that this replica holds no edit of the talk.

A lookup is served as a read is, brings back the same token, and counts as `read` in the totals.
Looking a talk up before moving it is as good as reading it in the program. `random` and `generate`
make no lookups.

## Limits

- A `wait` or a `delay` can be at most 7 days.
- There can be at most 1,000 replicas, in a script or by `--replicas`.
- `--steps` can be at most 1,000,000.

The options have these limits for both `random` and `generate`. Anything more is refused with exit
code 2 before anything is played, and the message names the line or the option.

## Costs

These figures are for quiet runs, and the times depend on the machine. A run's real time grows with
its simulated time, and its memory grows with its edits, since logs are never trimmed. A read takes
time for each talk, even a canceled one, but not for the talks' pasts. A run that's near several
limits at once can be very slow.

- A million random steps take under 10 seconds with four talks, and under 30 with 300.
- A few organizers can schedule 100,000 talks on two replicas in a second or two and under 1 GB,
  even in one slot.
- A random run on 1,000 replicas takes about 160 MB and up to half a minute. Memory grows with the
  square of their number.
- `delay 7d` and then `wait 7d` take about 330 MB on three replicas, since every message on its way
  is kept.

These runs are costly:

- Scheduling 100,000 talks spread over 20 replicas took 2.7 GB.
- On two replicas, 100 organizers who put 100,000 talks in the same few slots took 8 seconds and
  4 GB, since each organizer's device remembers the talks that it has been warned of.
- 10,000 organizers who each moved the keynote once, to a slot of their own, took 34 seconds and
  8.2 GB.
- Cy watched 1,100 organizers schedule the panel in a double booking, by looking up the other talk,
  and then watched Bob do so 50,000 times. Cy's next 1,000 edits of the panel, each with `&`, took
  2.5 GB. With 900 organizers, the run took 111 MB.

## How it works

- **A replica** sends back a token for all that it holds, with every kind of answer. If it's behind
  a request's token, even an edit's, it asks its peers, and says "not yet" if it's still behind after
  about 0.8s. It also asks one peer for news each second (src/token.stet, src/replica.stet).
- **A crash** keeps the replica's edits and its program, and loses the requests that were waiting.
  An edit is saved before it's confirmed.
- **The later of two edits of a talk wins.** The organizer's device dates each edit, so a late or
  repeated copy can't jump ahead of a newer one (src/session.stet, src/program.stet).
- **A confirmation** says so if the replica's program has the talk otherwise than was asked, and
  names who made the edit that stands. It still counts as confirmed, and the organizer has then seen
  that edit, as if they had read it. For a cancellation, the halves are `was canceled` and
  `it's now canceled (by bob)`.

      annex confirms to ann that keynote was at 09:00, but it's now at 10:00 (by bob), token [annex:2]

- **An edit says what its organizer had seen** of that talk (src/sightings.stet). So warnings follow
  from the edits that a replica holds, and need no messages of their own. src/warnings.stet defines
  them, and a replica keeps them up to date as edits arrive (src/dispute.stet, src/booking.stet).

src/cluster.stet joins those to the network, and has the proofs about the whole system.
src/simulation.stet plays a script on it, and src/audit.stet checks the run.

## What's proved

These hold for any number of replicas and organizers, any crashes, and any loss, delay or repeating
of messages. They assume that a disk never fails or tears a write, that a replica never crashes
partway through handling a message, that no message is altered, and that no organizer loses their
token. They say nothing of a call that panics. Indexes, arithmetic and a few assumptions, such as
that a replica's number exists, are checked at run time.

**Edits**
- An edit has the talk, the slot and the organizer that were asked for, and it's the one that's
  confirmed. No replica holds or shows an edit that nobody asked for.
- Of two edits of a talk, the one with the later date stands. On a tie, the organizers' names
  decide. No replica ever goes back to an older edit.
- An edit is dated by its device's clock. If its organizer has made or seen an edit with that date
  or a later one, it's dated just after the newest of those instead. So it replaces all that they
  had made or seen of that talk, even if their clock is wrong.
- A replica that's asked for an edit that it already has doesn't count it again.
- The edit that a device gives as unconfirmed is just that of its latest request, if that hasn't
  been served. It's never one that was confirmed.

**What organizers are told**
- A program has every edit that was confirmed to that organizer or that they had seen, or else a
  later edit of that talk.
- A lookup gives the edit of the asked talk that stood at that replica when it answered. It says
  that there's no such talk only if the replica held no edit of it.
- A confirmation has the talk as the replica's program did when it answered. It names a later edit
  if that program had the talk otherwise than was asked, and only then.
- Once an edit has been confirmed to an organizer or seen by them, no lookup, confirmation or double
  booking tells them that an older one stands, and no lookup says that there's no such talk. An
  "overruled unseen" warning can still name an older edit.

**Warnings**
- Each edit that a replica holds stands there, has been cleared, or is warned of, and only one of
  these.
- A read has just the warnings that its replica had when it answered. A confirmation or a lookup has
  just those about its own talk. A double booking names every talk that stood in that slot, and no
  other.
- Once an organizer has seen an edit, their next edit of that talk clears it, unless it had been
  cleared already.
- An edit never counts as seen by an organizer unless an answer to them has named it.

**When a replica answers**
- A replica that's up and isn't behind a request's token answers as soon as the request arrives.
- One that's behind asks all of its peers, and neither answers nor makes the edit meanwhile. Unless
  it crashes, it answers as soon as it has caught up. If its wait ends first, it refuses when its
  timers next run, and never sooner.
- An organizer is only turned away by a refusal of their latest attempt, and not of an earlier one.

**Crashes**
- A replica that's down sends nothing, and doesn't change.
- A confirmed edit is on some replica's disk, and stays there.

**Catching up**
- A replica that's up asks a peer for news whenever its timers run and that's due. Peers take
  turns, and none is skipped, unless a restart begins the turns again.
- A peer that's asked sends every edit that it has and the asker lacked. When those arrive, the
  asker takes them all in, however late they are.
- `settle` restarts every replica that's down.
- Replicas that have caught up with all the others show the same program, which has every confirmed
  edit or a later one. They have the same warnings, and are behind nobody's token.

**Limits**
- No script is played that has more than 1,000 replicas, or a `wait` or a `delay` of over 7 days.

## What's only tested

**Settling.** The proofs cover each step of catching up, but not that the steps are all done when
`settle` ends. So "once the network settles, all replicas agree" is only tested as a whole.

**Timing and the network.** No proof says that a message arrives, or how long a wait is. Tests check
these:
- A replica that turns an organizer away was still behind 0.8s after they last asked.
- Timers run ten times a second, and an organizer sends a request again, hears a refusal and gives
  up on time.
- A healthy network delivers every message and serves every request. Faults happen as often as
  asked, and random scripts have every kind.
- A lookup takes the same time and the same messages as a read.

**Two rules about warnings.** A warning lists each edit only once. And a replica that gets an edit
from a peer also has all that its organizer's token counted, so it doesn't warn of an edit that they
had seen and that had been cleared already.

**Reading and playing scripts.** That includes comments, invisible characters, the limit on
`--steps`, and that each limit can be reached.

**Printing.** Slow models check the promises, the confirmations, the warnings, the lookups and each
edit's fate again, from a run's printed words. Other tests check the order of the lines.

**Speed.** The tests play random scripts on up to 40 replicas, two of a million steps, and scripts
of 100,000 edits and as many lookups. They check that short answers stay quick after many edits.

**The audit.** It checks each answer's warnings and the edit that a lookup gives as the replica
sends them, each answer as it reaches its organizer, and the replicas whenever they settle. If the
double booking in a confirmation or a lookup has over 100 talks, it checks only their number and the
ones that are new. Reads and `settle` are always checked in full, if only by comparing a part with
one that was already found right. Tests break each promise on purpose, and expect the run to report
it (src/simulation.tests).

## Running the proofs and the tests

    stet prove --thorough
    stet test --thorough --scripts

Each module's tests are beside it in src/. src/rules/ tests the whole command, with a file for each
rule, and src/models/ has the slow models. src/samples.tests builds the edits, programs, journals and
warnings that tests start from. The scripts in test/ run the built program.
