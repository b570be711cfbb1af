# Reviews

The three bugs below have since been fixed. Abandoned edits are now reported, and invisible
characters are ignored. The owner decided the other questions as the program has them.

## 2027-01-06, at 4e44df7

No wrong answer, lost confirmed edit or panic was found. There are two bugs, and both are of speed.

**What was tried**
- 6,000 drawn scripts of edits, lookups, reads, retries and every fault. Each passed the audit, and
  kept its times, tokens and messages when its lookups were turned into reads.
- A separate model of the tickets' rules replayed their messages, and agreed on 116,000 answers and
  their warnings. It followed 1,910 runs to the end, and the rest until the trace was ambiguous.
- Keywords, `&` and `#1` as names, CR LF, a byte order mark, control characters, an empty script,
  wrong lookups, odd times and seeds, `delay 0s`, and `generate` piped into `run` for 100 seeds.
- Large runs, with many talks, organizers and lookups, and with long delays.

### Bugs

**1. Lookups can take six minutes where reads take a second.** This script has just two talks:

    awk 'BEGIN {
      print "replicas hall annex"
      print "ann at hall schedules keynote 09:00"
      for (i = 0; i < 50000; i++) {
        print "bob at hall schedules panel 09:00"
        print "cy at hall looks up keynote"
      }
      print "cy at hall schedules panel 10:00"
      for (i = 0; i < 50000; i++) print "cy at hall looks up panel"
    }' | tmp/main run - --show quiet

- *Right:* a few seconds. No answer is over two lines, and it's no larger than the scripts that
  README.md says take seconds. With `reads` in place of each lookup it takes 1s, and so it does
  with `looks up panel` throughout.
- *Seen:* 358s, with the right totals. On three replicas, loops of 10,000, 20,000 and 40,000 took
  5s, 22s and 88s, so it takes a long script to notice.
- It can happen without lookups too. Bob and Cy take turns scheduling the panel and the keynote at
  09:00, 20,000 times each. Cy then moves the panel, and reads 20,000 times. That took 52s.

**2. A million random steps take minutes with a few hundred talks.**

    tmp/main random --steps 1000000 --talks 300 --show quiet

- *Right:* seconds. The ticket for warnings says that a million random steps "should still take
  only seconds when quiet", though it names no number of talks. The ticket for lookups has "a few
  hundred talks" as the usual program. This run is at only one of README.md's limits.
- *Seen:* 146s and 153s, against 8.5s with the default 4 talks, for the same totals. Before there
  were warnings (08002af), it took 43s.

### For the owner to decide

The first two follow from rules in NOTES.md or README.md, but could hurt a user.

- **Checking on an unanswered edit drops it.** Play `crash hall`, `ann at hall schedules keynote
  09:00`, `ann at annex looks up keynote`, `restart hall` and `ann at hall retries`. Ann is told that
  there's no such talk, and then "ann has nothing to retry". Should a lookup or a read leave her
  edit to be retried?
- **An edit with `&` can vanish without a word.** Play `crash hall`, `ann at hall schedules keynote
  09:00 &` and `ann at annex schedules panel 10:00`. The keynote is never scheduled, no line says
  so, and the totals have "0 turned away, 0 unanswered". Should an abandoned edit be reported?
- **A long delay can take far more than README.md's 500 MB.** After `delay 1d`, 300 organizers each
  schedule a talk with `&`, and then comes `wait 7d`. That took 3.9 GB on two replicas. On three,
  with a wait of 3 days, it was stopped at 5 GB. Should it be refused, or cost less?

## 2027-01-06, at 2bcec73

A second look, at what the review above left out. Again no wrong answer, lost confirmed edit or
panic was found. There's one more bug of speed. The code hasn't changed, so the two above are open.

**What was tried**
- Double bookings of over 100 talks, which the audit only partly checks. A separate model worked out
  every answer of 600 scripts from its printed token, with cuts, crashes, retries and up to 40
  organizers. It agreed on all 664,510 answers and settles, which had 193,034 such bookings.
- 4,000 drawn scripts on up to 60 replicas, with `lose` and `repeat` up to 100%, and with waits and
  delays from 1us up and on the timers' edges. Each passed the audit.
- A script that's missing, a folder, a link, a pipe, in UTF-16, given twice, joined to another or cut
  short at each byte. The program's own output as a script, a full disk and closed streams.
- Large runs with up to 100,000 organizers, with many different slots, on 5 to 1,000 replicas, and
  with a crowd at a replica that's far behind.

### Bugs

**1. Reading a program of one talk can take two minutes in all, if it has been in many slots.**

    awk 'BEGIN {
      print "replicas hall annex"
      for (i = 0; i < 400000; i++) {
        print "ann at hall schedules keynote slot " i
        print "cy at hall reads"
      }
    }' | tmp/main run - --show quiet

- *Right:* a few seconds. Each read shows one talk and no warning. The same script takes 5s with
  `looks up keynote` in place of each read, and 4s if the keynote goes back and forth between two
  slots.
- *Seen:* 126s and 164s, with the right totals. Loops of 100,000 and 200,000 took 11s and 44s, so it
  takes a very long script to notice. Unlike the first bug above, it needs no double booking.

### For the owner to decide

- **An invisible character makes Ann a stranger, who isn't shown Ann's edit.** Save `replicas hall
  annex`, `cut hall annex` and `ann at hall schedules keynote 09:00` in one file, and `ann at annex
  reads` in another that begins with a byte order mark, as some editors write. Play
  `cat a.txt b.txt | tmp/main run -`. After the confirmation come "annex shows ann the program,
  token []", "no talks" and "Every promise was kept." The mark has become part of the second name.
  So does a no-break space that indents a pasted line. Should these be ignored, or refused?
- **An edit can be lost with no warning to someone who never saw it.** Play `ann at hall schedules
  keynote 09:00`, `bob at hall schedules keynote 09:00` and `bob at hall schedules keynote 10:00`.
  Nobody is warned, and Bob never learns that Ann wanted 09:00. Without his first line he would.
  The ticket's rules for clearing ask for this. Are they meant to?
- **Canceling a misspelled talk is confirmed.** After `ann at hall cancels keynot`, Ann is told that
  "keynot is canceled", and the keynote stays. NOTES.md has this rule. Should she be told that the
  replica has no such talk?
- **Three more kinds of run take gigabytes,** with no long delay. Should README.md's limits say so?
  - Its "under 1 GB" for 100,000 talks and a few organizers held on 2 replicas. With the edits spread
    over 5, 10 and 20 replicas, it took 1.2, 2.3 and 4.6 GB.
  - On 5 replicas, the annex is down while 100 organizers schedule 100,000 talks at the hall. After
    `wait 10s`, `restart annex` and `delay 300ms`, each looks one up at the annex with `&`, and then
    comes `wait 5s`. That took 6.8 GB, against 1 GB with just one organizer.
  - 10,000 organizers each move the keynote once, to a slot of their own. That took 44s and 8.2 GB.
    With 1,000 it took under a second and 82 MB.
