# Reviews

## 2027-01-06, at 4e44df7

No wrong answer, lost confirmed edit or panic was found. There are two bugs, and both are of speed.

**What was tried**
- 6,000 drawn scripts of edits, lookups, reads, retries and every fault. Each passed the audit, and
  kept its times, tokens and messages when its lookups were turned into reads.
- A separate model of the tickets' rules replayed their messages, and agreed on 116,000 answers and
  their warnings. It followed 1,910 runs to the end, and the rest until the trace was ambiguous.
- Keywords, `&` and `#1` as names, CR LF, a byte order mark, control characters, an empty script,
  wrong lookups, odd times and seeds, `delay 0s`, and `generate` piped into `run` for 100 seeds.
- Large runs, with many talks, organizers and lookups, and with long delays.

### Bugs

**1. Lookups can take six minutes where reads take a second.** This script has just two talks:

    awk 'BEGIN {
      print "replicas hall annex"
      print "ann at hall schedules keynote 09:00"
      for (i = 0; i < 50000; i++) {
        print "bob at hall schedules panel 09:00"
        print "cy at hall looks up keynote"
      }
      print "cy at hall schedules panel 10:00"
      for (i = 0; i < 50000; i++) print "cy at hall looks up panel"
    }' | tmp/main run - --show quiet

- *Right:* a few seconds. No answer is over two lines, and it's no larger than the scripts that
  README.md says take seconds. With `reads` in place of each lookup it takes 1s, and so it does
  with `looks up panel` throughout.
- *Seen:* 358s, with the right totals. On three replicas, loops of 10,000, 20,000 and 40,000 took
  5s, 22s and 88s, so it takes a long script to notice.
- It can happen without lookups too. Bob and Cy take turns scheduling the panel and the keynote at
  09:00, 20,000 times each. Cy then moves the panel, and reads 20,000 times. That took 52s.

**2. A million random steps take minutes with a few hundred talks.**

    tmp/main random --steps 1000000 --talks 300 --show quiet

- *Right:* seconds. The ticket for warnings says that a million random steps "should still take
  only seconds when quiet", though it names no number of talks. The ticket for lookups has "a few
  hundred talks" as the usual program. This run is at only one of README.md's limits.
- *Seen:* 146s and 153s, against 8.5s with the default 4 talks, for the same totals. Before there
  were warnings (08002af), it took 43s.

### For the owner to decide

The first two follow from rules in NOTES.md or README.md, but could hurt a user.

- **Checking on an unanswered edit drops it.** Play `crash hall`, `ann at hall schedules keynote
  09:00`, `ann at annex looks up keynote`, `restart hall` and `ann at hall retries`. Ann is told that
  there's no such talk, and then "ann has nothing to retry". Should a lookup or a read leave her
  edit to be retried?
- **An edit with `&` can vanish without a word.** Play `crash hall`, `ann at hall schedules keynote
  09:00 &` and `ann at annex schedules panel 10:00`. The keynote is never scheduled, no line says
  so, and the totals have "0 turned away, 0 unanswered". Should an abandoned edit be reported?
- **A long delay can take far more than README.md's 500 MB.** After `delay 1d`, 300 organizers each
  schedule a talk with `&`, and then comes `wait 7d`. That took 3.9 GB on two replicas. On three,
  with a wait of 3 days, it was stopped at 5 GB. Should it be refused, or cost less?
