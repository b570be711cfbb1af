# Notes

## Open questions about the spec
- **Which of two competing edits is the "later" one?** The one that its organizer made last, by their
  device's clock, even if it reaches a replica first. An edit always counts as later than whatever
  its organizer had written or seen, however wrong that clock is. The simulated clocks are exact.
- **May an edit that was never confirmed still take effect?** Yes. If only the confirmation was
  lost, the organizer can't tell, so "no answer" and "can't serve yet" both mean "unknown".
- **Do two talks in one room at one time compete?** No. Only edits of the same talk do. A slot is
  text that replicas don't interpret, so a double booking is shown and not refused.

## Rules that must always hold
1. I always see my confirmed edits, or later edits that replaced them.
2. I'm never shown an older program than one I've already read.
3. A replica that's behind my token catches up first, or tells me that it can't serve me yet. One
   that isn't behind answers me at once.
4. My new edit replaces whatever I had written or seen for that talk, and a late or repeated copy
   of an old edit never undoes it.
5. A confirmed edit is never forgotten, whichever replicas crash.
6. Once the network settles, every replica shows the same program.
