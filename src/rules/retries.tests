// A retry is the same request again, at any replica.
import server/scenarios { run_command }
import ../main { expect_run, responses, with_tool }

test "a retried edit keeps its place behind one that was made after it" with scenarios {
  with_tool(() => {
    expect responses([
      "lose 100%",
      "ann at hall schedules keynote 09:00",
      "lose 0%",
      "bob at annex schedules keynote 10:00",
      "ann at annex retries",
      "ann at annex retries",
      "ann at annex reads",
    ])
      == [
        "ann got no answer from hall",
        "annex confirms to bob that keynote is at 10:00, token [annex:1]",
        "annex confirms to ann that keynote was at 09:00, but it's now at 10:00 (by bob), token [annex:2]",
        "! overruled unseen: keynote at 09:00 (by ann)",
        "ann has nothing to retry",
        "annex shows ann the program, token [annex:2]",
        "10:00: keynote (by bob)",
        "! overruled unseen: keynote at 09:00 (by ann)",
        "every replica agrees on the program",
        "10:00: keynote (by bob)",
        "! overruled unseen: keynote at 09:00 (by ann)",
      ]
  })
}

test "a slow refusal doesn't end a retry at a replica that has caught up" with scenarios {
  with_tool(() => {
    expect responses([
      "cut hall annex",
      "cut cafe annex",
      "ann at hall schedules keynote 09:00",
      "ann at annex schedules keynote 10:00 &",
      "wait 700ms",
      "delay 2s",  // The annex's refusal is slow.
      "wait 200ms",
      "delay 10ms",
      "mend hall annex",
      "bob at hall reads",
      "bob at annex reads",
      "delay 1s",
      "ann at annex retries",
    ])
      == [
        "hall confirms to ann that keynote is at 09:00, token [hall:1]",
        "hall shows bob the program, token [hall:1]",
        "09:00: keynote (by ann)",
        "annex shows bob the program, token [hall:1]",
        "09:00: keynote (by ann)",
        "annex confirms to ann that keynote is at 10:00, token [hall:1 annex:1]",
        "every replica agrees on the program",
        "10:00: keynote (by ann)",
      ]
  })
}

test "a retry gives the replica its full time to catch up" with scenarios {
  with_tool(() => {
    expect responses([
      "cut hall annex",
      "cut cafe annex",
      "ann at hall schedules keynote 09:00",
      "ann at annex reads &",
      "wait 700ms",
      "ann at annex retries &",
      "wait 300ms",
      "mend hall annex",
    ])
      == [
        "hall confirms to ann that keynote is at 09:00, token [hall:1]",
        "annex shows ann the program, token [hall:1]",
        "09:00: keynote (by ann)",
        "every replica agrees on the program",
        "09:00: keynote (by ann)",
      ]
  })
}

test "the messages of a retry say which attempt they belong to" with scenarios {
  with_tool(() => {
    lines = "replicas a\nann at a reads &\nann at a retries"
    printed = run_command("run - --show messages", input: lines).stdout.lines()
    expect printed.has(
      each(
        "   0.011s      ann -> a: request 1, token []",
        "   0.012s      ann -> a: request 1 (retry 1), token []",
        "   0.022s      a -> ann: answer to request 1 (retry 1)",
      )
    )
  })
}

test "a lost request and the copies of its retry are each shown, and confirmed once"
    with scenarios {
  input = """
    replicas hall
    lose 100%
    ann at hall schedules keynote 09:00 &
    lose 0%
    repeat 100%
    ann at hall retries
    """
  output = """
       0.000s  lose 100%
       0.001s  ann at hall schedules keynote 09:00 &
       0.001s  lose 0%
       0.001s  repeat 100%
       0.002s  ann at hall retries
       0.011s      ann -> hall: request 1, token [] (lost)
       0.012s      ann -> hall: request 1 (retry 1), token []
       0.012s      ann -> hall: request 1 (retry 1), token []
       0.022s    hall confirms to ann that keynote is at 09:00, token [hall:1]
       0.022s  settle
       0.022s      hall -> ann: answer to request 1 (retry 1)
       0.022s      hall -> ann: answer to request 1 (retry 1)
       0.022s      hall -> ann: answer to request 1 (retry 1)
       4.822s    every replica agrees on the program
                   09:00: keynote (by ann)
    Requests: 1 confirmed, 0 read, 0 turned away, 0 unanswered.
    Messages: 6 delivered, 1 lost. Crashes: 0.
    Every promise was kept.
    """
  expect_run(input, output, "--show messages")
}
