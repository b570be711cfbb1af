// A replica that's behind an organizer's token catches up, or turns them away.
import server/scenarios { run_command }
import ../main { responses, with_tool }

test "what an organizer has read holds back a lagging replica too" with scenarios {
  with_tool(() => {
    expect responses([
      "cut hall annex",
      "cut cafe annex",
      "ann at hall schedules keynote 09:00",
      "bob at hall reads",
      "bob at annex reads",
      "bob at annex cancels keynote",
    ])
      == [
        "hall confirms to ann that keynote is at 09:00, token [hall:1]",
        "hall shows bob the program, token [hall:1]",
        "09:00: keynote (by ann)",
        "annex is behind, and can't serve bob yet",
        "annex is behind, and can't serve bob yet",
        "every replica agrees on the program",
        "09:00: keynote (by ann)",
      ]
  })
}

test "a replica catches up from a third one while the edit's origin is down" with scenarios {
  with_tool(() => {
    expect responses([
      "cut hall annex",
      "ann at hall schedules keynote 09:00",
      "ann at cafe cancels keynote",
      "crash hall",
      "ann at annex reads",
    ])
      == [
        "hall confirms to ann that keynote is at 09:00, token [hall:1]",
        "cafe confirms to ann that keynote is canceled, token [hall:1 cafe:1]",
        "annex shows ann the program, token [hall:1 cafe:1]",
        "no talks",
        "every replica agrees on the program",
        "no talks",
      ]
  })
}

test "organizers act at once, and every message comes twice" with scenarios {
  with_tool(() => {
    expect responses([
      "repeat 100%",
      "bob at hall schedules keynote 09:00 &",
      "ann at annex schedules keynote 10:00 &",
      "cy at annex schedules lunch 08:00 &",
    ])
      == [
        "hall confirms to bob that keynote is at 09:00, token [hall:1]",
        "annex confirms to ann that keynote is at 10:00, token [annex:1]",
        "annex confirms to cy that lunch is at 08:00, token [annex:2]",
        "every replica agrees on the program",
        "08:00: lunch (by cy)",
        "10:00: keynote (by ann)",
        "! overruled unseen: keynote at 09:00 (by bob)",
      ]
  })
}

test "a late copy of a replaced edit leaves nobody behind" with scenarios {
  with_tool(() => {
    expect responses([
      "delay 5s",
      "ann at hall schedules keynote 09:00 &",  // This copy is slow, and a resend overtakes it.
      "delay 10ms",
      "wait 1s",
      "ann at hall schedules keynote 10:00",
      "ann at annex reads",
      "cut hall annex",
      "cut cafe annex",
      "wait 5s",
      "ann at hall reads",
      "ann at annex reads",
    ])
      == [
        "hall confirms to ann that keynote is at 09:00, token [hall:1]",
        "hall confirms to ann that keynote is at 10:00, token [hall:2]",
        "annex shows ann the program, token [hall:2]",
        "10:00: keynote (by ann)",
        "hall shows ann the program, token [hall:2]",
        "10:00: keynote (by ann)",
        "annex shows ann the program, token [hall:2]",
        "10:00: keynote (by ann)",
        "every replica agrees on the program",
        "10:00: keynote (by ann)",
      ]
  })
}

test "the messages behind a catch-up can be shown" with scenarios {
  with_tool(() => {
    lines = "replicas a b c\ncrash c\nann at a cancels lunch\nrepeat 100%\nann at b reads"
    printed = run_command("run - --show messages", input: lines).stdout.lines()
    expect printed.has(
      each(
        "   0.011s      ann -> a: request 1, token []",
        "   0.032s      ann -> b: request 2, token [a:1]",
        "   0.042s      b -> a: pull after []",
        "   0.042s      b -> c: pull after [] (lost)",
        "   0.052s      a -> b: 1 edit",
        "   0.062s      b -> ann: answer to request 2",
      )
    )
  })
}
