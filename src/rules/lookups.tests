// A lookup tells of one talk, and is served as a read is.
import server/scenarios
import ../main { expect_refusal, expect_run }

test "a lookup tells of a talk's slot, of its cancellation, or that there's no such talk"
    with scenarios {
  input = """
    replicas hall
    cy at hall looks up keynote
    ann at hall schedules keynote 09:00 Auditorium
    ann at hall schedules demos 11:00 Room #3
    cy at hall looks up keynote
    cy at hall looks up demos # a speaker asked
    ann at hall cancels demos
    cy at hall looks up demos
    cy at hall looks up Keynote
    """
  output = """
       0.001s  cy at hall looks up keynote
       0.021s    hall tells cy that it has no talk named keynote, token []
       0.022s  ann at hall schedules keynote 09:00 Auditorium
       0.042s    hall confirms to ann that keynote is at 09:00 Auditorium, token [hall:1]
       0.043s  ann at hall schedules demos 11:00 Room #3
       0.063s    hall confirms to ann that demos is at 11:00 Room #3, token [hall:2]
       0.064s  cy at hall looks up keynote
       0.084s    hall tells cy that keynote is at 09:00 Auditorium (by ann), token [hall:2]
       0.085s  cy at hall looks up demos
       0.105s    hall tells cy that demos is at 11:00 Room #3 (by ann), token [hall:2]
       0.106s  ann at hall cancels demos
       0.126s    hall confirms to ann that demos is canceled, token [hall:3]
       0.127s  cy at hall looks up demos
       0.147s    hall tells cy that demos is canceled (by ann), token [hall:3]
       0.148s  cy at hall looks up Keynote
       0.168s    hall tells cy that it has no talk named Keynote, token [hall:3]
       0.168s  settle
       4.968s    every replica agrees on the program
                   09:00 Auditorium: keynote (by ann)
    Requests: 3 confirmed, 5 read, 0 turned away, 0 unanswered.
    Messages: 16 delivered, 0 lost. Crashes: 0.
    Every promise was kept.
    """
  expect_run(input, output)
}

test "a lookup is turned away by a replica that's behind, and can be retried" with scenarios {
  input = """
    replicas hall annex
    cut hall annex
    ann at hall schedules keynote 09:00 Auditorium
    cy at annex looks up keynote
    ann at annex looks up keynote
    mend hall annex
    ann at annex retries
    ann at annex retries
    """
  output = """
       0.000s  cut hall annex
       0.001s  ann at hall schedules keynote 09:00 Auditorium
       0.021s    hall confirms to ann that keynote is at 09:00 Auditorium, token [hall:1]
       0.022s  cy at annex looks up keynote
       0.042s    annex tells cy that it has no talk named keynote, token []
       0.043s  ann at annex looks up keynote
       0.910s    annex is behind, and can't serve ann yet
       0.910s  mend hall annex
       0.911s  ann at annex retries
       0.951s    annex tells ann that keynote is at 09:00 Auditorium (by ann), token [hall:1]
       0.952s  ann at annex retries
       0.952s    ann has nothing to retry
       0.952s  settle
       6.752s    every replica agrees on the program
                   09:00 Auditorium: keynote (by ann)
    Requests: 1 confirmed, 2 read, 1 turned away, 0 unanswered.
    Messages: 23 delivered, 2 lost. Crashes: 0.
    Every promise was kept.
    """
  expect_run(input, output)
}

test "what a lookup gave holds back a lagging replica" with scenarios {
  input = """
    replicas hall annex
    ann at hall schedules keynote 09:00 Auditorium
    wait 2s
    cut hall annex
    ann at hall schedules keynote 10:00 Auditorium
    cy at annex looks up keynote
    cy at hall looks up keynote
    cy at annex reads
    cy at annex looks up keynote
    """
  output = """
       0.001s  ann at hall schedules keynote 09:00 Auditorium
       0.021s    hall confirms to ann that keynote is at 09:00 Auditorium, token [hall:1]
       0.021s  wait 2s
       2.021s  cut hall annex
       2.022s  ann at hall schedules keynote 10:00 Auditorium
       2.042s    hall confirms to ann that keynote is at 10:00 Auditorium, token [hall:2]
       2.043s  cy at annex looks up keynote
       2.063s    annex tells cy that keynote is at 09:00 Auditorium (by ann), token [hall:1]
       2.064s  cy at hall looks up keynote
       2.084s    hall tells cy that keynote is at 10:00 Auditorium (by ann), token [hall:2]
       2.085s  cy at annex reads
       2.910s    annex is behind, and can't serve cy yet
       2.911s  cy at annex looks up keynote
       3.810s    annex is behind, and can't serve cy yet
       3.810s  settle
       9.610s    every replica agrees on the program
                   10:00 Auditorium: keynote (by ann)
    Requests: 2 confirmed, 2 read, 2 turned away, 0 unanswered.
    Messages: 32 delivered, 6 lost. Crashes: 0.
    Every promise was kept.
    """
  expect_run(input, output)
}

test "a lookup that finds no talk still brings back a token for all that was held" with scenarios {
  input = """
    replicas hall annex
    ann at hall schedules keynote 09:00
    bob at hall looks up panel
    crash hall
    crash hall
    bob at annex reads
    cy at annex reads
    restart hall
    bob at annex retries
    """
  output = """
       0.001s  ann at hall schedules keynote 09:00
       0.021s    hall confirms to ann that keynote is at 09:00, token [hall:1]
       0.022s  bob at hall looks up panel
       0.042s    hall tells bob that it has no talk named panel, token [hall:1]
       0.042s  crash hall
       0.042s  crash hall
       0.043s  bob at annex reads
       0.910s    annex is behind, and can't serve bob yet
       0.911s  cy at annex reads
       0.931s    annex shows cy the program, token []
                   no talks
       0.931s  restart hall
       0.932s  bob at annex retries
       0.972s    annex shows bob the program, token [hall:1]
                   09:00: keynote (by ann)
       0.972s  settle
       6.772s    every replica agrees on the program
                   09:00: keynote (by ann)
    Requests: 1 confirmed, 3 read, 1 turned away, 0 unanswered.
    Messages: 24 delivered, 2 lost. Crashes: 1.
    Every promise was kept.
    """
  expect_run(input, output)
}

test "a lookup can go unanswered, or run in the background" with scenarios {
  input = """
    replicas hall annex
    ann at annex schedules keynote 09:00 Auditorium
    crash hall
    cy at hall looks up keynote
    cy at annex retries
    bob at annex looks up keynote &
    dee at annex looks up panel &
    wait 100ms
    """
  output = """
       0.001s  ann at annex schedules keynote 09:00 Auditorium
       0.021s    annex confirms to ann that keynote is at 09:00 Auditorium, token [annex:1]
       0.021s  crash hall
       0.022s  cy at hall looks up keynote
       3.100s    cy got no answer from hall
       3.101s  cy at annex retries
       3.121s    annex tells cy that keynote is at 09:00 Auditorium (by ann), token [annex:1]
       3.122s  bob at annex looks up keynote &
       3.123s  dee at annex looks up panel &
       3.123s  wait 100ms
       3.142s    annex tells bob that keynote is at 09:00 Auditorium (by ann), token [annex:1]
       3.143s    annex tells dee that it has no talk named panel, token [annex:1]
       3.223s  settle
       9.023s    every replica agrees on the program
                   09:00 Auditorium: keynote (by ann)
    Requests: 1 confirmed, 3 read, 0 turned away, 1 unanswered.
    Messages: 20 delivered, 9 lost. Crashes: 1.
    Every promise was kept.
    """
  expect_run(input, output)
}

test "a quiet lookup prints nothing, and still counts as a read" with scenarios {
  input = """
    replicas hall
    ann at hall schedules keynote 09:00 Auditorium
    bob at hall cancels keynote
    cy at hall looks up keynote
    cy at hall looks up panel
    """
  output = """
    Requests: 2 confirmed, 2 read, 0 turned away, 0 unanswered.
    Messages: 8 delivered, 0 lost. Crashes: 0.
    Every promise was kept.
    """
  expect_run(input, output, "--show quiet")
}

test "a lookup of no talk, or of two, is refused" with scenarios {
  expected = "expected `reads`, `looks up TALK`, `schedules TALK SLOT`, `cancels TALK` or `retries`"
  (input, line) = each(
    ("replicas hall\nann at hall reads\ncy at hall looks up keynote panel\n", 3),
    ("replicas hall\ncy at hall looks up &\n", 2),
  )

  expect_refusal(input, "line {line}: {expected}")
}
