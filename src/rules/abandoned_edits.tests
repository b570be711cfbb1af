// The run says so when a new request takes the place of an unconfirmed edit.
import server/scenarios
import ../main { expect_run }

test "an edit that's still out is abandoned by the next" with scenarios {
  input = """
    replicas hall annex
    crash hall
    ann at hall schedules keynote 09:00 &
    ann at annex schedules panel 10:00
    ann at annex reads
    """
  output = """
       0.000s  crash hall
       0.001s  ann at hall schedules keynote 09:00 &
       0.002s  ann at annex schedules panel 10:00
       0.002s    ann abandons an unconfirmed edit: keynote at 09:00
       0.022s    annex confirms to ann that panel is at 10:00, token [annex:1]
       0.023s  ann at annex reads
       0.043s    annex shows ann the program, token [annex:1]
                   10:00: panel (by ann)
       0.043s  settle
       5.843s    every replica agrees on the program
                   10:00: panel (by ann)
    Requests: 1 confirmed, 1 read, 0 turned away, 0 unanswered.
    Messages: 15 delivered, 1 lost. Crashes: 1.
    Every promise was kept.
    """
  expect_run(input, output)
}

test "an edit that was turned away or unanswered is abandoned, but not by a retry" with scenarios {
  input = """
    replicas hall annex
    cut hall annex
    ann at hall schedules demos 11:00
    ann at annex cancels demos
    ann at annex retries
    ann at hall reads
    crash hall
    bob at hall schedules keynote 09:00
    bob at annex looks up keynote
    restart hall
    bob at hall retries
    """
  output = """
       0.000s  cut hall annex
       0.001s  ann at hall schedules demos 11:00
       0.021s    hall confirms to ann that demos is at 11:00, token [hall:1]
       0.022s  ann at annex cancels demos
       0.910s    annex is behind, and can't serve ann yet
       0.911s  ann at annex retries
       1.810s    annex is behind, and can't serve ann yet
       1.811s  ann at hall reads
       1.811s    ann abandons an unconfirmed edit: demos canceled
       1.831s    hall shows ann the program, token [hall:1]
                   11:00: demos (by ann)
       1.831s  crash hall
       1.832s  bob at hall schedules keynote 09:00
       4.900s    bob got no answer from hall
       4.901s  bob at annex looks up keynote
       4.901s    bob abandons an unconfirmed edit: keynote at 09:00
       4.921s    annex tells bob that it has no talk named keynote, token []
       4.921s  restart hall
       4.922s  bob at hall retries
       4.922s    bob has nothing to retry
       4.922s  settle
      10.722s    every replica agrees on the program
                   11:00: demos (by ann)
    Requests: 1 confirmed, 2 read, 2 turned away, 1 unanswered.
    Messages: 24 delivered, 15 lost. Crashes: 1.
    Every promise was kept.
    """
  expect_run(input, output)
}

test "only an edit is called abandoned, just once, and it may still take effect" with scenarios {
  input = """
    replicas hall
    ann at hall reads &
    ann at hall schedules keynote 09:00 &
    ann at hall looks up keynote &
    ann at hall reads
    """
  output = """
       0.001s  ann at hall reads &
       0.002s  ann at hall schedules keynote 09:00 &
       0.003s  ann at hall looks up keynote &
       0.003s    ann abandons an unconfirmed edit: keynote at 09:00
       0.004s  ann at hall reads
       0.024s    hall shows ann the program, token [hall:1]
                   09:00: keynote (by ann)
       0.024s  settle
       4.824s    every replica agrees on the program
                   09:00: keynote (by ann)
    Requests: 0 confirmed, 1 read, 0 turned away, 0 unanswered.
    Messages: 8 delivered, 0 lost. Crashes: 0.
    Every promise was kept.
    """
  expect_run(input, output)
}

test "a quiet run says nothing of an abandoned edit" with scenarios {
  input = """
    replicas hall
    ann at hall schedules keynote 09:00 &
    ann at hall reads
    """
  output = """
    Requests: 0 confirmed, 1 read, 0 turned away, 0 unanswered.
    Messages: 4 delivered, 0 lost. Crashes: 0.
    Every promise was kept.
    """
  expect_run(input, output, "--show quiet")
}
