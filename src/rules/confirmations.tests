// A confirmation tells of its talk as the replica had it, even if a later edit stands.
import server/scenarios
import ../main { expect_run }

test "a confirmation names the later edit that stands" with scenarios {
  input = """
    replicas hall annex
    crash hall
    ann at hall schedules keynote 09:00 Auditorium
    bob at annex schedules keynote 10:00 Auditorium
    ann at annex retries
    ann at annex reads
    """
  output = """
       0.000s  crash hall
       0.001s  ann at hall schedules keynote 09:00 Auditorium
       3.100s    ann got no answer from hall
       3.101s  bob at annex schedules keynote 10:00 Auditorium
       3.121s    annex confirms to bob that keynote is at 10:00 Auditorium, token [annex:1]
       3.122s  ann at annex retries
       3.142s    annex confirms to ann that keynote was at 09:00 Auditorium, but it's now at 10:00 Auditorium (by bob), token [annex:2]
                   ! overruled unseen: keynote at 09:00 Auditorium (by ann)
       3.143s  ann at annex reads
       3.163s    annex shows ann the program, token [annex:2]
                   10:00 Auditorium: keynote (by bob)
                   ! overruled unseen: keynote at 09:00 Auditorium (by ann)
       3.163s  settle
       8.963s    every replica agrees on the program
                   10:00 Auditorium: keynote (by bob)
                   ! overruled unseen: keynote at 09:00 Auditorium (by ann)
    Requests: 2 confirmed, 1 read, 0 turned away, 1 unanswered.
    Messages: 17 delivered, 9 lost. Crashes: 1.
    Every promise was kept.
    """
  expect_run(input, output)
}

test "a confirmation tells of a cancellation, but not of a later edit to the same slot"
    with scenarios {
  input = """
    replicas hall annex
    delay 300ms
    ann at hall schedules keynote 09:00 Auditorium &
    cy at hall cancels panel &
    dee at hall schedules demos 14:00 Foyer &
    delay 10ms
    bob at hall cancels keynote
    bob at hall schedules panel 11:00 Room B
    bob at hall schedules demos 14:00 Foyer
    wait 1s
    """
  output = """
       0.000s  delay 300ms to 300ms
       0.001s  ann at hall schedules keynote 09:00 Auditorium &
       0.002s  cy at hall cancels panel &
       0.003s  dee at hall schedules demos 14:00 Foyer &
       0.003s  delay 10ms to 10ms
       0.004s  bob at hall cancels keynote
       0.024s    hall confirms to bob that keynote is canceled, token [hall:1]
       0.025s  bob at hall schedules panel 11:00 Room B
       0.045s    hall confirms to bob that panel is at 11:00 Room B, token [hall:2]
       0.046s  bob at hall schedules demos 14:00 Foyer
       0.066s    hall confirms to bob that demos is at 14:00 Foyer, token [hall:3]
       0.066s  wait 1s
       0.311s    hall confirms to ann that keynote was at 09:00 Auditorium, but it's now canceled (by bob), token [hall:4]
                   ! overruled unseen: keynote at 09:00 Auditorium (by ann)
       0.312s    hall confirms to cy that panel was canceled, but it's now at 11:00 Room B (by bob), token [hall:5]
                   ! overruled unseen: panel canceled (by cy)
       0.313s    hall confirms to dee that demos is at 14:00 Foyer, token [hall:6]
       1.066s  settle
       6.866s    every replica agrees on the program
                   11:00 Room B: panel (by bob)
                   14:00 Foyer: demos (by bob)
                   ! overruled unseen: keynote at 09:00 Auditorium (by ann)
                   ! overruled unseen: panel canceled (by cy)
    Requests: 6 confirmed, 0 read, 0 turned away, 0 unanswered.
    Messages: 25 delivered, 0 lost. Crashes: 0.
    Every promise was kept.
    """
  expect_run(input, output)
}

test "a confirmation doesn't tell of an edit that its replica hasn't heard of" with scenarios {
  input = """
    replicas hall annex
    cut hall annex
    crash hall
    ann at hall schedules keynote 09:00 Auditorium
    bob at annex schedules keynote 10:00 Auditorium
    restart hall
    ann at hall retries
    """
  output = """
       0.000s  cut hall annex
       0.000s  crash hall
       0.001s  ann at hall schedules keynote 09:00 Auditorium
       3.100s    ann got no answer from hall
       3.101s  bob at annex schedules keynote 10:00 Auditorium
       3.121s    annex confirms to bob that keynote is at 10:00 Auditorium, token [annex:1]
       3.121s  restart hall
       3.122s  ann at hall retries
       3.142s    hall confirms to ann that keynote is at 09:00 Auditorium, token [hall:1]
       3.142s  settle
       8.942s    every replica agrees on the program
                   10:00 Auditorium: keynote (by bob)
                   ! overruled unseen: keynote at 09:00 Auditorium (by ann)
    Requests: 2 confirmed, 0 read, 0 turned away, 1 unanswered.
    Messages: 16 delivered, 9 lost. Crashes: 1.
    Every promise was kept.
    """
  expect_run(input, output)
}
