// Which double bookings and overruled edits an answer warns of.
import server/scenarios
import ../main { expect_run, responses, with_tool }

test "a read warns of both kinds, and seeing an edit and then moving its talk clears it"
    with scenarios {
  input = """
    replicas hall annex
    cut hall annex
    ann at hall schedules keynote 09:00 Auditorium
    bob at annex schedules keynote 10:00 Auditorium
    cy at hall schedules panel 10:00 Auditorium
    mend hall annex
    wait 2s
    ann at annex reads
    ann at annex schedules keynote 09:00 Auditorium
    bob at hall reads
    """
  output = """
       0.000s  cut hall annex
       0.001s  ann at hall schedules keynote 09:00 Auditorium
       0.021s    hall confirms to ann that keynote is at 09:00 Auditorium, token [hall:1]
       0.022s  bob at annex schedules keynote 10:00 Auditorium
       0.042s    annex confirms to bob that keynote is at 10:00 Auditorium, token [annex:1]
       0.043s  cy at hall schedules panel 10:00 Auditorium
       0.063s    hall confirms to cy that panel is at 10:00 Auditorium, token [hall:2]
       0.063s  mend hall annex
       0.063s  wait 2s
       2.064s  ann at annex reads
       2.084s    annex shows ann the program, token [hall:2 annex:1]
                   10:00 Auditorium: keynote (by bob)
                   10:00 Auditorium: panel (by cy)
                   ! double-booked: 10:00 Auditorium has keynote (by bob), panel (by cy)
                   ! overruled unseen: keynote at 09:00 Auditorium (by ann)
       2.085s  ann at annex schedules keynote 09:00 Auditorium
       2.105s    annex confirms to ann that keynote is at 09:00 Auditorium, token [hall:2 annex:2]
       2.106s  bob at hall reads
       2.126s    hall shows bob the program, token [hall:2 annex:1]
                   10:00 Auditorium: keynote (by bob)
                   10:00 Auditorium: panel (by cy)
                   ! double-booked: 10:00 Auditorium has keynote (by bob), panel (by cy)
                   ! overruled unseen: keynote at 09:00 Auditorium (by ann)
       2.126s  settle
       7.926s    every replica agrees on the program
                   09:00 Auditorium: keynote (by ann)
                   10:00 Auditorium: panel (by cy)
    Requests: 4 confirmed, 2 read, 0 turned away, 0 unanswered.
    Messages: 29 delivered, 0 lost. Crashes: 0.
    Every promise was kept.
    """
  expect_run(input, output)
}

test "a slot is double-booked only by the same text, and its warning counts as seeing its edits"
    with scenarios {
  input = """
    replicas hall
    ann at hall schedules panel 10:00 Room A
    bob at hall schedules keynote 10:00   Room A
    cy at hall schedules demos 10:00 Room A
    cy at hall schedules posters 10:00 room a
    bob at hall cancels panel
    bob at hall schedules demos 11:00 Room A
    """
  output = """
       0.001s  ann at hall schedules panel 10:00 Room A
       0.021s    hall confirms to ann that panel is at 10:00 Room A, token [hall:1]
       0.022s  bob at hall schedules keynote 10:00 Room A
       0.042s    hall confirms to bob that keynote is at 10:00 Room A, token [hall:2]
                   ! double-booked: 10:00 Room A has keynote (by bob), panel (by ann)
       0.043s  cy at hall schedules demos 10:00 Room A
       0.063s    hall confirms to cy that demos is at 10:00 Room A, token [hall:3]
                   ! double-booked: 10:00 Room A has demos (by cy), keynote (by bob), panel (by ann)
       0.064s  cy at hall schedules posters 10:00 room a
       0.084s    hall confirms to cy that posters is at 10:00 room a, token [hall:4]
       0.085s  bob at hall cancels panel
       0.105s    hall confirms to bob that panel is canceled, token [hall:5]
       0.106s  bob at hall schedules demos 11:00 Room A
       0.126s    hall confirms to bob that demos is at 11:00 Room A, token [hall:6]
                   ! overruled unseen: demos at 10:00 Room A (by cy)
       0.126s  settle
       4.926s    every replica agrees on the program
                   10:00 Room A: keynote (by bob)
                   10:00 room a: posters (by cy)
                   11:00 Room A: demos (by bob)
                   ! overruled unseen: demos at 10:00 Room A (by cy)
    Requests: 6 confirmed, 0 read, 0 turned away, 0 unanswered.
    Messages: 12 delivered, 0 lost. Crashes: 0.
    Every promise was kept.
    """
  expect_run(input, output)
}

test "a slot that was emptied can be double-booked again" with scenarios {
  input = """
    replicas hall
    ann at hall schedules keynote 09:00
    ann at hall schedules panel 09:00
    bob at hall reads
    bob at hall cancels keynote
    bob at hall schedules panel 10:00
    ann at hall reads
    ann at hall schedules demos 09:00
    ann at hall schedules keynote 09:00
    bob at hall reads
    """
  output = """
       0.001s  ann at hall schedules keynote 09:00
       0.021s    hall confirms to ann that keynote is at 09:00, token [hall:1]
       0.022s  ann at hall schedules panel 09:00
       0.042s    hall confirms to ann that panel is at 09:00, token [hall:2]
                   ! double-booked: 09:00 has keynote (by ann), panel (by ann)
       0.043s  bob at hall reads
       0.063s    hall shows bob the program, token [hall:2]
                   09:00: keynote (by ann)
                   09:00: panel (by ann)
                   ! double-booked: 09:00 has keynote (by ann), panel (by ann)
       0.064s  bob at hall cancels keynote
       0.084s    hall confirms to bob that keynote is canceled, token [hall:3]
       0.085s  bob at hall schedules panel 10:00
       0.105s    hall confirms to bob that panel is at 10:00, token [hall:4]
       0.106s  ann at hall reads
       0.126s    hall shows ann the program, token [hall:4]
                   10:00: panel (by bob)
       0.127s  ann at hall schedules demos 09:00
       0.147s    hall confirms to ann that demos is at 09:00, token [hall:5]
       0.148s  ann at hall schedules keynote 09:00
       0.168s    hall confirms to ann that keynote is at 09:00, token [hall:6]
                   ! double-booked: 09:00 has demos (by ann), keynote (by ann)
       0.169s  bob at hall reads
       0.189s    hall shows bob the program, token [hall:6]
                   09:00: demos (by ann)
                   09:00: keynote (by ann)
                   10:00: panel (by bob)
                   ! double-booked: 09:00 has demos (by ann), keynote (by ann)
       0.189s  settle
       4.989s    every replica agrees on the program
                   09:00: demos (by ann)
                   09:00: keynote (by ann)
                   10:00: panel (by bob)
                   ! double-booked: 09:00 has demos (by ann), keynote (by ann)
    Requests: 6 confirmed, 3 read, 0 turned away, 0 unanswered.
    Messages: 18 delivered, 0 lost. Crashes: 0.
    Every promise was kept.
    """
  expect_run(input, output)
}

test "a confirmation warns of the slot where its talk now stands" with scenarios {
  with_tool(() => {
    printed = responses([
      "cy at hall schedules lunch 09:00",
      "cy at hall schedules demos 09:00",
      "cy at hall schedules panel 10:00",
      "lose 100%",
      "ann at hall schedules keynote 09:00",
      "lose 0%",
      "bob at hall schedules keynote 10:00",
      "ann at hall retries",
    ])

    at = printed.find_where(line => line.contains("keynote was at 09:00")) else panic("no retry")
    expect printed[at + 1] == "! double-booked: 10:00 has keynote (by bob), panel (by cy)"
  })
}

test "a lookup has just its own talk's warnings" with scenarios {
  input = """
    replicas hall
    ann at hall schedules keynote 09:00 Auditorium
    bob at hall schedules keynote 10:00 Auditorium
    dee at hall schedules panel 10:00 Auditorium
    ann at hall schedules demos 11:00 Lab
    dee at hall cancels demos
    ann at hall schedules lunch 12:00 Foyer
    cy at hall looks up keynote
    cy at hall looks up panel
    cy at hall looks up demos
    cy at hall looks up lunch
    """
  output = """
       0.001s  ann at hall schedules keynote 09:00 Auditorium
       0.021s    hall confirms to ann that keynote is at 09:00 Auditorium, token [hall:1]
       0.022s  bob at hall schedules keynote 10:00 Auditorium
       0.042s    hall confirms to bob that keynote is at 10:00 Auditorium, token [hall:2]
                   ! overruled unseen: keynote at 09:00 Auditorium (by ann)
       0.043s  dee at hall schedules panel 10:00 Auditorium
       0.063s    hall confirms to dee that panel is at 10:00 Auditorium, token [hall:3]
                   ! double-booked: 10:00 Auditorium has keynote (by bob), panel (by dee)
       0.064s  ann at hall schedules demos 11:00 Lab
       0.084s    hall confirms to ann that demos is at 11:00 Lab, token [hall:4]
       0.085s  dee at hall cancels demos
       0.105s    hall confirms to dee that demos is canceled, token [hall:5]
                   ! overruled unseen: demos at 11:00 Lab (by ann)
       0.106s  ann at hall schedules lunch 12:00 Foyer
       0.126s    hall confirms to ann that lunch is at 12:00 Foyer, token [hall:6]
       0.127s  cy at hall looks up keynote
       0.147s    hall tells cy that keynote is at 10:00 Auditorium (by bob), token [hall:6]
                   ! double-booked: 10:00 Auditorium has keynote (by bob), panel (by dee)
                   ! overruled unseen: keynote at 09:00 Auditorium (by ann)
       0.148s  cy at hall looks up panel
       0.168s    hall tells cy that panel is at 10:00 Auditorium (by dee), token [hall:6]
                   ! double-booked: 10:00 Auditorium has keynote (by bob), panel (by dee)
       0.169s  cy at hall looks up demos
       0.189s    hall tells cy that demos is canceled (by dee), token [hall:6]
                   ! overruled unseen: demos at 11:00 Lab (by ann)
       0.190s  cy at hall looks up lunch
       0.210s    hall tells cy that lunch is at 12:00 Foyer (by ann), token [hall:6]
       0.210s  settle
       5.010s    every replica agrees on the program
                   10:00 Auditorium: keynote (by bob)
                   10:00 Auditorium: panel (by dee)
                   12:00 Foyer: lunch (by ann)
                   ! double-booked: 10:00 Auditorium has keynote (by bob), panel (by dee)
                   ! overruled unseen: demos at 11:00 Lab (by ann)
                   ! overruled unseen: keynote at 09:00 Auditorium (by ann)
    Requests: 6 confirmed, 4 read, 0 turned away, 0 unanswered.
    Messages: 20 delivered, 0 lost. Crashes: 0.
    Every promise was kept.
    """
  expect_run(input, output)
}

test "a quiet run prints no warnings" with scenarios {
  input = """
    replicas hall
    ann at hall schedules keynote 09:00 Auditorium
    bob at hall schedules keynote 10:00 Auditorium
    cy at hall schedules panel 10:00 Auditorium
    ann at hall reads
    """
  output = """
    Requests: 3 confirmed, 1 read, 0 turned away, 0 unanswered.
    Messages: 8 delivered, 0 lost. Crashes: 0.
    Every promise was kept.
    """
  expect_run(input, output, "--show quiet")
}
