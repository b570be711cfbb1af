// What counts as having seen an edit, and which later edits clear it.
import server/scenarios
import ../main { expect_run, responses, with_tool }

test "putting a talk where it already is clears an edit that a confirmation warned of"
    with scenarios {
  input = """
    replicas hall
    ann at hall schedules keynote 09:00 Auditorium
    bob at hall schedules panel 11:00 Room B
    bob at hall schedules keynote 10:00 Auditorium
    bob at hall schedules panel 12:00 Room B
    bob at hall schedules keynote 10:00 Auditorium
    cy at hall reads
    cy at hall schedules keynote 14:00 Auditorium
    """
  output = """
       0.001s  ann at hall schedules keynote 09:00 Auditorium
       0.021s    hall confirms to ann that keynote is at 09:00 Auditorium, token [hall:1]
       0.022s  bob at hall schedules panel 11:00 Room B
       0.042s    hall confirms to bob that panel is at 11:00 Room B, token [hall:2]
       0.043s  bob at hall schedules keynote 10:00 Auditorium
       0.063s    hall confirms to bob that keynote is at 10:00 Auditorium, token [hall:3]
                   ! overruled unseen: keynote at 09:00 Auditorium (by ann)
       0.064s  bob at hall schedules panel 12:00 Room B
       0.084s    hall confirms to bob that panel is at 12:00 Room B, token [hall:4]
       0.085s  bob at hall schedules keynote 10:00 Auditorium
       0.105s    hall confirms to bob that keynote is at 10:00 Auditorium, token [hall:5]
       0.106s  cy at hall reads
       0.126s    hall shows cy the program, token [hall:5]
                   10:00 Auditorium: keynote (by bob)
                   12:00 Room B: panel (by bob)
       0.127s  cy at hall schedules keynote 14:00 Auditorium
       0.147s    hall confirms to cy that keynote is at 14:00 Auditorium, token [hall:6]
       0.147s  settle
       4.947s    every replica agrees on the program
                   12:00 Room B: panel (by bob)
                   14:00 Auditorium: keynote (by cy)
    Requests: 6 confirmed, 1 read, 0 turned away, 0 unanswered.
    Messages: 14 delivered, 0 lost. Crashes: 0.
    Every promise was kept.
    """
  expect_run(input, output)
}

test "an organizer's own edit or the same wish clears, and a read shows a cancellation"
    with scenarios {
  input = """
    replicas hall
    ann at hall schedules keynote 08:00 Auditorium
    ann at hall schedules keynote 09:00 Auditorium
    bob at hall schedules keynote 09:00 Auditorium
    cy at hall cancels keynote
    dee at hall cancels keynote
    eli at hall reads
    eli at hall schedules keynote 10:00 Auditorium
    """
  output = """
       0.001s  ann at hall schedules keynote 08:00 Auditorium
       0.021s    hall confirms to ann that keynote is at 08:00 Auditorium, token [hall:1]
       0.022s  ann at hall schedules keynote 09:00 Auditorium
       0.042s    hall confirms to ann that keynote is at 09:00 Auditorium, token [hall:2]
       0.043s  bob at hall schedules keynote 09:00 Auditorium
       0.063s    hall confirms to bob that keynote is at 09:00 Auditorium, token [hall:3]
       0.064s  cy at hall cancels keynote
       0.084s    hall confirms to cy that keynote is canceled, token [hall:4]
                   ! overruled unseen: keynote at 09:00 Auditorium (by bob)
       0.085s  dee at hall cancels keynote
       0.105s    hall confirms to dee that keynote is canceled, token [hall:5]
                   ! overruled unseen: keynote at 09:00 Auditorium (by bob)
       0.106s  eli at hall reads
       0.126s    hall shows eli the program, token [hall:5]
                   no talks
                   ! overruled unseen: keynote at 09:00 Auditorium (by bob)
       0.127s  eli at hall schedules keynote 10:00 Auditorium
       0.147s    hall confirms to eli that keynote is at 10:00 Auditorium, token [hall:6]
       0.147s  settle
       4.947s    every replica agrees on the program
                   10:00 Auditorium: keynote (by eli)
    Requests: 6 confirmed, 1 read, 0 turned away, 0 unanswered.
    Messages: 14 delivered, 0 lost. Crashes: 0.
    Every promise was kept.
    """
  expect_run(input, output)
}

test "neither a token nor what settle prints counts as seeing, and a crash keeps warnings"
    with scenarios {
  input = """
    replicas hall annex
    cut hall annex
    ann at hall cancels keynote
    bob at annex schedules keynote 10:00 Auditorium
    cy at annex reads
    crash hall
    settle
    cy at hall schedules keynote 11:00 Auditorium
    crash hall
    restart hall
    dee at hall reads
    """
  output = """
       0.000s  cut hall annex
       0.001s  ann at hall cancels keynote
       0.021s    hall confirms to ann that keynote is canceled, token [hall:1]
       0.022s  bob at annex schedules keynote 10:00 Auditorium
       0.042s    annex confirms to bob that keynote is at 10:00 Auditorium, token [annex:1]
       0.043s  cy at annex reads
       0.063s    annex shows cy the program, token [annex:1]
                   10:00 Auditorium: keynote (by bob)
       0.063s  crash hall
       0.063s  settle
       5.863s    every replica agrees on the program
                   10:00 Auditorium: keynote (by bob)
                   ! overruled unseen: keynote canceled (by ann)
       5.864s  cy at hall schedules keynote 11:00 Auditorium
       5.884s    hall confirms to cy that keynote is at 11:00 Auditorium, token [hall:2 annex:1]
                   ! overruled unseen: keynote canceled (by ann)
       5.884s  crash hall
       5.884s  restart hall
       5.885s  dee at hall reads
       5.905s    hall shows dee the program, token [hall:2 annex:1]
                   11:00 Auditorium: keynote (by cy)
                   ! overruled unseen: keynote canceled (by ann)
       5.905s  settle
      11.705s    every replica agrees on the program
                   11:00 Auditorium: keynote (by cy)
                   ! overruled unseen: keynote canceled (by ann)
    Requests: 3 confirmed, 2 read, 0 turned away, 0 unanswered.
    Messages: 34 delivered, 0 lost. Crashes: 2.
    Every promise was kept.
    """
  expect_run(input, output)
}

test "an ignored answer isn't seen, and any later edit can clear, not just the next"
    with scenarios {
  input = """
    replicas hall
    ann at hall schedules keynote 09:00 Auditorium
    bob at hall reads &
    bob at hall schedules keynote 10:00 Auditorium
    cy at hall schedules keynote 08:00 Auditorium
    dee at hall schedules keynote 09:00 Auditorium
    """
  output = """
       0.001s  ann at hall schedules keynote 09:00 Auditorium
       0.021s    hall confirms to ann that keynote is at 09:00 Auditorium, token [hall:1]
       0.022s  bob at hall reads &
       0.023s  bob at hall schedules keynote 10:00 Auditorium
       0.043s    hall confirms to bob that keynote is at 10:00 Auditorium, token [hall:2]
                   ! overruled unseen: keynote at 09:00 Auditorium (by ann)
       0.044s  cy at hall schedules keynote 08:00 Auditorium
       0.064s    hall confirms to cy that keynote is at 08:00 Auditorium, token [hall:3]
                   ! overruled unseen: keynote at 09:00 Auditorium (by ann)
                   ! overruled unseen: keynote at 10:00 Auditorium (by bob)
       0.065s  dee at hall schedules keynote 09:00 Auditorium
       0.085s    hall confirms to dee that keynote is at 09:00 Auditorium, token [hall:4]
                   ! overruled unseen: keynote at 08:00 Auditorium (by cy)
                   ! overruled unseen: keynote at 10:00 Auditorium (by bob)
       0.085s  settle
       4.885s    every replica agrees on the program
                   09:00 Auditorium: keynote (by dee)
                   ! overruled unseen: keynote at 08:00 Auditorium (by cy)
                   ! overruled unseen: keynote at 10:00 Auditorium (by bob)
    Requests: 4 confirmed, 0 read, 0 turned away, 0 unanswered.
    Messages: 10 delivered, 0 lost. Crashes: 0.
    Every promise was kept.
    """
  expect_run(input, output)
}

test "two organizers who clear a warning at once cause a new one" with scenarios {
  input = """
    replicas hall annex
    cut hall annex
    ann at hall schedules keynote 09:00 Auditorium
    bob at annex schedules keynote 10:00 Auditorium
    mend hall annex
    wait 2s
    cut hall annex
    ann at hall reads
    bob at annex reads
    ann at hall schedules keynote 11:00 Auditorium
    bob at annex schedules keynote 12:00 Auditorium
    """
  output = """
       0.000s  cut hall annex
       0.001s  ann at hall schedules keynote 09:00 Auditorium
       0.021s    hall confirms to ann that keynote is at 09:00 Auditorium, token [hall:1]
       0.022s  bob at annex schedules keynote 10:00 Auditorium
       0.042s    annex confirms to bob that keynote is at 10:00 Auditorium, token [annex:1]
       0.042s  mend hall annex
       0.042s  wait 2s
       2.042s  cut hall annex
       2.043s  ann at hall reads
       2.063s    hall shows ann the program, token [hall:1 annex:1]
                   10:00 Auditorium: keynote (by bob)
                   ! overruled unseen: keynote at 09:00 Auditorium (by ann)
       2.064s  bob at annex reads
       2.084s    annex shows bob the program, token [hall:1 annex:1]
                   10:00 Auditorium: keynote (by bob)
                   ! overruled unseen: keynote at 09:00 Auditorium (by ann)
       2.085s  ann at hall schedules keynote 11:00 Auditorium
       2.105s    hall confirms to ann that keynote is at 11:00 Auditorium, token [hall:2 annex:1]
       2.106s  bob at annex schedules keynote 12:00 Auditorium
       2.126s    annex confirms to bob that keynote is at 12:00 Auditorium, token [hall:1 annex:2]
       2.126s  settle
       7.926s    every replica agrees on the program
                   12:00 Auditorium: keynote (by bob)
                   ! overruled unseen: keynote at 11:00 Auditorium (by ann)
    Requests: 4 confirmed, 2 read, 0 turned away, 0 unanswered.
    Messages: 30 delivered, 0 lost. Crashes: 0.
    Every promise was kept.
    """
  expect_run(input, output)
}

test "looking a talk up and then moving it overrules nothing unseen" with scenarios {
  input = """
    replicas hall
    ann at hall schedules keynote 09:00 Auditorium
    bob at hall schedules keynote 10:00 Auditorium
    cy at hall looks up keynote
    cy at hall schedules keynote 11:00 Auditorium
    ann at hall looks up keynote
    """
  output = """
       0.001s  ann at hall schedules keynote 09:00 Auditorium
       0.021s    hall confirms to ann that keynote is at 09:00 Auditorium, token [hall:1]
       0.022s  bob at hall schedules keynote 10:00 Auditorium
       0.042s    hall confirms to bob that keynote is at 10:00 Auditorium, token [hall:2]
                   ! overruled unseen: keynote at 09:00 Auditorium (by ann)
       0.043s  cy at hall looks up keynote
       0.063s    hall tells cy that keynote is at 10:00 Auditorium (by bob), token [hall:2]
                   ! overruled unseen: keynote at 09:00 Auditorium (by ann)
       0.064s  cy at hall schedules keynote 11:00 Auditorium
       0.084s    hall confirms to cy that keynote is at 11:00 Auditorium, token [hall:3]
       0.085s  ann at hall looks up keynote
       0.105s    hall tells ann that keynote is at 11:00 Auditorium (by cy), token [hall:3]
       0.105s  settle
       4.905s    every replica agrees on the program
                   11:00 Auditorium: keynote (by cy)
    Requests: 3 confirmed, 2 read, 0 turned away, 0 unanswered.
    Messages: 10 delivered, 0 lost. Crashes: 0.
    Every promise was kept.
    """
  expect_run(input, output)
}

test "a lookup shows the talks that its warnings name, and no others" with scenarios {
  with_tool(() => {
    printed = responses([
      "ann at hall schedules keynote 09:00",
      "ann at hall schedules panel 09:00",
      "ann at hall schedules lunch 12:00",
      "cy at hall looks up keynote",
      "cy at hall cancels panel",
      "cy at hall cancels lunch",
    ])

    expect printed.last_items(3) == [
      "every replica agrees on the program",
      "09:00: keynote (by ann)",
      "! overruled unseen: lunch at 12:00 (by ann)",
    ]
  })
}

test "a lookup adds to what a read showed, and shows no talk that it doesn't name" with scenarios {
  input = """
    replicas hall
    ann at hall schedules demos 11:00
    cy at hall reads
    ann at hall schedules keynote 09:00
    ann at hall schedules panel 09:00
    ann at hall schedules lunch 12:00
    cy at hall looks up keynote
    cy at hall cancels demos
    cy at hall cancels panel
    cy at hall cancels lunch
    """
  output = """
       0.001s  ann at hall schedules demos 11:00
       0.021s    hall confirms to ann that demos is at 11:00, token [hall:1]
       0.022s  cy at hall reads
       0.042s    hall shows cy the program, token [hall:1]
                   11:00: demos (by ann)
       0.043s  ann at hall schedules keynote 09:00
       0.063s    hall confirms to ann that keynote is at 09:00, token [hall:2]
       0.064s  ann at hall schedules panel 09:00
       0.084s    hall confirms to ann that panel is at 09:00, token [hall:3]
                   ! double-booked: 09:00 has keynote (by ann), panel (by ann)
       0.085s  ann at hall schedules lunch 12:00
       0.105s    hall confirms to ann that lunch is at 12:00, token [hall:4]
       0.106s  cy at hall looks up keynote
       0.126s    hall tells cy that keynote is at 09:00 (by ann), token [hall:4]
                   ! double-booked: 09:00 has keynote (by ann), panel (by ann)
       0.127s  cy at hall cancels demos
       0.147s    hall confirms to cy that demos is canceled, token [hall:5]
       0.148s  cy at hall cancels panel
       0.168s    hall confirms to cy that panel is canceled, token [hall:6]
       0.169s  cy at hall cancels lunch
       0.189s    hall confirms to cy that lunch is canceled, token [hall:7]
                   ! overruled unseen: lunch at 12:00 (by ann)
       0.189s  settle
       4.989s    every replica agrees on the program
                   09:00: keynote (by ann)
                   ! overruled unseen: lunch at 12:00 (by ann)
    Requests: 7 confirmed, 2 read, 0 turned away, 0 unanswered.
    Messages: 18 delivered, 0 lost. Crashes: 0.
    Every promise was kept.
    """
  expect_run(input, output)
}

test "an edit clears all that was seen of its talk in other talks' double bookings" with scenarios {
  input = """
    replicas hall
    ann at hall schedules keynote 09:00
    ann at hall schedules demos 10:00
    dee at hall schedules panel 09:00
    cy at hall looks up keynote
    bob at hall schedules panel 10:00
    cy at hall looks up demos
    eli at hall cancels panel
    bob at hall schedules panel 10:00
    cy at hall looks up demos
    cy at hall schedules panel 11:00
    """
  output = """
       0.001s  ann at hall schedules keynote 09:00
       0.021s    hall confirms to ann that keynote is at 09:00, token [hall:1]
       0.022s  ann at hall schedules demos 10:00
       0.042s    hall confirms to ann that demos is at 10:00, token [hall:2]
       0.043s  dee at hall schedules panel 09:00
       0.063s    hall confirms to dee that panel is at 09:00, token [hall:3]
                   ! double-booked: 09:00 has keynote (by ann), panel (by dee)
       0.064s  cy at hall looks up keynote
       0.084s    hall tells cy that keynote is at 09:00 (by ann), token [hall:3]
                   ! double-booked: 09:00 has keynote (by ann), panel (by dee)
       0.085s  bob at hall schedules panel 10:00
       0.105s    hall confirms to bob that panel is at 10:00, token [hall:4]
                   ! double-booked: 10:00 has demos (by ann), panel (by bob)
                   ! overruled unseen: panel at 09:00 (by dee)
       0.106s  cy at hall looks up demos
       0.126s    hall tells cy that demos is at 10:00 (by ann), token [hall:4]
                   ! double-booked: 10:00 has demos (by ann), panel (by bob)
       0.127s  eli at hall cancels panel
       0.147s    hall confirms to eli that panel is canceled, token [hall:5]
                   ! overruled unseen: panel at 09:00 (by dee)
                   ! overruled unseen: panel at 10:00 (by bob)
       0.148s  bob at hall schedules panel 10:00
       0.168s    hall confirms to bob that panel is at 10:00, token [hall:6]
                   ! double-booked: 10:00 has demos (by ann), panel (by bob)
                   ! overruled unseen: panel canceled (by eli)
       0.169s  cy at hall looks up demos
       0.189s    hall tells cy that demos is at 10:00 (by ann), token [hall:6]
                   ! double-booked: 10:00 has demos (by ann), panel (by bob)
       0.190s  cy at hall schedules panel 11:00
       0.210s    hall confirms to cy that panel is at 11:00, token [hall:7]
                   ! overruled unseen: panel canceled (by eli)
       0.210s  settle
       5.010s    every replica agrees on the program
                   09:00: keynote (by ann)
                   10:00: demos (by ann)
                   11:00: panel (by cy)
                   ! overruled unseen: panel canceled (by eli)
    Requests: 7 confirmed, 3 read, 0 turned away, 0 unanswered.
    Messages: 20 delivered, 0 lost. Crashes: 0.
    Every promise was kept.
    """
  expect_run(input, output)
}
