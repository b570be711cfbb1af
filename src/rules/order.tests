// The order in which a program's lines and its warnings are printed.
import server/scenarios
import ../main { expect_run, responses, with_tool }

test "a slot's talks are sorted by name, and slots by their lines" with scenarios {
  with_tool(() => {
    ten = "! double-booked: 10:00 has a (by bob), a! (by ann)"
    nine = "! double-booked: 9:00 has b (by ann), c (by ann)"
    expect responses([
      "ann at hall schedules c 9:00",
      "ann at hall schedules b 9:00",
      "ann at hall schedules a! 10:00",
      "bob at hall schedules a 10:00",
    ])
      == [
        "hall confirms to ann that c is at 9:00, token [hall:1]",
        "hall confirms to ann that b is at 9:00, token [hall:2]",
        nine,
        "hall confirms to ann that a! is at 10:00, token [hall:3]",
        "hall confirms to bob that a is at 10:00, token [hall:4]",
        ten,
        "every replica agrees on the program",
        "9:00: b (by ann)",
        "9:00: c (by ann)",
        "10:00: a (by bob)",
        "10:00: a! (by ann)",
        nine,
        ten,
      ]
  })
}

test "the numbers in a program's lines and in warnings are sorted as numbers" with scenarios {
  input = """
    replicas hall
    ann at hall schedules panel 10:00 Room 2
    ann at hall schedules demos 10:00 Room 2
    ann at hall schedules talk2 9:00 Room 10
    ann at hall schedules talk10 9:00 Room 10
    ann at hall schedules keynote 9:00 Room 2
    ann at hall schedules posters 09:00 Room 2
    ann at hall schedules far 100000000000000000000
    ann at hall schedules near 99999999999999999999
    bob at hall reads
    """
  output = """
       0.001s  ann at hall schedules panel 10:00 Room 2
       0.021s    hall confirms to ann that panel is at 10:00 Room 2, token [hall:1]
       0.022s  ann at hall schedules demos 10:00 Room 2
       0.042s    hall confirms to ann that demos is at 10:00 Room 2, token [hall:2]
                   ! double-booked: 10:00 Room 2 has demos (by ann), panel (by ann)
       0.043s  ann at hall schedules talk2 9:00 Room 10
       0.063s    hall confirms to ann that talk2 is at 9:00 Room 10, token [hall:3]
       0.064s  ann at hall schedules talk10 9:00 Room 10
       0.084s    hall confirms to ann that talk10 is at 9:00 Room 10, token [hall:4]
                   ! double-booked: 9:00 Room 10 has talk10 (by ann), talk2 (by ann)
       0.085s  ann at hall schedules keynote 9:00 Room 2
       0.105s    hall confirms to ann that keynote is at 9:00 Room 2, token [hall:5]
       0.106s  ann at hall schedules posters 09:00 Room 2
       0.126s    hall confirms to ann that posters is at 09:00 Room 2, token [hall:6]
       0.127s  ann at hall schedules far 100000000000000000000
       0.147s    hall confirms to ann that far is at 100000000000000000000, token [hall:7]
       0.148s  ann at hall schedules near 99999999999999999999
       0.168s    hall confirms to ann that near is at 99999999999999999999, token [hall:8]
       0.169s  bob at hall reads
       0.189s    hall shows bob the program, token [hall:8]
                   9:00 Room 2: keynote (by ann)
                   09:00 Room 2: posters (by ann)
                   9:00 Room 10: talk2 (by ann)
                   9:00 Room 10: talk10 (by ann)
                   10:00 Room 2: demos (by ann)
                   10:00 Room 2: panel (by ann)
                   99999999999999999999: near (by ann)
                   100000000000000000000: far (by ann)
                   ! double-booked: 9:00 Room 10 has talk10 (by ann), talk2 (by ann)
                   ! double-booked: 10:00 Room 2 has demos (by ann), panel (by ann)
       0.189s  settle
       4.989s    every replica agrees on the program
                   9:00 Room 2: keynote (by ann)
                   09:00 Room 2: posters (by ann)
                   9:00 Room 10: talk2 (by ann)
                   9:00 Room 10: talk10 (by ann)
                   10:00 Room 2: demos (by ann)
                   10:00 Room 2: panel (by ann)
                   99999999999999999999: near (by ann)
                   100000000000000000000: far (by ann)
                   ! double-booked: 9:00 Room 10 has talk10 (by ann), talk2 (by ann)
                   ! double-booked: 10:00 Room 2 has demos (by ann), panel (by ann)
    Requests: 8 confirmed, 1 read, 0 turned away, 0 unanswered.
    Messages: 18 delivered, 0 lost. Crashes: 0.
    Every promise was kept.
    """
  expect_run(input, output)
}
