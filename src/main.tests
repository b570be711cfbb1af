// These tests run the real main on a simulated machine.
import server/scenarios { CommandResult, run_command, write_file }

const walk: [u8] = embed "../examples/walk.txt"
const walk_output: [u8] = embed "../examples/walk.out"

fn with_tool(scene: fn()) { scenarios.run(main, autostart: false, files: [], scene) }

// Plays these lines on three replicas, and returns the responses and programs, without their times.
fn responses(lines: [Str]) -> List<Text> {
  ran = run_command("run -", input: "replicas hall annex cafe\n{lines.join("\n")}")
  expect ran.exit_code == 0 and ran.stdout.ends_with("Every promise was kept.\n")
  ran.stdout.lines().filter(line => line.slice(9, 13) == "    ").map(line => "{line[13..].trim()}")
}

fn expect_run(input: Str, output: Str, options: Str = "") {
  with_tool(() => {
    expect run_command("run - {options}", input: input) == CommandResult { stdout: "{output}\n" }
  })
}

test "the example's whole output" with scenarios {
  with_tool(() => {
    expect run_command("run -", input: walk.utf8_lossy())
      == CommandResult { stdout: walk_output.utf8_lossy() }
  })
}

test "what an organizer has read holds back a lagging replica too" with scenarios {
  with_tool(() => {
    expect responses([
      "cut hall annex",
      "cut cafe annex",
      "ann at hall schedules keynote 09:00",
      "bob at hall reads",
      "bob at annex reads",
      "bob at annex cancels keynote",
    ])
      == [
        "hall confirms to ann that keynote is at 09:00, token [hall:1]",
        "hall shows bob the program, token [hall:1]",
        "09:00: keynote (by ann)",
        "annex is behind, and can't serve bob yet",
        "annex is behind, and can't serve bob yet",
        "every replica agrees on the program",
        "09:00: keynote (by ann)",
      ]
  })
}

test "a replica catches up from a third one while the edit's origin is down" with scenarios {
  with_tool(() => {
    expect responses([
      "cut hall annex",
      "ann at hall schedules keynote 09:00",
      "ann at cafe cancels keynote",
      "crash hall",
      "ann at annex reads",
    ])
      == [
        "hall confirms to ann that keynote is at 09:00, token [hall:1]",
        "cafe confirms to ann that keynote is canceled, token [hall:1 cafe:1]",
        "annex shows ann the program, token [hall:1 cafe:1]",
        "no talks",
        "every replica agrees on the program",
        "no talks",
      ]
  })
}

test "a retried edit keeps its place behind one that was made after it" with scenarios {
  with_tool(() => {
    expect responses([
      "lose 100%",
      "ann at hall schedules keynote 09:00",
      "lose 0%",
      "bob at annex schedules keynote 10:00",
      "ann at annex retries",
      "ann at annex retries",
      "ann at annex reads",
    ])
      == [
        "ann got no answer from hall",
        "annex confirms to bob that keynote is at 10:00, token [annex:1]",
        "annex confirms to ann that keynote was at 09:00, but it's now at 10:00 (by bob), token [annex:2]",
        "! overruled unseen: keynote at 09:00 (by ann)",
        "ann has nothing to retry",
        "annex shows ann the program, token [annex:2]",
        "10:00: keynote (by bob)",
        "! overruled unseen: keynote at 09:00 (by ann)",
        "every replica agrees on the program",
        "10:00: keynote (by bob)",
        "! overruled unseen: keynote at 09:00 (by ann)",
      ]
  })
}

test "a confirmation names the later edit that stands" with scenarios {
  input = """
    replicas hall annex
    crash hall
    ann at hall schedules keynote 09:00 Auditorium
    bob at annex schedules keynote 10:00 Auditorium
    ann at annex retries
    ann at annex reads
    """
  output = """
       0.000s  crash hall
       0.001s  ann at hall schedules keynote 09:00 Auditorium
       3.100s    ann got no answer from hall
       3.101s  bob at annex schedules keynote 10:00 Auditorium
       3.121s    annex confirms to bob that keynote is at 10:00 Auditorium, token [annex:1]
       3.122s  ann at annex retries
       3.142s    annex confirms to ann that keynote was at 09:00 Auditorium, but it's now at 10:00 Auditorium (by bob), token [annex:2]
                   ! overruled unseen: keynote at 09:00 Auditorium (by ann)
       3.143s  ann at annex reads
       3.163s    annex shows ann the program, token [annex:2]
                   10:00 Auditorium: keynote (by bob)
                   ! overruled unseen: keynote at 09:00 Auditorium (by ann)
       3.163s  settle
       8.963s    every replica agrees on the program
                   10:00 Auditorium: keynote (by bob)
                   ! overruled unseen: keynote at 09:00 Auditorium (by ann)
    Requests: 2 confirmed, 1 read, 0 turned away, 1 unanswered.
    Messages: 17 delivered, 9 lost. Crashes: 1.
    Every promise was kept.
    """
  expect_run(input, output)
}

test "a confirmation tells of a cancellation, but not of a later edit to the same slot"
    with scenarios {
  input = """
    replicas hall annex
    delay 300ms
    ann at hall schedules keynote 09:00 Auditorium &
    cy at hall cancels panel &
    dee at hall schedules demos 14:00 Foyer &
    delay 10ms
    bob at hall cancels keynote
    bob at hall schedules panel 11:00 Room B
    bob at hall schedules demos 14:00 Foyer
    wait 1s
    """
  output = """
       0.000s  delay 300ms to 300ms
       0.001s  ann at hall schedules keynote 09:00 Auditorium &
       0.002s  cy at hall cancels panel &
       0.003s  dee at hall schedules demos 14:00 Foyer &
       0.003s  delay 10ms to 10ms
       0.004s  bob at hall cancels keynote
       0.024s    hall confirms to bob that keynote is canceled, token [hall:1]
       0.025s  bob at hall schedules panel 11:00 Room B
       0.045s    hall confirms to bob that panel is at 11:00 Room B, token [hall:2]
       0.046s  bob at hall schedules demos 14:00 Foyer
       0.066s    hall confirms to bob that demos is at 14:00 Foyer, token [hall:3]
       0.066s  wait 1s
       0.311s    hall confirms to ann that keynote was at 09:00 Auditorium, but it's now canceled (by bob), token [hall:4]
                   ! overruled unseen: keynote at 09:00 Auditorium (by ann)
       0.312s    hall confirms to cy that panel was canceled, but it's now at 11:00 Room B (by bob), token [hall:5]
                   ! overruled unseen: panel canceled (by cy)
       0.313s    hall confirms to dee that demos is at 14:00 Foyer, token [hall:6]
       1.066s  settle
       6.866s    every replica agrees on the program
                   11:00 Room B: panel (by bob)
                   14:00 Foyer: demos (by bob)
                   ! overruled unseen: keynote at 09:00 Auditorium (by ann)
                   ! overruled unseen: panel canceled (by cy)
    Requests: 6 confirmed, 0 read, 0 turned away, 0 unanswered.
    Messages: 25 delivered, 0 lost. Crashes: 0.
    Every promise was kept.
    """
  expect_run(input, output)
}

test "a confirmation doesn't tell of an edit that its replica hasn't heard of" with scenarios {
  input = """
    replicas hall annex
    cut hall annex
    crash hall
    ann at hall schedules keynote 09:00 Auditorium
    bob at annex schedules keynote 10:00 Auditorium
    restart hall
    ann at hall retries
    """
  output = """
       0.000s  cut hall annex
       0.000s  crash hall
       0.001s  ann at hall schedules keynote 09:00 Auditorium
       3.100s    ann got no answer from hall
       3.101s  bob at annex schedules keynote 10:00 Auditorium
       3.121s    annex confirms to bob that keynote is at 10:00 Auditorium, token [annex:1]
       3.121s  restart hall
       3.122s  ann at hall retries
       3.142s    hall confirms to ann that keynote is at 09:00 Auditorium, token [hall:1]
       3.142s  settle
       8.942s    every replica agrees on the program
                   10:00 Auditorium: keynote (by bob)
                   ! overruled unseen: keynote at 09:00 Auditorium (by ann)
    Requests: 2 confirmed, 0 read, 0 turned away, 1 unanswered.
    Messages: 16 delivered, 9 lost. Crashes: 1.
    Every promise was kept.
    """
  expect_run(input, output)
}

test "a read warns of both kinds, and seeing an edit and then moving its talk clears it"
    with scenarios {
  input = """
    replicas hall annex
    cut hall annex
    ann at hall schedules keynote 09:00 Auditorium
    bob at annex schedules keynote 10:00 Auditorium
    cy at hall schedules panel 10:00 Auditorium
    mend hall annex
    wait 2s
    ann at annex reads
    ann at annex schedules keynote 09:00 Auditorium
    bob at hall reads
    """
  output = """
       0.000s  cut hall annex
       0.001s  ann at hall schedules keynote 09:00 Auditorium
       0.021s    hall confirms to ann that keynote is at 09:00 Auditorium, token [hall:1]
       0.022s  bob at annex schedules keynote 10:00 Auditorium
       0.042s    annex confirms to bob that keynote is at 10:00 Auditorium, token [annex:1]
       0.043s  cy at hall schedules panel 10:00 Auditorium
       0.063s    hall confirms to cy that panel is at 10:00 Auditorium, token [hall:2]
       0.063s  mend hall annex
       0.063s  wait 2s
       2.064s  ann at annex reads
       2.084s    annex shows ann the program, token [hall:2 annex:1]
                   10:00 Auditorium: keynote (by bob)
                   10:00 Auditorium: panel (by cy)
                   ! double-booked: 10:00 Auditorium has keynote (by bob), panel (by cy)
                   ! overruled unseen: keynote at 09:00 Auditorium (by ann)
       2.085s  ann at annex schedules keynote 09:00 Auditorium
       2.105s    annex confirms to ann that keynote is at 09:00 Auditorium, token [hall:2 annex:2]
       2.106s  bob at hall reads
       2.126s    hall shows bob the program, token [hall:2 annex:1]
                   10:00 Auditorium: keynote (by bob)
                   10:00 Auditorium: panel (by cy)
                   ! double-booked: 10:00 Auditorium has keynote (by bob), panel (by cy)
                   ! overruled unseen: keynote at 09:00 Auditorium (by ann)
       2.126s  settle
       7.926s    every replica agrees on the program
                   09:00 Auditorium: keynote (by ann)
                   10:00 Auditorium: panel (by cy)
    Requests: 4 confirmed, 2 read, 0 turned away, 0 unanswered.
    Messages: 29 delivered, 0 lost. Crashes: 0.
    Every promise was kept.
    """
  expect_run(input, output)
}

test "a slot is double-booked only by the same text, and its warning counts as seeing its edits"
    with scenarios {
  input = """
    replicas hall
    ann at hall schedules panel 10:00 Room A
    bob at hall schedules keynote 10:00   Room A
    cy at hall schedules demos 10:00 Room A
    cy at hall schedules posters 10:00 room a
    bob at hall cancels panel
    bob at hall schedules demos 11:00 Room A
    """
  output = """
       0.001s  ann at hall schedules panel 10:00 Room A
       0.021s    hall confirms to ann that panel is at 10:00 Room A, token [hall:1]
       0.022s  bob at hall schedules keynote 10:00 Room A
       0.042s    hall confirms to bob that keynote is at 10:00 Room A, token [hall:2]
                   ! double-booked: 10:00 Room A has keynote (by bob), panel (by ann)
       0.043s  cy at hall schedules demos 10:00 Room A
       0.063s    hall confirms to cy that demos is at 10:00 Room A, token [hall:3]
                   ! double-booked: 10:00 Room A has demos (by cy), keynote (by bob), panel (by ann)
       0.064s  cy at hall schedules posters 10:00 room a
       0.084s    hall confirms to cy that posters is at 10:00 room a, token [hall:4]
       0.085s  bob at hall cancels panel
       0.105s    hall confirms to bob that panel is canceled, token [hall:5]
       0.106s  bob at hall schedules demos 11:00 Room A
       0.126s    hall confirms to bob that demos is at 11:00 Room A, token [hall:6]
                   ! overruled unseen: demos at 10:00 Room A (by cy)
       0.126s  settle
       4.926s    every replica agrees on the program
                   10:00 Room A: keynote (by bob)
                   10:00 room a: posters (by cy)
                   11:00 Room A: demos (by bob)
                   ! overruled unseen: demos at 10:00 Room A (by cy)
    Requests: 6 confirmed, 0 read, 0 turned away, 0 unanswered.
    Messages: 12 delivered, 0 lost. Crashes: 0.
    Every promise was kept.
    """
  expect_run(input, output)
}

test "putting a talk where it already is clears an edit that a confirmation warned of"
    with scenarios {
  input = """
    replicas hall
    ann at hall schedules keynote 09:00 Auditorium
    bob at hall schedules panel 11:00 Room B
    bob at hall schedules keynote 10:00 Auditorium
    bob at hall schedules panel 12:00 Room B
    bob at hall schedules keynote 10:00 Auditorium
    cy at hall reads
    cy at hall schedules keynote 14:00 Auditorium
    """
  output = """
       0.001s  ann at hall schedules keynote 09:00 Auditorium
       0.021s    hall confirms to ann that keynote is at 09:00 Auditorium, token [hall:1]
       0.022s  bob at hall schedules panel 11:00 Room B
       0.042s    hall confirms to bob that panel is at 11:00 Room B, token [hall:2]
       0.043s  bob at hall schedules keynote 10:00 Auditorium
       0.063s    hall confirms to bob that keynote is at 10:00 Auditorium, token [hall:3]
                   ! overruled unseen: keynote at 09:00 Auditorium (by ann)
       0.064s  bob at hall schedules panel 12:00 Room B
       0.084s    hall confirms to bob that panel is at 12:00 Room B, token [hall:4]
       0.085s  bob at hall schedules keynote 10:00 Auditorium
       0.105s    hall confirms to bob that keynote is at 10:00 Auditorium, token [hall:5]
       0.106s  cy at hall reads
       0.126s    hall shows cy the program, token [hall:5]
                   10:00 Auditorium: keynote (by bob)
                   12:00 Room B: panel (by bob)
       0.127s  cy at hall schedules keynote 14:00 Auditorium
       0.147s    hall confirms to cy that keynote is at 14:00 Auditorium, token [hall:6]
       0.147s  settle
       4.947s    every replica agrees on the program
                   12:00 Room B: panel (by bob)
                   14:00 Auditorium: keynote (by cy)
    Requests: 6 confirmed, 1 read, 0 turned away, 0 unanswered.
    Messages: 14 delivered, 0 lost. Crashes: 0.
    Every promise was kept.
    """
  expect_run(input, output)
}

test "an organizer's own edit or the same wish clears, and a read shows a cancellation"
    with scenarios {
  input = """
    replicas hall
    ann at hall schedules keynote 08:00 Auditorium
    ann at hall schedules keynote 09:00 Auditorium
    bob at hall schedules keynote 09:00 Auditorium
    cy at hall cancels keynote
    dee at hall cancels keynote
    eli at hall reads
    eli at hall schedules keynote 10:00 Auditorium
    """
  output = """
       0.001s  ann at hall schedules keynote 08:00 Auditorium
       0.021s    hall confirms to ann that keynote is at 08:00 Auditorium, token [hall:1]
       0.022s  ann at hall schedules keynote 09:00 Auditorium
       0.042s    hall confirms to ann that keynote is at 09:00 Auditorium, token [hall:2]
       0.043s  bob at hall schedules keynote 09:00 Auditorium
       0.063s    hall confirms to bob that keynote is at 09:00 Auditorium, token [hall:3]
       0.064s  cy at hall cancels keynote
       0.084s    hall confirms to cy that keynote is canceled, token [hall:4]
                   ! overruled unseen: keynote at 09:00 Auditorium (by bob)
       0.085s  dee at hall cancels keynote
       0.105s    hall confirms to dee that keynote is canceled, token [hall:5]
                   ! overruled unseen: keynote at 09:00 Auditorium (by bob)
       0.106s  eli at hall reads
       0.126s    hall shows eli the program, token [hall:5]
                   no talks
                   ! overruled unseen: keynote at 09:00 Auditorium (by bob)
       0.127s  eli at hall schedules keynote 10:00 Auditorium
       0.147s    hall confirms to eli that keynote is at 10:00 Auditorium, token [hall:6]
       0.147s  settle
       4.947s    every replica agrees on the program
                   10:00 Auditorium: keynote (by eli)
    Requests: 6 confirmed, 1 read, 0 turned away, 0 unanswered.
    Messages: 14 delivered, 0 lost. Crashes: 0.
    Every promise was kept.
    """
  expect_run(input, output)
}

test "neither a token nor what settle prints counts as seeing, and a crash keeps warnings"
    with scenarios {
  input = """
    replicas hall annex
    cut hall annex
    ann at hall cancels keynote
    bob at annex schedules keynote 10:00 Auditorium
    cy at annex reads
    crash hall
    settle
    cy at hall schedules keynote 11:00 Auditorium
    crash hall
    restart hall
    dee at hall reads
    """
  output = """
       0.000s  cut hall annex
       0.001s  ann at hall cancels keynote
       0.021s    hall confirms to ann that keynote is canceled, token [hall:1]
       0.022s  bob at annex schedules keynote 10:00 Auditorium
       0.042s    annex confirms to bob that keynote is at 10:00 Auditorium, token [annex:1]
       0.043s  cy at annex reads
       0.063s    annex shows cy the program, token [annex:1]
                   10:00 Auditorium: keynote (by bob)
       0.063s  crash hall
       0.063s  settle
       5.863s    every replica agrees on the program
                   10:00 Auditorium: keynote (by bob)
                   ! overruled unseen: keynote canceled (by ann)
       5.864s  cy at hall schedules keynote 11:00 Auditorium
       5.884s    hall confirms to cy that keynote is at 11:00 Auditorium, token [hall:2 annex:1]
                   ! overruled unseen: keynote canceled (by ann)
       5.884s  crash hall
       5.884s  restart hall
       5.885s  dee at hall reads
       5.905s    hall shows dee the program, token [hall:2 annex:1]
                   11:00 Auditorium: keynote (by cy)
                   ! overruled unseen: keynote canceled (by ann)
       5.905s  settle
      11.705s    every replica agrees on the program
                   11:00 Auditorium: keynote (by cy)
                   ! overruled unseen: keynote canceled (by ann)
    Requests: 3 confirmed, 2 read, 0 turned away, 0 unanswered.
    Messages: 34 delivered, 0 lost. Crashes: 2.
    Every promise was kept.
    """
  expect_run(input, output)
}

test "an ignored answer isn't seen, and any later edit can clear, not just the next"
    with scenarios {
  input = """
    replicas hall
    ann at hall schedules keynote 09:00 Auditorium
    bob at hall reads &
    bob at hall schedules keynote 10:00 Auditorium
    cy at hall schedules keynote 08:00 Auditorium
    dee at hall schedules keynote 09:00 Auditorium
    """
  output = """
       0.001s  ann at hall schedules keynote 09:00 Auditorium
       0.021s    hall confirms to ann that keynote is at 09:00 Auditorium, token [hall:1]
       0.022s  bob at hall reads &
       0.023s  bob at hall schedules keynote 10:00 Auditorium
       0.043s    hall confirms to bob that keynote is at 10:00 Auditorium, token [hall:2]
                   ! overruled unseen: keynote at 09:00 Auditorium (by ann)
       0.044s  cy at hall schedules keynote 08:00 Auditorium
       0.064s    hall confirms to cy that keynote is at 08:00 Auditorium, token [hall:3]
                   ! overruled unseen: keynote at 09:00 Auditorium (by ann)
                   ! overruled unseen: keynote at 10:00 Auditorium (by bob)
       0.065s  dee at hall schedules keynote 09:00 Auditorium
       0.085s    hall confirms to dee that keynote is at 09:00 Auditorium, token [hall:4]
                   ! overruled unseen: keynote at 08:00 Auditorium (by cy)
                   ! overruled unseen: keynote at 10:00 Auditorium (by bob)
       0.085s  settle
       4.885s    every replica agrees on the program
                   09:00 Auditorium: keynote (by dee)
                   ! overruled unseen: keynote at 08:00 Auditorium (by cy)
                   ! overruled unseen: keynote at 10:00 Auditorium (by bob)
    Requests: 4 confirmed, 0 read, 0 turned away, 0 unanswered.
    Messages: 10 delivered, 0 lost. Crashes: 0.
    Every promise was kept.
    """
  expect_run(input, output)
}

test "two organizers who clear a warning at once cause a new one" with scenarios {
  input = """
    replicas hall annex
    cut hall annex
    ann at hall schedules keynote 09:00 Auditorium
    bob at annex schedules keynote 10:00 Auditorium
    mend hall annex
    wait 2s
    cut hall annex
    ann at hall reads
    bob at annex reads
    ann at hall schedules keynote 11:00 Auditorium
    bob at annex schedules keynote 12:00 Auditorium
    """
  output = """
       0.000s  cut hall annex
       0.001s  ann at hall schedules keynote 09:00 Auditorium
       0.021s    hall confirms to ann that keynote is at 09:00 Auditorium, token [hall:1]
       0.022s  bob at annex schedules keynote 10:00 Auditorium
       0.042s    annex confirms to bob that keynote is at 10:00 Auditorium, token [annex:1]
       0.042s  mend hall annex
       0.042s  wait 2s
       2.042s  cut hall annex
       2.043s  ann at hall reads
       2.063s    hall shows ann the program, token [hall:1 annex:1]
                   10:00 Auditorium: keynote (by bob)
                   ! overruled unseen: keynote at 09:00 Auditorium (by ann)
       2.064s  bob at annex reads
       2.084s    annex shows bob the program, token [hall:1 annex:1]
                   10:00 Auditorium: keynote (by bob)
                   ! overruled unseen: keynote at 09:00 Auditorium (by ann)
       2.085s  ann at hall schedules keynote 11:00 Auditorium
       2.105s    hall confirms to ann that keynote is at 11:00 Auditorium, token [hall:2 annex:1]
       2.106s  bob at annex schedules keynote 12:00 Auditorium
       2.126s    annex confirms to bob that keynote is at 12:00 Auditorium, token [hall:1 annex:2]
       2.126s  settle
       7.926s    every replica agrees on the program
                   12:00 Auditorium: keynote (by bob)
                   ! overruled unseen: keynote at 11:00 Auditorium (by ann)
    Requests: 4 confirmed, 2 read, 0 turned away, 0 unanswered.
    Messages: 30 delivered, 0 lost. Crashes: 0.
    Every promise was kept.
    """
  expect_run(input, output)
}

test "a quiet run prints no warnings" with scenarios {
  input = """
    replicas hall
    ann at hall schedules keynote 09:00 Auditorium
    bob at hall schedules keynote 10:00 Auditorium
    cy at hall schedules panel 10:00 Auditorium
    ann at hall reads
    """
  output = """
    Requests: 3 confirmed, 1 read, 0 turned away, 0 unanswered.
    Messages: 8 delivered, 0 lost. Crashes: 0.
    Every promise was kept.
    """
  expect_run(input, output, "--show quiet")
}

test "a slot's talks are sorted by name, and slots by their lines" with scenarios {
  with_tool(() => {
    ten = "! double-booked: 10:00 has a (by bob), a! (by ann)"
    nine = "! double-booked: 9:00 has b (by ann), c (by ann)"
    expect responses([
      "ann at hall schedules c 9:00",
      "ann at hall schedules b 9:00",
      "ann at hall schedules a! 10:00",
      "bob at hall schedules a 10:00",
    ])
      == [
        "hall confirms to ann that c is at 9:00, token [hall:1]",
        "hall confirms to ann that b is at 9:00, token [hall:2]",
        nine,
        "hall confirms to ann that a! is at 10:00, token [hall:3]",
        "hall confirms to bob that a is at 10:00, token [hall:4]",
        ten,
        "every replica agrees on the program",
        "9:00: b (by ann)",
        "9:00: c (by ann)",
        "10:00: a (by bob)",
        "10:00: a! (by ann)",
        nine,
        ten,
      ]
  })
}

test "the numbers in a program's lines and in warnings are sorted as numbers" with scenarios {
  input = """
    replicas hall
    ann at hall schedules panel 10:00 Room 2
    ann at hall schedules demos 10:00 Room 2
    ann at hall schedules talk2 9:00 Room 10
    ann at hall schedules talk10 9:00 Room 10
    ann at hall schedules keynote 9:00 Room 2
    ann at hall schedules posters 09:00 Room 2
    ann at hall schedules far 100000000000000000000
    ann at hall schedules near 99999999999999999999
    bob at hall reads
    """
  output = """
       0.001s  ann at hall schedules panel 10:00 Room 2
       0.021s    hall confirms to ann that panel is at 10:00 Room 2, token [hall:1]
       0.022s  ann at hall schedules demos 10:00 Room 2
       0.042s    hall confirms to ann that demos is at 10:00 Room 2, token [hall:2]
                   ! double-booked: 10:00 Room 2 has demos (by ann), panel (by ann)
       0.043s  ann at hall schedules talk2 9:00 Room 10
       0.063s    hall confirms to ann that talk2 is at 9:00 Room 10, token [hall:3]
       0.064s  ann at hall schedules talk10 9:00 Room 10
       0.084s    hall confirms to ann that talk10 is at 9:00 Room 10, token [hall:4]
                   ! double-booked: 9:00 Room 10 has talk10 (by ann), talk2 (by ann)
       0.085s  ann at hall schedules keynote 9:00 Room 2
       0.105s    hall confirms to ann that keynote is at 9:00 Room 2, token [hall:5]
       0.106s  ann at hall schedules posters 09:00 Room 2
       0.126s    hall confirms to ann that posters is at 09:00 Room 2, token [hall:6]
       0.127s  ann at hall schedules far 100000000000000000000
       0.147s    hall confirms to ann that far is at 100000000000000000000, token [hall:7]
       0.148s  ann at hall schedules near 99999999999999999999
       0.168s    hall confirms to ann that near is at 99999999999999999999, token [hall:8]
       0.169s  bob at hall reads
       0.189s    hall shows bob the program, token [hall:8]
                   9:00 Room 2: keynote (by ann)
                   09:00 Room 2: posters (by ann)
                   9:00 Room 10: talk2 (by ann)
                   9:00 Room 10: talk10 (by ann)
                   10:00 Room 2: demos (by ann)
                   10:00 Room 2: panel (by ann)
                   99999999999999999999: near (by ann)
                   100000000000000000000: far (by ann)
                   ! double-booked: 9:00 Room 10 has talk10 (by ann), talk2 (by ann)
                   ! double-booked: 10:00 Room 2 has demos (by ann), panel (by ann)
       0.189s  settle
       4.989s    every replica agrees on the program
                   9:00 Room 2: keynote (by ann)
                   09:00 Room 2: posters (by ann)
                   9:00 Room 10: talk2 (by ann)
                   9:00 Room 10: talk10 (by ann)
                   10:00 Room 2: demos (by ann)
                   10:00 Room 2: panel (by ann)
                   99999999999999999999: near (by ann)
                   100000000000000000000: far (by ann)
                   ! double-booked: 9:00 Room 10 has talk10 (by ann), talk2 (by ann)
                   ! double-booked: 10:00 Room 2 has demos (by ann), panel (by ann)
    Requests: 8 confirmed, 1 read, 0 turned away, 0 unanswered.
    Messages: 18 delivered, 0 lost. Crashes: 0.
    Every promise was kept.
    """
  expect_run(input, output)
}

test "a confirmation warns of the slot where its talk now stands" with scenarios {
  with_tool(() => {
    printed = responses([
      "cy at hall schedules lunch 09:00",
      "cy at hall schedules demos 09:00",
      "cy at hall schedules panel 10:00",
      "lose 100%",
      "ann at hall schedules keynote 09:00",
      "lose 0%",
      "bob at hall schedules keynote 10:00",
      "ann at hall retries",
    ])

    at = printed.find_where(line => line.contains("keynote was at 09:00")) else panic("no retry")
    expect printed[at + 1] == "! double-booked: 10:00 has keynote (by bob), panel (by cy)"
  })
}

test "a lookup tells of a talk's slot, of its cancellation, or that there's no such talk"
    with scenarios {
  input = """
    replicas hall
    cy at hall looks up keynote
    ann at hall schedules keynote 09:00 Auditorium
    ann at hall schedules demos 11:00 Room #3
    cy at hall looks up keynote
    cy at hall looks up demos # a speaker asked
    ann at hall cancels demos
    cy at hall looks up demos
    cy at hall looks up Keynote
    """
  output = """
       0.001s  cy at hall looks up keynote
       0.021s    hall tells cy that it has no talk named keynote, token []
       0.022s  ann at hall schedules keynote 09:00 Auditorium
       0.042s    hall confirms to ann that keynote is at 09:00 Auditorium, token [hall:1]
       0.043s  ann at hall schedules demos 11:00 Room #3
       0.063s    hall confirms to ann that demos is at 11:00 Room #3, token [hall:2]
       0.064s  cy at hall looks up keynote
       0.084s    hall tells cy that keynote is at 09:00 Auditorium (by ann), token [hall:2]
       0.085s  cy at hall looks up demos
       0.105s    hall tells cy that demos is at 11:00 Room #3 (by ann), token [hall:2]
       0.106s  ann at hall cancels demos
       0.126s    hall confirms to ann that demos is canceled, token [hall:3]
       0.127s  cy at hall looks up demos
       0.147s    hall tells cy that demos is canceled (by ann), token [hall:3]
       0.148s  cy at hall looks up Keynote
       0.168s    hall tells cy that it has no talk named Keynote, token [hall:3]
       0.168s  settle
       4.968s    every replica agrees on the program
                   09:00 Auditorium: keynote (by ann)
    Requests: 3 confirmed, 5 read, 0 turned away, 0 unanswered.
    Messages: 16 delivered, 0 lost. Crashes: 0.
    Every promise was kept.
    """
  expect_run(input, output)
}

test "a lookup has just its own talk's warnings" with scenarios {
  input = """
    replicas hall
    ann at hall schedules keynote 09:00 Auditorium
    bob at hall schedules keynote 10:00 Auditorium
    dee at hall schedules panel 10:00 Auditorium
    ann at hall schedules demos 11:00 Lab
    dee at hall cancels demos
    ann at hall schedules lunch 12:00 Foyer
    cy at hall looks up keynote
    cy at hall looks up panel
    cy at hall looks up demos
    cy at hall looks up lunch
    """
  output = """
       0.001s  ann at hall schedules keynote 09:00 Auditorium
       0.021s    hall confirms to ann that keynote is at 09:00 Auditorium, token [hall:1]
       0.022s  bob at hall schedules keynote 10:00 Auditorium
       0.042s    hall confirms to bob that keynote is at 10:00 Auditorium, token [hall:2]
                   ! overruled unseen: keynote at 09:00 Auditorium (by ann)
       0.043s  dee at hall schedules panel 10:00 Auditorium
       0.063s    hall confirms to dee that panel is at 10:00 Auditorium, token [hall:3]
                   ! double-booked: 10:00 Auditorium has keynote (by bob), panel (by dee)
       0.064s  ann at hall schedules demos 11:00 Lab
       0.084s    hall confirms to ann that demos is at 11:00 Lab, token [hall:4]
       0.085s  dee at hall cancels demos
       0.105s    hall confirms to dee that demos is canceled, token [hall:5]
                   ! overruled unseen: demos at 11:00 Lab (by ann)
       0.106s  ann at hall schedules lunch 12:00 Foyer
       0.126s    hall confirms to ann that lunch is at 12:00 Foyer, token [hall:6]
       0.127s  cy at hall looks up keynote
       0.147s    hall tells cy that keynote is at 10:00 Auditorium (by bob), token [hall:6]
                   ! double-booked: 10:00 Auditorium has keynote (by bob), panel (by dee)
                   ! overruled unseen: keynote at 09:00 Auditorium (by ann)
       0.148s  cy at hall looks up panel
       0.168s    hall tells cy that panel is at 10:00 Auditorium (by dee), token [hall:6]
                   ! double-booked: 10:00 Auditorium has keynote (by bob), panel (by dee)
       0.169s  cy at hall looks up demos
       0.189s    hall tells cy that demos is canceled (by dee), token [hall:6]
                   ! overruled unseen: demos at 11:00 Lab (by ann)
       0.190s  cy at hall looks up lunch
       0.210s    hall tells cy that lunch is at 12:00 Foyer (by ann), token [hall:6]
       0.210s  settle
       5.010s    every replica agrees on the program
                   10:00 Auditorium: keynote (by bob)
                   10:00 Auditorium: panel (by dee)
                   12:00 Foyer: lunch (by ann)
                   ! double-booked: 10:00 Auditorium has keynote (by bob), panel (by dee)
                   ! overruled unseen: demos at 11:00 Lab (by ann)
                   ! overruled unseen: keynote at 09:00 Auditorium (by ann)
    Requests: 6 confirmed, 4 read, 0 turned away, 0 unanswered.
    Messages: 20 delivered, 0 lost. Crashes: 0.
    Every promise was kept.
    """
  expect_run(input, output)
}

test "a lookup is turned away by a replica that's behind, and can be retried" with scenarios {
  input = """
    replicas hall annex
    cut hall annex
    ann at hall schedules keynote 09:00 Auditorium
    cy at annex looks up keynote
    ann at annex looks up keynote
    mend hall annex
    ann at annex retries
    ann at annex retries
    """
  output = """
       0.000s  cut hall annex
       0.001s  ann at hall schedules keynote 09:00 Auditorium
       0.021s    hall confirms to ann that keynote is at 09:00 Auditorium, token [hall:1]
       0.022s  cy at annex looks up keynote
       0.042s    annex tells cy that it has no talk named keynote, token []
       0.043s  ann at annex looks up keynote
       0.910s    annex is behind, and can't serve ann yet
       0.910s  mend hall annex
       0.911s  ann at annex retries
       0.951s    annex tells ann that keynote is at 09:00 Auditorium (by ann), token [hall:1]
       0.952s  ann at annex retries
       0.952s    ann has nothing to retry
       0.952s  settle
       6.752s    every replica agrees on the program
                   09:00 Auditorium: keynote (by ann)
    Requests: 1 confirmed, 2 read, 1 turned away, 0 unanswered.
    Messages: 23 delivered, 2 lost. Crashes: 0.
    Every promise was kept.
    """
  expect_run(input, output)
}

test "what a lookup gave holds back a lagging replica" with scenarios {
  input = """
    replicas hall annex
    ann at hall schedules keynote 09:00 Auditorium
    wait 2s
    cut hall annex
    ann at hall schedules keynote 10:00 Auditorium
    cy at annex looks up keynote
    cy at hall looks up keynote
    cy at annex reads
    cy at annex looks up keynote
    """
  output = """
       0.001s  ann at hall schedules keynote 09:00 Auditorium
       0.021s    hall confirms to ann that keynote is at 09:00 Auditorium, token [hall:1]
       0.021s  wait 2s
       2.021s  cut hall annex
       2.022s  ann at hall schedules keynote 10:00 Auditorium
       2.042s    hall confirms to ann that keynote is at 10:00 Auditorium, token [hall:2]
       2.043s  cy at annex looks up keynote
       2.063s    annex tells cy that keynote is at 09:00 Auditorium (by ann), token [hall:1]
       2.064s  cy at hall looks up keynote
       2.084s    hall tells cy that keynote is at 10:00 Auditorium (by ann), token [hall:2]
       2.085s  cy at annex reads
       2.910s    annex is behind, and can't serve cy yet
       2.911s  cy at annex looks up keynote
       3.810s    annex is behind, and can't serve cy yet
       3.810s  settle
       9.610s    every replica agrees on the program
                   10:00 Auditorium: keynote (by ann)
    Requests: 2 confirmed, 2 read, 2 turned away, 0 unanswered.
    Messages: 32 delivered, 6 lost. Crashes: 0.
    Every promise was kept.
    """
  expect_run(input, output)
}

test "looking a talk up and then moving it overrules nothing unseen" with scenarios {
  input = """
    replicas hall
    ann at hall schedules keynote 09:00 Auditorium
    bob at hall schedules keynote 10:00 Auditorium
    cy at hall looks up keynote
    cy at hall schedules keynote 11:00 Auditorium
    ann at hall looks up keynote
    """
  output = """
       0.001s  ann at hall schedules keynote 09:00 Auditorium
       0.021s    hall confirms to ann that keynote is at 09:00 Auditorium, token [hall:1]
       0.022s  bob at hall schedules keynote 10:00 Auditorium
       0.042s    hall confirms to bob that keynote is at 10:00 Auditorium, token [hall:2]
                   ! overruled unseen: keynote at 09:00 Auditorium (by ann)
       0.043s  cy at hall looks up keynote
       0.063s    hall tells cy that keynote is at 10:00 Auditorium (by bob), token [hall:2]
                   ! overruled unseen: keynote at 09:00 Auditorium (by ann)
       0.064s  cy at hall schedules keynote 11:00 Auditorium
       0.084s    hall confirms to cy that keynote is at 11:00 Auditorium, token [hall:3]
       0.085s  ann at hall looks up keynote
       0.105s    hall tells ann that keynote is at 11:00 Auditorium (by cy), token [hall:3]
       0.105s  settle
       4.905s    every replica agrees on the program
                   11:00 Auditorium: keynote (by cy)
    Requests: 3 confirmed, 2 read, 0 turned away, 0 unanswered.
    Messages: 10 delivered, 0 lost. Crashes: 0.
    Every promise was kept.
    """
  expect_run(input, output)
}

test "a lookup can go unanswered, or run in the background" with scenarios {
  input = """
    replicas hall annex
    ann at annex schedules keynote 09:00 Auditorium
    crash hall
    cy at hall looks up keynote
    cy at annex retries
    bob at annex looks up keynote &
    dee at annex looks up panel &
    wait 100ms
    """
  output = """
       0.001s  ann at annex schedules keynote 09:00 Auditorium
       0.021s    annex confirms to ann that keynote is at 09:00 Auditorium, token [annex:1]
       0.021s  crash hall
       0.022s  cy at hall looks up keynote
       3.100s    cy got no answer from hall
       3.101s  cy at annex retries
       3.121s    annex tells cy that keynote is at 09:00 Auditorium (by ann), token [annex:1]
       3.122s  bob at annex looks up keynote &
       3.123s  dee at annex looks up panel &
       3.123s  wait 100ms
       3.142s    annex tells bob that keynote is at 09:00 Auditorium (by ann), token [annex:1]
       3.143s    annex tells dee that it has no talk named panel, token [annex:1]
       3.223s  settle
       9.023s    every replica agrees on the program
                   09:00 Auditorium: keynote (by ann)
    Requests: 1 confirmed, 3 read, 0 turned away, 1 unanswered.
    Messages: 20 delivered, 9 lost. Crashes: 1.
    Every promise was kept.
    """
  expect_run(input, output)
}

test "a quiet lookup prints nothing, and still counts as a read" with scenarios {
  input = """
    replicas hall
    ann at hall schedules keynote 09:00 Auditorium
    bob at hall cancels keynote
    cy at hall looks up keynote
    cy at hall looks up panel
    """
  output = """
    Requests: 2 confirmed, 2 read, 0 turned away, 0 unanswered.
    Messages: 8 delivered, 0 lost. Crashes: 0.
    Every promise was kept.
    """
  expect_run(input, output, "--show quiet")
}

test "a lookup shows the talks that its warnings name, and no others" with scenarios {
  with_tool(() => {
    printed = responses([
      "ann at hall schedules keynote 09:00",
      "ann at hall schedules panel 09:00",
      "ann at hall schedules lunch 12:00",
      "cy at hall looks up keynote",
      "cy at hall cancels panel",
      "cy at hall cancels lunch",
    ])

    expect printed.last_items(3) == [
      "every replica agrees on the program",
      "09:00: keynote (by ann)",
      "! overruled unseen: lunch at 12:00 (by ann)",
    ]
  })
}

test "an edit that's still out is abandoned by the next" with scenarios {
  input = """
    replicas hall annex
    crash hall
    ann at hall schedules keynote 09:00 &
    ann at annex schedules panel 10:00
    ann at annex reads
    """
  output = """
       0.000s  crash hall
       0.001s  ann at hall schedules keynote 09:00 &
       0.002s  ann at annex schedules panel 10:00
       0.002s    ann abandons an unconfirmed edit: keynote at 09:00
       0.022s    annex confirms to ann that panel is at 10:00, token [annex:1]
       0.023s  ann at annex reads
       0.043s    annex shows ann the program, token [annex:1]
                   10:00: panel (by ann)
       0.043s  settle
       5.843s    every replica agrees on the program
                   10:00: panel (by ann)
    Requests: 1 confirmed, 1 read, 0 turned away, 0 unanswered.
    Messages: 15 delivered, 1 lost. Crashes: 1.
    Every promise was kept.
    """
  expect_run(input, output)
}

test "an edit that was turned away or unanswered is abandoned, but not by a retry" with scenarios {
  input = """
    replicas hall annex
    cut hall annex
    ann at hall schedules demos 11:00
    ann at annex cancels demos
    ann at annex retries
    ann at hall reads
    crash hall
    bob at hall schedules keynote 09:00
    bob at annex looks up keynote
    restart hall
    bob at hall retries
    """
  output = """
       0.000s  cut hall annex
       0.001s  ann at hall schedules demos 11:00
       0.021s    hall confirms to ann that demos is at 11:00, token [hall:1]
       0.022s  ann at annex cancels demos
       0.910s    annex is behind, and can't serve ann yet
       0.911s  ann at annex retries
       1.810s    annex is behind, and can't serve ann yet
       1.811s  ann at hall reads
       1.811s    ann abandons an unconfirmed edit: demos canceled
       1.831s    hall shows ann the program, token [hall:1]
                   11:00: demos (by ann)
       1.831s  crash hall
       1.832s  bob at hall schedules keynote 09:00
       4.900s    bob got no answer from hall
       4.901s  bob at annex looks up keynote
       4.901s    bob abandons an unconfirmed edit: keynote at 09:00
       4.921s    annex tells bob that it has no talk named keynote, token []
       4.921s  restart hall
       4.922s  bob at hall retries
       4.922s    bob has nothing to retry
       4.922s  settle
      10.722s    every replica agrees on the program
                   11:00: demos (by ann)
    Requests: 1 confirmed, 2 read, 2 turned away, 1 unanswered.
    Messages: 24 delivered, 15 lost. Crashes: 1.
    Every promise was kept.
    """
  expect_run(input, output)
}

test "only an edit is called abandoned, just once, and it may still take effect" with scenarios {
  input = """
    replicas hall
    ann at hall reads &
    ann at hall schedules keynote 09:00 &
    ann at hall looks up keynote &
    ann at hall reads
    """
  output = """
       0.001s  ann at hall reads &
       0.002s  ann at hall schedules keynote 09:00 &
       0.003s  ann at hall looks up keynote &
       0.003s    ann abandons an unconfirmed edit: keynote at 09:00
       0.004s  ann at hall reads
       0.024s    hall shows ann the program, token [hall:1]
                   09:00: keynote (by ann)
       0.024s  settle
       4.824s    every replica agrees on the program
                   09:00: keynote (by ann)
    Requests: 0 confirmed, 1 read, 0 turned away, 0 unanswered.
    Messages: 8 delivered, 0 lost. Crashes: 0.
    Every promise was kept.
    """
  expect_run(input, output)
}

test "a quiet run says nothing of an abandoned edit" with scenarios {
  input = """
    replicas hall
    ann at hall schedules keynote 09:00 &
    ann at hall reads
    """
  output = """
    Requests: 0 confirmed, 1 read, 0 turned away, 0 unanswered.
    Messages: 4 delivered, 0 lost. Crashes: 0.
    Every promise was kept.
    """
  expect_run(input, output, "--show quiet")
}

test "organizers act at once, and every message comes twice" with scenarios {
  with_tool(() => {
    expect responses([
      "repeat 100%",
      "bob at hall schedules keynote 09:00 &",
      "ann at annex schedules keynote 10:00 &",
      "cy at annex schedules lunch 08:00 &",
    ])
      == [
        "hall confirms to bob that keynote is at 09:00, token [hall:1]",
        "annex confirms to ann that keynote is at 10:00, token [annex:1]",
        "annex confirms to cy that lunch is at 08:00, token [annex:2]",
        "every replica agrees on the program",
        "08:00: lunch (by cy)",
        "10:00: keynote (by ann)",
        "! overruled unseen: keynote at 09:00 (by bob)",
      ]
  })
}

test "a late copy of a replaced edit leaves nobody behind" with scenarios {
  with_tool(() => {
    expect responses([
      "delay 5s",
      "ann at hall schedules keynote 09:00 &",  // This copy is slow, and a resend overtakes it.
      "delay 10ms",
      "wait 1s",
      "ann at hall schedules keynote 10:00",
      "ann at annex reads",
      "cut hall annex",
      "cut cafe annex",
      "wait 5s",
      "ann at hall reads",
      "ann at annex reads",
    ])
      == [
        "hall confirms to ann that keynote is at 09:00, token [hall:1]",
        "hall confirms to ann that keynote is at 10:00, token [hall:2]",
        "annex shows ann the program, token [hall:2]",
        "10:00: keynote (by ann)",
        "hall shows ann the program, token [hall:2]",
        "10:00: keynote (by ann)",
        "annex shows ann the program, token [hall:2]",
        "10:00: keynote (by ann)",
        "every replica agrees on the program",
        "10:00: keynote (by ann)",
      ]
  })
}

test "a slow refusal doesn't end a retry at a replica that has caught up" with scenarios {
  with_tool(() => {
    expect responses([
      "cut hall annex",
      "cut cafe annex",
      "ann at hall schedules keynote 09:00",
      "ann at annex schedules keynote 10:00 &",
      "wait 700ms",
      "delay 2s",  // The annex's refusal is slow.
      "wait 200ms",
      "delay 10ms",
      "mend hall annex",
      "bob at hall reads",
      "bob at annex reads",
      "delay 1s",
      "ann at annex retries",
    ])
      == [
        "hall confirms to ann that keynote is at 09:00, token [hall:1]",
        "hall shows bob the program, token [hall:1]",
        "09:00: keynote (by ann)",
        "annex shows bob the program, token [hall:1]",
        "09:00: keynote (by ann)",
        "annex confirms to ann that keynote is at 10:00, token [hall:1 annex:1]",
        "every replica agrees on the program",
        "10:00: keynote (by ann)",
      ]
  })
}

test "a retry gives the replica its full time to catch up" with scenarios {
  with_tool(() => {
    expect responses([
      "cut hall annex",
      "cut cafe annex",
      "ann at hall schedules keynote 09:00",
      "ann at annex reads &",
      "wait 700ms",
      "ann at annex retries &",
      "wait 300ms",
      "mend hall annex",
    ])
      == [
        "hall confirms to ann that keynote is at 09:00, token [hall:1]",
        "annex shows ann the program, token [hall:1]",
        "09:00: keynote (by ann)",
        "every replica agrees on the program",
        "09:00: keynote (by ann)",
      ]
  })
}

test "the messages behind a catch-up can be shown" with scenarios {
  with_tool(() => {
    lines = "replicas a b c\ncrash c\nann at a cancels lunch\nrepeat 100%\nann at b reads"
    printed = run_command("run - --show messages", input: lines).stdout.lines()
    expect printed.has(
      each(
        "   0.011s      ann -> a: request 1, token []",
        "   0.032s      ann -> b: request 2, token [a:1]",
        "   0.042s      b -> a: pull after []",
        "   0.042s      b -> c: pull after [] (lost)",
        "   0.052s      a -> b: 1 edit",
        "   0.062s      b -> ann: answer to request 2",
      )
    )
  })
}

test "the messages of a retry say which attempt they belong to" with scenarios {
  with_tool(() => {
    lines = "replicas a\nann at a reads &\nann at a retries"
    printed = run_command("run - --show messages", input: lines).stdout.lines()
    expect printed.has(
      each(
        "   0.011s      ann -> a: request 1, token []",
        "   0.012s      ann -> a: request 1 (retry 1), token []",
        "   0.022s      a -> ann: answer to request 1 (retry 1)",
      )
    )
  })
}

test "a random run is its generated script, played with the same seed" with scenarios {
  with_tool(() => {
    options = "--seed 7 --replicas 4 --steps 40"
    ran = run_command("random {options}")
    expect ran.exit_code == 0
    expect ran == run_command("run - --seed 7", input: run_command("generate {options}").stdout)
    expect ran != run_command("random --seed 8 --replicas 4 --steps 40")
  })
}

test "the seed decides a script's faults" with scenarios {
  with_tool(() => {
    input = "replicas hall\ndelay 0s to 1s\nann at hall reads"
    expect run_command("run - --seed 1", input: input)
      != run_command("run - --seed 2", input: input)
  })
}

test "a seed always generates the same script" with scenarios {
  output = """
    replicas hall annex library cafe hotel hall2
    lose 15%
    repeat 15%
    delay 5ms to 300ms
    wait 531ms
    bob at cafe reads &
    wait 785ms
    ann at hall2 schedules keynote 15:00 Room B
    delay 5ms to 300ms
    bob at annex schedules panel 10:00 Room B &
    mend annex cafe
    bob at hotel reads
    ann at hotel schedules panel 17:00 Auditorium
    wait 361ms
    bob at library cancels keynote
    bob at hall schedules panel 14:00 Room A &
    """
  with_tool(() => {
    expect run_command("generate --seed 7 --replicas 6 --organizers 2 --talks 2 --steps 12")
      == CommandResult { stdout: "{output}\n" }
  })
}

test "a seed always gives the same random run" with scenarios {
  output = """
       0.000s  lose 15%
       0.000s  repeat 15%
       0.000s  delay 5ms to 300ms
       0.000s  wait 531ms
       0.532s  bob at cafe reads &
       0.532s  wait 785ms
       1.038s    cafe shows bob the program, token []
                   no talks
       1.318s  ann at hall2 schedules keynote 15:00 Room B
       1.745s    hall2 confirms to ann that keynote is at 15:00 Room B, token [hall2:1]
       1.745s  delay 5ms to 300ms
       1.746s  bob at annex schedules panel 10:00 Room B &
       1.746s  mend annex cafe
       1.747s  bob at hotel reads
       1.747s    bob abandons an unconfirmed edit: panel at 10:00 Room B
       2.221s    hotel shows bob the program, token []
                   no talks
       2.222s  ann at hotel schedules panel 17:00 Auditorium
       3.302s    hotel confirms to ann that panel is at 17:00 Auditorium, token [annex:1 hotel:1 hall2:1]
                   ! overruled unseen: panel at 10:00 Room B (by bob)
       3.302s  wait 361ms
       3.664s  bob at library cancels keynote
       4.037s    library confirms to bob that keynote is canceled, token [annex:1 library:1 hall2:1]
                   ! overruled unseen: keynote at 15:00 Room B (by ann)
       4.038s  bob at hall schedules panel 14:00 Room A &
       4.038s  settle
       4.195s    hall confirms to bob that panel is at 14:00 Room A, token [hall:1 annex:1 library:1 hotel:1 hall2:1]
                   ! overruled unseen: panel at 17:00 Auditorium (by ann)
      14.099s    every replica agrees on the program
                   14:00 Room A: panel (by bob)
                   ! overruled unseen: keynote at 15:00 Room B (by ann)
                   ! overruled unseen: panel at 17:00 Auditorium (by ann)
    Requests: 4 confirmed, 2 read, 0 turned away, 0 unanswered.
    Messages: 137 delivered, 11 lost. Crashes: 0.
    Every promise was kept.
    """
  with_tool(() => {
    expect run_command("random --seed 7 --replicas 6 --organizers 2 --talks 2 --steps 12")
      == CommandResult { stdout: "{output}\n" }
  })
}

test "a lost request and the copies of its retry are each shown, and confirmed once"
    with scenarios {
  input = """
    replicas hall
    lose 100%
    ann at hall schedules keynote 09:00 &
    lose 0%
    repeat 100%
    ann at hall retries
    """
  output = """
       0.000s  lose 100%
       0.001s  ann at hall schedules keynote 09:00 &
       0.001s  lose 0%
       0.001s  repeat 100%
       0.002s  ann at hall retries
       0.011s      ann -> hall: request 1, token [] (lost)
       0.012s      ann -> hall: request 1 (retry 1), token []
       0.012s      ann -> hall: request 1 (retry 1), token []
       0.022s    hall confirms to ann that keynote is at 09:00, token [hall:1]
       0.022s  settle
       0.022s      hall -> ann: answer to request 1 (retry 1)
       0.022s      hall -> ann: answer to request 1 (retry 1)
       0.022s      hall -> ann: answer to request 1 (retry 1)
       4.822s    every replica agrees on the program
                   09:00: keynote (by ann)
    Requests: 1 confirmed, 0 read, 0 turned away, 0 unanswered.
    Messages: 6 delivered, 1 lost. Crashes: 0.
    Every promise was kept.
    """
  expect_run(input, output, "--show messages")
}

test "a script is read from a file, whose lines may end in CR LF" with scenarios {
  input = """
    replicas hall annex cafe
    cut hall annex
    ann at hall schedules keynote 09:00
    ann at cafe reads
    crash hall
    ann at annex looks up keynote
    """
  output = """
       0.000s  cut hall annex
       0.001s  ann at hall schedules keynote 09:00
       0.021s    hall confirms to ann that keynote is at 09:00, token [hall:1]
       0.022s  ann at cafe reads
       0.062s    cafe shows ann the program, token [hall:1]
                   09:00: keynote (by ann)
       0.062s  crash hall
       0.063s  ann at annex looks up keynote
       0.103s    annex tells ann that keynote is at 09:00 (by ann), token [hall:1]
       0.103s  settle
       6.903s    every replica agrees on the program
                   09:00: keynote (by ann)
    Requests: 1 confirmed, 2 read, 0 turned away, 0 unanswered.
    Messages: 29 delivered, 1 lost. Crashes: 1.
    Every promise was kept.
    """
  with_tool(() => {
    write_file("day.txt", "{input}\n".replace("\n", "\r\n"))
    expect run_command("run day.txt") == CommandResult { stdout: "{output}\n" }
  })
}

test "a lookup that finds no talk still brings back a token for all that was held" with scenarios {
  input = """
    replicas hall annex
    ann at hall schedules keynote 09:00
    bob at hall looks up panel
    crash hall
    crash hall
    bob at annex reads
    cy at annex reads
    restart hall
    bob at annex retries
    """
  output = """
       0.001s  ann at hall schedules keynote 09:00
       0.021s    hall confirms to ann that keynote is at 09:00, token [hall:1]
       0.022s  bob at hall looks up panel
       0.042s    hall tells bob that it has no talk named panel, token [hall:1]
       0.042s  crash hall
       0.042s  crash hall
       0.043s  bob at annex reads
       0.910s    annex is behind, and can't serve bob yet
       0.911s  cy at annex reads
       0.931s    annex shows cy the program, token []
                   no talks
       0.931s  restart hall
       0.932s  bob at annex retries
       0.972s    annex shows bob the program, token [hall:1]
                   09:00: keynote (by ann)
       0.972s  settle
       6.772s    every replica agrees on the program
                   09:00: keynote (by ann)
    Requests: 1 confirmed, 3 read, 1 turned away, 0 unanswered.
    Messages: 24 delivered, 2 lost. Crashes: 1.
    Every promise was kept.
    """
  expect_run(input, output)
}

test "a lookup adds to what a read showed, and shows no talk that it doesn't name" with scenarios {
  input = """
    replicas hall
    ann at hall schedules demos 11:00
    cy at hall reads
    ann at hall schedules keynote 09:00
    ann at hall schedules panel 09:00
    ann at hall schedules lunch 12:00
    cy at hall looks up keynote
    cy at hall cancels demos
    cy at hall cancels panel
    cy at hall cancels lunch
    """
  output = """
       0.001s  ann at hall schedules demos 11:00
       0.021s    hall confirms to ann that demos is at 11:00, token [hall:1]
       0.022s  cy at hall reads
       0.042s    hall shows cy the program, token [hall:1]
                   11:00: demos (by ann)
       0.043s  ann at hall schedules keynote 09:00
       0.063s    hall confirms to ann that keynote is at 09:00, token [hall:2]
       0.064s  ann at hall schedules panel 09:00
       0.084s    hall confirms to ann that panel is at 09:00, token [hall:3]
                   ! double-booked: 09:00 has keynote (by ann), panel (by ann)
       0.085s  ann at hall schedules lunch 12:00
       0.105s    hall confirms to ann that lunch is at 12:00, token [hall:4]
       0.106s  cy at hall looks up keynote
       0.126s    hall tells cy that keynote is at 09:00 (by ann), token [hall:4]
                   ! double-booked: 09:00 has keynote (by ann), panel (by ann)
       0.127s  cy at hall cancels demos
       0.147s    hall confirms to cy that demos is canceled, token [hall:5]
       0.148s  cy at hall cancels panel
       0.168s    hall confirms to cy that panel is canceled, token [hall:6]
       0.169s  cy at hall cancels lunch
       0.189s    hall confirms to cy that lunch is canceled, token [hall:7]
                   ! overruled unseen: lunch at 12:00 (by ann)
       0.189s  settle
       4.989s    every replica agrees on the program
                   09:00: keynote (by ann)
                   ! overruled unseen: lunch at 12:00 (by ann)
    Requests: 7 confirmed, 2 read, 0 turned away, 0 unanswered.
    Messages: 18 delivered, 0 lost. Crashes: 0.
    Every promise was kept.
    """
  expect_run(input, output)
}

test "an edit clears all that was seen of its talk in other talks' double bookings" with scenarios {
  input = """
    replicas hall
    ann at hall schedules keynote 09:00
    ann at hall schedules demos 10:00
    dee at hall schedules panel 09:00
    cy at hall looks up keynote
    bob at hall schedules panel 10:00
    cy at hall looks up demos
    eli at hall cancels panel
    bob at hall schedules panel 10:00
    cy at hall looks up demos
    cy at hall schedules panel 11:00
    """
  output = """
       0.001s  ann at hall schedules keynote 09:00
       0.021s    hall confirms to ann that keynote is at 09:00, token [hall:1]
       0.022s  ann at hall schedules demos 10:00
       0.042s    hall confirms to ann that demos is at 10:00, token [hall:2]
       0.043s  dee at hall schedules panel 09:00
       0.063s    hall confirms to dee that panel is at 09:00, token [hall:3]
                   ! double-booked: 09:00 has keynote (by ann), panel (by dee)
       0.064s  cy at hall looks up keynote
       0.084s    hall tells cy that keynote is at 09:00 (by ann), token [hall:3]
                   ! double-booked: 09:00 has keynote (by ann), panel (by dee)
       0.085s  bob at hall schedules panel 10:00
       0.105s    hall confirms to bob that panel is at 10:00, token [hall:4]
                   ! double-booked: 10:00 has demos (by ann), panel (by bob)
                   ! overruled unseen: panel at 09:00 (by dee)
       0.106s  cy at hall looks up demos
       0.126s    hall tells cy that demos is at 10:00 (by ann), token [hall:4]
                   ! double-booked: 10:00 has demos (by ann), panel (by bob)
       0.127s  eli at hall cancels panel
       0.147s    hall confirms to eli that panel is canceled, token [hall:5]
                   ! overruled unseen: panel at 09:00 (by dee)
                   ! overruled unseen: panel at 10:00 (by bob)
       0.148s  bob at hall schedules panel 10:00
       0.168s    hall confirms to bob that panel is at 10:00, token [hall:6]
                   ! double-booked: 10:00 has demos (by ann), panel (by bob)
                   ! overruled unseen: panel canceled (by eli)
       0.169s  cy at hall looks up demos
       0.189s    hall tells cy that demos is at 10:00 (by ann), token [hall:6]
                   ! double-booked: 10:00 has demos (by ann), panel (by bob)
       0.190s  cy at hall schedules panel 11:00
       0.210s    hall confirms to cy that panel is at 11:00, token [hall:7]
                   ! overruled unseen: panel canceled (by eli)
       0.210s  settle
       5.010s    every replica agrees on the program
                   09:00: keynote (by ann)
                   10:00: demos (by ann)
                   11:00: panel (by cy)
                   ! overruled unseen: panel canceled (by eli)
    Requests: 7 confirmed, 3 read, 0 turned away, 0 unanswered.
    Messages: 20 delivered, 0 lost. Crashes: 0.
    Every promise was kept.
    """
  expect_run(input, output)
}

test "a slot that was emptied can be double-booked again" with scenarios {
  input = """
    replicas hall
    ann at hall schedules keynote 09:00
    ann at hall schedules panel 09:00
    bob at hall reads
    bob at hall cancels keynote
    bob at hall schedules panel 10:00
    ann at hall reads
    ann at hall schedules demos 09:00
    ann at hall schedules keynote 09:00
    bob at hall reads
    """
  output = """
       0.001s  ann at hall schedules keynote 09:00
       0.021s    hall confirms to ann that keynote is at 09:00, token [hall:1]
       0.022s  ann at hall schedules panel 09:00
       0.042s    hall confirms to ann that panel is at 09:00, token [hall:2]
                   ! double-booked: 09:00 has keynote (by ann), panel (by ann)
       0.043s  bob at hall reads
       0.063s    hall shows bob the program, token [hall:2]
                   09:00: keynote (by ann)
                   09:00: panel (by ann)
                   ! double-booked: 09:00 has keynote (by ann), panel (by ann)
       0.064s  bob at hall cancels keynote
       0.084s    hall confirms to bob that keynote is canceled, token [hall:3]
       0.085s  bob at hall schedules panel 10:00
       0.105s    hall confirms to bob that panel is at 10:00, token [hall:4]
       0.106s  ann at hall reads
       0.126s    hall shows ann the program, token [hall:4]
                   10:00: panel (by bob)
       0.127s  ann at hall schedules demos 09:00
       0.147s    hall confirms to ann that demos is at 09:00, token [hall:5]
       0.148s  ann at hall schedules keynote 09:00
       0.168s    hall confirms to ann that keynote is at 09:00, token [hall:6]
                   ! double-booked: 09:00 has demos (by ann), keynote (by ann)
       0.169s  bob at hall reads
       0.189s    hall shows bob the program, token [hall:6]
                   09:00: demos (by ann)
                   09:00: keynote (by ann)
                   10:00: panel (by bob)
                   ! double-booked: 09:00 has demos (by ann), keynote (by ann)
       0.189s  settle
       4.989s    every replica agrees on the program
                   09:00: demos (by ann)
                   09:00: keynote (by ann)
                   10:00: panel (by bob)
                   ! double-booked: 09:00 has demos (by ann), keynote (by ann)
    Requests: 6 confirmed, 3 read, 0 turned away, 0 unanswered.
    Messages: 18 delivered, 0 lost. Crashes: 0.
    Every promise was kept.
    """
  expect_run(input, output)
}

test "a count that's out of range is refused" with scenarios {
  with_tool(() => {
    option = each("--replicas", "--organizers", "--talks")
    expect run_command("random {option} {each(0, Int.max_value())}").exit_code == 2
  })
}

test "a comment at the end of a line is neither played nor printed" with scenarios {
  input = """
    replicas hall annex # two venues
    ann at hall schedules keynote 09:00 Auditorium & # early
    bob at annex schedules panel 10:00 Room #3 # not in the background &
    #wait 5s
    wait 2s #
    ann at annex reads # both talks
    """
  output = """
       0.001s  ann at hall schedules keynote 09:00 Auditorium &
       0.002s  bob at annex schedules panel 10:00 Room #3
       0.021s    hall confirms to ann that keynote is at 09:00 Auditorium, token [hall:1]
       0.022s    annex confirms to bob that panel is at 10:00 Room #3, token [annex:1]
       0.022s  wait 2s
       2.023s  ann at annex reads
       2.043s    annex shows ann the program, token [hall:1 annex:1]
                   09:00 Auditorium: keynote (by ann)
                   10:00 Room #3: panel (by bob)
       2.043s  settle
       7.843s    every replica agrees on the program
                   09:00 Auditorium: keynote (by ann)
                   10:00 Room #3: panel (by bob)
    Requests: 2 confirmed, 1 read, 0 turned away, 0 unanswered.
    Messages: 22 delivered, 0 lost. Crashes: 0.
    Every promise was kept.
    """
  expect_run(input, output)
}

fn expect_refusal(input: Str, message: Str) {
  with_tool(() => {
    expect run_command("run -", input: input)
      == CommandResult { exit_code: 2, stderr: "gateway: {message}\n" }
  })
}

test "a lookup of no talk, or of two, is refused" with scenarios {
  expected = "expected `reads`, `looks up TALK`, `schedules TALK SLOT`, `cancels TALK` or `retries`"
  (input, line) = each(
    ("replicas hall\nann at hall reads\ncy at hall looks up keynote panel\n", 3),
    ("replicas hall\ncy at hall looks up &\n", 2),
  )

  expect_refusal(input, "line {line}: {expected}")
}

test "a replica's name can't begin with #" with scenarios {
  expect_refusal(
    "replicas hall annex #two venues\nann at hall reads\n",
    "line 1: a replica's name can't begin with `#`, but got `#two`",
  )
}

test "an invisible character doesn't make an organizer a stranger" with scenarios {
  input = """
    replicas hall annex
    cut hall annex
    ann at hall schedules keynote 09:00
    \u{feff}ann at annex reads
    \u{a0}\u{a0}ann at annex looks up keynote
    mend hall annex
    a\u{200b}nn at annex retries
    """
  output = """
       0.000s  cut hall annex
       0.001s  ann at hall schedules keynote 09:00
       0.021s    hall confirms to ann that keynote is at 09:00, token [hall:1]
       0.022s  ann at annex reads
       0.910s    annex is behind, and can't serve ann yet
       0.911s  ann at annex looks up keynote
       1.810s    annex is behind, and can't serve ann yet
       1.810s  mend hall annex
       1.811s  ann at annex retries
       1.851s    annex tells ann that keynote is at 09:00 (by ann), token [hall:1]
       1.851s  settle
       7.651s    every replica agrees on the program
                   09:00: keynote (by ann)
    Requests: 1 confirmed, 1 read, 2 turned away, 0 unanswered.
    Messages: 24 delivered, 6 lost. Crashes: 0.
    Every promise was kept.
    """
  expect_run(input, output)
}

test "the kind of space hides no double booking, and no comment" with scenarios {
  input = """
    replicas\u{a0}hall
    \u{feff}# pasted from a mail
    ann at hall schedules keynote 09:00 Room A
    zoë at hall schedules panel 09:00\u{202f}Room\u{a0} A\u{3000}#\u{a0}taken?
    ann at hall cancels key\u{ad}note\u{200e}
    """
  output = """
       0.001s  ann at hall schedules keynote 09:00 Room A
       0.021s    hall confirms to ann that keynote is at 09:00 Room A, token [hall:1]
       0.022s  zoë at hall schedules panel 09:00 Room A
       0.042s    hall confirms to zoë that panel is at 09:00 Room A, token [hall:2]
                   ! double-booked: 09:00 Room A has keynote (by ann), panel (by zoë)
       0.043s  ann at hall cancels keynote
       0.063s    hall confirms to ann that keynote is canceled, token [hall:3]
       0.063s  settle
       4.863s    every replica agrees on the program
                   09:00 Room A: panel (by zoë)
    Requests: 3 confirmed, 0 read, 0 turned away, 0 unanswered.
    Messages: 6 delivered, 0 lost. Crashes: 0.
    Every promise was kept.
    """
  expect_run(input, output)
}

test "replicas' names have to differ by more than an invisible character" with scenarios {
  expect_refusal(
    "# two venues\nreplicas hall hall\u{2060}\n",
    "line 2: two replicas are named `hall`",
  )
}

test "a wait of more than 7 days is refused" with scenarios {
  expect_refusal(
    "replicas hall annex\nwait 7d\ndelay 1s to 7d\nwait 604801s\n",
    "line 4: a time can be at most 7 days, but got `604801s`",
  )
}

test "a delay of more than 7 days is refused" with scenarios {
  expect_refusal(
    "replicas hall annex\nann at hall reads\ndelay 1s to 169h\n",
    "line 3: a time can be at most 7 days, but got `169h`",
  )
}

test "more than 1,000 replicas or 1,000,000 steps are refused" with scenarios {
  with_tool(() => {
    for command in ["generate", "random"] {
      for (option, count) in [
        ("--replicas", 1001),
        ("--replicas", 100_000_000),
        ("--steps", 1_000_001),
      ] {
        ran = run_command("{command} {option} {count}")
        expect ran.exit_code == 2 and ran.stdout == "" and ran.stderr.contains(option)
      }
    }
  })
}

test "a wrong script is refused before any of it is played" with scenarios {
  with_tool(() => {
    expect run_command("run -", input: "replicas hall\nann at hall reads\ncrash annex")
      == CommandResult { exit_code: 2, stderr: "gateway: line 3: no replica is named `annex`\n" }
    expect run_command("run x")
      == CommandResult { exit_code: 2, stderr: "gateway: \"x\": no such file or folder\n" }
  })
}

test "a broken promise is in the verdict, and makes the exit code 1" {
  expect conclude(simulation.Totals { violations: 1 }) == 1
  expect Console.print.calls[0].args.t.ends_with("\nPromises broken: 1.")
}

// Someone who follows a run from its printed words alone. The proofs and the audit both stop at
// the values, and this checks what organizers are really told.
type Reader {
  // Each edit that was asked for, in order.
  edits: List<Wish> = [],

  // The last thing that each organizer asked for: an edit's position, or none for a read.
  asked: Map<Text, Size?> = Map(),

  // For each organizer and talk, the oldest edit that they may still be shown.
  oldest: Map<(Text, Text), Size> = Map(),
  programs_checked: Int = 0,
}

data Wish { organizer: Text, talk: Text, slot: Text? }

// Settled replicas have to show every confirmed edit, as if one organizer had made them all.
const everyone = "*"

fn Reader.ask(edit self, wish: Wish) {
  @asked[wish.organizer] = @edits.size
  @edits.push(wish)
}

fn Reader.confirm(edit self, wish: Wish) {
  position = @asked[wish.organizer] else panic("a read was confirmed")
  expect @edits[position] == wish
  for who in [wish.organizer[..], everyone] {
    edit oldest = @oldest.get_or_insert((copy who, copy wish.talk), position)
    oldest = max(oldest, position)
  }
}

// `news` reads like "at 10:00 Room A (by bob)". From then on, nothing older may be shown.
fn Reader.hear(edit self, who: Str, talk: Str, news: Str) {
  from = @oldest[(copy who, copy talk)] + 1
  later_by = @edits[from..].find_where(wish => {
    place = wish.slot.map(slot => "at {slot}") else "canceled"
    wish.talk == talk and news == "{place} (by {wish.organizer})"
  }) else panic("{who} was told of an edit of {talk} that isn't later, or that nobody made")

  @oldest[(copy who, copy talk)] = from + later_by
}

// `rows` has a line such as "09:00 Room A: keynote (by ann)" for each talk that isn't canceled.
fn Reader.see(edit self, who: Str, rows: [Str]) {
  var talks_listed = 0
  for talk in Set.of(@edits.map(wish => copy wish.talk)) {
    row = rows.first_where(line => line.contains(": {talk} (by "))
    oldest = @oldest.get((copy who, copy talk))
    if row is none and oldest is none { continue }
    if row is not none { talks_listed += 1 }

    from = oldest else 0
    later_by = @edits[from..].find_where(wish => {
      wish.talk == talk and row == wish.slot.map(slot => "{slot}: {talk} (by {wish.organizer})")
    }) else panic("{who} was shown too old a version of {talk}, or one that nobody made")

    @oldest[(copy who, copy talk)] = from + later_by
  }

  expect if talks_listed == 0 { rows == ["no talks"] } else { rows.size == talks_listed }
  @programs_checked += 1
}

fn Reader.follow(edit self, line: Str, indented: [Str]) {
  rows = indented[..indented.find_where(row => row.starts_with("! ")) else indented.size]
  story = line.cut(',').0.trim_suffix(" &")
  words = story.words().list()[1..]
  match words {
    [organizer, "at", _, "reads"] => @asked[organizer] = none
    [organizer, "at", _, "cancels", talk] => @ask(Wish { organizer, talk, slot: none })
    [organizer, "at", _, "schedules", talk, ..] =>
      @ask(Wish { organizer, talk, slot: words[5..].join(" ") })
    [_, "confirms", "to", organizer, "that", talk, "is" | "was", "canceled"] =>
      @confirm(Wish { organizer, talk, slot: none })
    [_, "confirms", "to", organizer, "that", talk, "is" | "was", "at", ..] =>
      @confirm(Wish { organizer, talk, slot: words[8..].join(" ") })
    [_, "shows", organizer, "the", "program"] => {
      expect @asked[organizer] is none
      @see(organizer, rows)
    }
    ["every", "replica", "agrees", ..] => @see(everyone, rows)
    else => expect rows.is_empty()
  }

  if line.cut_text(", but it's now ").1 is some(rest) { @hear(words[3], words[5], rest.cut(',').0) }
}

test "the printed story keeps the promises too" (seed: u16) with scenarios {
  with_tool(() => {
    lines = run_command("random --seed {seed} --steps 120").stdout.lines()
    is_row = lines.map(line => line.starts_with(" ".repeat(15)))
    var reader = Reader {}
    for at, line in lines {
      if is_row[at] { continue }
      row_count = is_row[at + 1..].find(false) else 0
      reader.follow(line, lines[at + 1..at + 1 + row_count].map(row => row.trim()))
    }

    expect reader.programs_checked > 0
  })
}
