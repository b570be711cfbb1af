// How a script is read: its comments, its invisible characters and its mistakes.
import server/scenarios { CommandResult, run_command, write_file }
import ../main { expect_refusal, expect_run, with_tool }

test "a script is read from a file, whose lines may end in CR LF" with scenarios {
  input = """
    replicas hall annex cafe
    cut hall annex
    ann at hall schedules keynote 09:00
    ann at cafe reads
    crash hall
    ann at annex looks up keynote
    """
  output = """
       0.000s  cut hall annex
       0.001s  ann at hall schedules keynote 09:00
       0.021s    hall confirms to ann that keynote is at 09:00, token [hall:1]
       0.022s  ann at cafe reads
       0.062s    cafe shows ann the program, token [hall:1]
                   09:00: keynote (by ann)
       0.062s  crash hall
       0.063s  ann at annex looks up keynote
       0.103s    annex tells ann that keynote is at 09:00 (by ann), token [hall:1]
       0.103s  settle
       6.903s    every replica agrees on the program
                   09:00: keynote (by ann)
    Requests: 1 confirmed, 2 read, 0 turned away, 0 unanswered.
    Messages: 29 delivered, 1 lost. Crashes: 1.
    Every promise was kept.
    """
  with_tool(() => {
    write_file("day.txt", "{input}\n".replace("\n", "\r\n"))
    expect run_command("run day.txt") == CommandResult { stdout: "{output}\n" }
  })
}

test "a comment at the end of a line is neither played nor printed" with scenarios {
  input = """
    replicas hall annex # two venues
    ann at hall schedules keynote 09:00 Auditorium & # early
    bob at annex schedules panel 10:00 Room #3 # not in the background &
    #wait 5s
    wait 2s #
    ann at annex reads # both talks
    """
  output = """
       0.001s  ann at hall schedules keynote 09:00 Auditorium &
       0.002s  bob at annex schedules panel 10:00 Room #3
       0.021s    hall confirms to ann that keynote is at 09:00 Auditorium, token [hall:1]
       0.022s    annex confirms to bob that panel is at 10:00 Room #3, token [annex:1]
       0.022s  wait 2s
       2.023s  ann at annex reads
       2.043s    annex shows ann the program, token [hall:1 annex:1]
                   09:00 Auditorium: keynote (by ann)
                   10:00 Room #3: panel (by bob)
       2.043s  settle
       7.843s    every replica agrees on the program
                   09:00 Auditorium: keynote (by ann)
                   10:00 Room #3: panel (by bob)
    Requests: 2 confirmed, 1 read, 0 turned away, 0 unanswered.
    Messages: 22 delivered, 0 lost. Crashes: 0.
    Every promise was kept.
    """
  expect_run(input, output)
}

test "a replica's name can't begin with #" with scenarios {
  expect_refusal(
    "replicas hall annex #two venues\nann at hall reads\n",
    "line 1: a replica's name can't begin with `#`, but got `#two`",
  )
}

test "an invisible character doesn't make an organizer a stranger" with scenarios {
  input = """
    replicas hall annex
    cut hall annex
    ann at hall schedules keynote 09:00
    \u{feff}ann at annex reads
    \u{a0}\u{a0}ann at annex looks up keynote
    mend hall annex
    a\u{200b}nn at annex retries
    """
  output = """
       0.000s  cut hall annex
       0.001s  ann at hall schedules keynote 09:00
       0.021s    hall confirms to ann that keynote is at 09:00, token [hall:1]
       0.022s  ann at annex reads
       0.910s    annex is behind, and can't serve ann yet
       0.911s  ann at annex looks up keynote
       1.810s    annex is behind, and can't serve ann yet
       1.810s  mend hall annex
       1.811s  ann at annex retries
       1.851s    annex tells ann that keynote is at 09:00 (by ann), token [hall:1]
       1.851s  settle
       7.651s    every replica agrees on the program
                   09:00: keynote (by ann)
    Requests: 1 confirmed, 1 read, 2 turned away, 0 unanswered.
    Messages: 24 delivered, 6 lost. Crashes: 0.
    Every promise was kept.
    """
  expect_run(input, output)
}

test "the kind of space hides no double booking, and no comment" with scenarios {
  input = """
    replicas\u{a0}hall
    \u{feff}# pasted from a mail
    ann at hall schedules keynote 09:00 Room A
    zoë at hall schedules panel 09:00\u{202f}Room\u{a0} A\u{3000}#\u{a0}taken?
    ann at hall cancels key\u{ad}note\u{200e}
    """
  output = """
       0.001s  ann at hall schedules keynote 09:00 Room A
       0.021s    hall confirms to ann that keynote is at 09:00 Room A, token [hall:1]
       0.022s  zoë at hall schedules panel 09:00 Room A
       0.042s    hall confirms to zoë that panel is at 09:00 Room A, token [hall:2]
                   ! double-booked: 09:00 Room A has keynote (by ann), panel (by zoë)
       0.043s  ann at hall cancels keynote
       0.063s    hall confirms to ann that keynote is canceled, token [hall:3]
       0.063s  settle
       4.863s    every replica agrees on the program
                   09:00 Room A: panel (by zoë)
    Requests: 3 confirmed, 0 read, 0 turned away, 0 unanswered.
    Messages: 6 delivered, 0 lost. Crashes: 0.
    Every promise was kept.
    """
  expect_run(input, output)
}

test "replicas' names have to differ by more than an invisible character" with scenarios {
  expect_refusal(
    "# two venues\nreplicas hall hall\u{2060}\n",
    "line 2: two replicas are named `hall`",
  )
}

test "a wrong script is refused before any of it is played" with scenarios {
  with_tool(() => {
    expect run_command("run -", input: "replicas hall\nann at hall reads\ncrash annex")
      == CommandResult { exit_code: 2, stderr: "gateway: line 3: no replica is named `annex`\n" }
    expect run_command("run x")
      == CommandResult { exit_code: 2, stderr: "gateway: \"x\": no such file or folder\n" }
  })
}
