// A seed decides a random script and a run's faults.
import server/scenarios { CommandResult, run_command }
import ../main { with_tool }

test "a seed always generates the same script" with scenarios {
  output = """
    replicas hall annex library cafe hotel hall2
    lose 15%
    repeat 15%
    delay 5ms to 300ms
    wait 531ms
    bob at cafe reads &
    wait 785ms
    ann at hall2 schedules keynote 15:00 Room B
    delay 5ms to 300ms
    bob at annex schedules panel 10:00 Room B &
    mend annex cafe
    bob at hotel reads
    ann at hotel schedules panel 17:00 Auditorium
    wait 361ms
    bob at library cancels keynote
    bob at hall schedules panel 14:00 Room A &
    """
  with_tool(() => {
    expect run_command("generate --seed 7 --replicas 6 --organizers 2 --talks 2 --steps 12")
      == CommandResult { stdout: "{output}\n" }
  })
}

test "a seed always gives the same random run" with scenarios {
  output = """
       0.000s  lose 15%
       0.000s  repeat 15%
       0.000s  delay 5ms to 300ms
       0.000s  wait 531ms
       0.532s  bob at cafe reads &
       0.532s  wait 785ms
       1.038s    cafe shows bob the program, token []
                   no talks
       1.318s  ann at hall2 schedules keynote 15:00 Room B
       1.745s    hall2 confirms to ann that keynote is at 15:00 Room B, token [hall2:1]
       1.745s  delay 5ms to 300ms
       1.746s  bob at annex schedules panel 10:00 Room B &
       1.746s  mend annex cafe
       1.747s  bob at hotel reads
       1.747s    bob abandons an unconfirmed edit: panel at 10:00 Room B
       2.221s    hotel shows bob the program, token []
                   no talks
       2.222s  ann at hotel schedules panel 17:00 Auditorium
       3.302s    hotel confirms to ann that panel is at 17:00 Auditorium, token [annex:1 hotel:1 hall2:1]
                   ! overruled unseen: panel at 10:00 Room B (by bob)
       3.302s  wait 361ms
       3.664s  bob at library cancels keynote
       4.037s    library confirms to bob that keynote is canceled, token [annex:1 library:1 hall2:1]
                   ! overruled unseen: keynote at 15:00 Room B (by ann)
       4.038s  bob at hall schedules panel 14:00 Room A &
       4.038s  settle
       4.195s    hall confirms to bob that panel is at 14:00 Room A, token [hall:1 annex:1 library:1 hotel:1 hall2:1]
                   ! overruled unseen: panel at 17:00 Auditorium (by ann)
      14.099s    every replica agrees on the program
                   14:00 Room A: panel (by bob)
                   ! overruled unseen: keynote at 15:00 Room B (by ann)
                   ! overruled unseen: panel at 17:00 Auditorium (by ann)
    Requests: 4 confirmed, 2 read, 0 turned away, 0 unanswered.
    Messages: 137 delivered, 11 lost. Crashes: 0.
    Every promise was kept.
    """
  with_tool(() => {
    expect run_command("random --seed 7 --replicas 6 --organizers 2 --talks 2 --steps 12")
      == CommandResult { stdout: "{output}\n" }
  })
}

test "a random run is its generated script, played with the same seed" with scenarios {
  with_tool(() => {
    options = "--seed 7 --replicas 4 --steps 40"
    ran = run_command("random {options}")
    expect ran.exit_code == 0
    expect ran == run_command("run - --seed 7", input: run_command("generate {options}").stdout)
    expect ran != run_command("random --seed 8 --replicas 4 --steps 40")
  })
}

test "the seed decides a script's faults" with scenarios {
  with_tool(() => {
    input = "replicas hall\ndelay 0s to 1s\nann at hall reads"
    expect run_command("run - --seed 1", input: input)
      != run_command("run - --seed 2", input: input)
  })
}
