// A time or a count that's over its limit is refused.
import server/scenarios { run_command }
import ../main { expect_refusal, with_tool }

test "a wait of more than 7 days is refused" with scenarios {
  expect_refusal(
    "replicas hall annex\nwait 7d\ndelay 1s to 7d\nwait 604801s\n",
    "line 4: a time can be at most 7 days, but got `604801s`",
  )
}

test "a delay of more than 7 days is refused" with scenarios {
  expect_refusal(
    "replicas hall annex\nann at hall reads\ndelay 1s to 169h\n",
    "line 3: a time can be at most 7 days, but got `169h`",
  )
}

test "more than 1,000 replicas or 1,000,000 steps are refused" with scenarios {
  with_tool(() => {
    for command in ["generate", "random"] {
      for (option, count) in [
        ("--replicas", 1001),
        ("--replicas", 100_000_000),
        ("--steps", 1_000_001),
      ] {
        ran = run_command("{command} {option} {count}")
        expect ran.exit_code == 2 and ran.stdout == "" and ran.stderr.contains(option)
      }
    }
  })
}

test "a count that's out of range is refused" with scenarios {
  with_tool(() => {
    option = each("--replicas", "--organizers", "--talks")
    expect run_command("random {option} {each(0, Int.max_value())}").exit_code == 2
  })
}
