// The report's figures for waits, when there's no warm-up.
import server/scenarios
import ../main { output_of }

test "a wait is reported only if it's over --limit, even one of 0" with scenarios {
  expect output_of("--cores 1 --ticks 2 --limit 0 9:1:5 3:1:5").ends_with("""
    task  priority  times  longest  ever picked
       1         3      1        1          yes

    """)
  expect output_of("--cores 1 --ticks 2 --limit 1 9:1:5 3:1:5").ends_with("1 tick: none\n")
}

test "a mean that's halfway between two tenths is rounded up" with scenarios {
  // The task of priority 9 is picked 20 times, and waits only for the other's one run.
  (run, mean) = each((3, "0.2"), (5, "0.3"), (7, "0.4"))
  expect output_of("--cores 1 --ticks {run + 20} 255:{run}:99 9:1:0")
    .contains("       9     20              0        {run}   {mean}\n")
}
