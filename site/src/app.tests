// The page as a whole. Each of its subjects has a file of tests beside this one.
import test_tabs { css }
import ./helpers { heading, open_february, open_sample }

with test_tabs

test "nothing that's done at random makes the page panic" {
  set_time_limit(120s)
  open_sample().run_random_steps(60)
}

test "nothing that's done at random with a last month makes the page panic" {
  set_time_limit(120s)
  tab = open_february()
  tab.click(heading("Power"))
  tab.click(css(".fold"))
  tab.run_random_steps(60)
}
