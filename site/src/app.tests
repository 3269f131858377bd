// The page as a whole.
import test_tabs { open_tab }
import ./test_helpers/islands { open_small_island }
import ./test_helpers/reading { masthead }

with test_tabs

test "a first visit shows the whole island" {
  // The stories make 109 rows look like doubles, and one more pair is alike by chance.
  expect masthead(open_tab("/")) == ["2,942", "0", "2,942", "110"]
}

test "the page survives random use" {
  set_time_limit(120s)
  open_small_island().run_random_steps(80)
}
