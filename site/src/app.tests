// The page as a whole. What each part of it does is tested in page_tests/, by subject.
import test_tabs { open_tab }

with test_tabs

test "no order of clicks and keys breaks the page" {
  set_time_limit(120s)
  tab = open_tab("/")
  tab.set_frame_rate(4)
  tab.run_random_steps(150)
}
