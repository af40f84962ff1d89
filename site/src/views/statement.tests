import test_tabs { css }
import ../pages { open_plan, table_rows }
import ../rules/fixtures { plan_with, tied }

with test_tabs

test "the statement has each parent's day once, and shows a day that's split" {
  tab = open_plan(plan_with([
    (:mother, :until_birth(1), 100),
    (:mother, tied(0, 1), 50),
    (:mother, tied(0, 1), 80),
    (:partner, tied(0, 222), 70),
  ]))
  tab.click("Day by day")
  expect table_rows(tab, ".statement")[..3] == [
    "Fri 4 Jun 2027 | Mother | 1.00 | 1.00 |  |  | ",
    "Mon 7 Jun 2027 | Mother | 0.80 |  | 0.80 |  | ",
    "Mon 7 Jun 2027 | Partner | 0.70 |  | 0.70 |  | ",
  ]

  // These are the partner's 108th and 222nd days.
  tab.type(css(".statement input[type=search]"), "Wed 3 Nov")
  expect table_rows(tab, ".statement") == ["Wed 3 Nov 2027 | Partner | 0.70 |  | 0.10 | 0.60 | "]
  tab.type(css(".statement input[type=search]"), "11 Apr")
  expect table_rows(tab, ".statement") == ["Tue 11 Apr 2028 | Partner | 0.70 |  |  | 0.30 | 0.40"]
}
