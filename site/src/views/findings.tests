import test_tabs { css }
import ../pages { days_across, open_plan }
import ../rules/fixtures { fixed, plan_with, tied }

with test_tabs

test "overlaps and gaps are listed, and marked over their days" {
  tab = open_plan(plan_with([
    (:mother, tied(0, 40), 100),
    (:mother, tied(38, 7), 50),
    (:partner, tied(0, 10), 100),
    (:partner, tied(51, 20), 100),
  ]))
  expect tab.texts(css(".finding strong")) == [
    "Overlap: Mother has two periods at once",
    "Overlap: you’re both at home",
    "Gap: only part of each day is covered",
    "Gap: nobody is on leave",
  ]
  expect tab.texts(css(".finding .when")) == [
    "29 – 30 Jul 2027 · 2 days",
    "7 – 18 Jun 2027 · 2 weeks",
    "2 – 6 Aug 2027 · 1 week",
    "9 – 16 Aug 2027 · 1 week 1 day",
  ]
  expect tab.is_visible("1 to fix")
  expect days_across(tab, ".flag.must-fix", 260) == [(63, 65)]
  expect days_across(tab, ".flag.heads-up", 260) == [(70, 76), (65, 70), (25, 35)]
}

test "each finding about one parent names that parent" {
  tab = open_plan(plan_with([
    (:partner, fixed("2027-06-04", "2027-06-04"), 100),
    (:partner, fixed("2027-06-07", "2030-06-07"), 100),
  ]))
  expect tab.texts(css(".finding strong")) == [
    "Partner starts too early",
    "Mother needs full leave after the birth",
    "Partner finishes too late",
    "Partner runs out of paid days",
  ]
  expect tab.is_visible("3 to fix")
}

test "the checks say when a plan has nothing to flag" {
  tab = open_plan(plan_with([(:mother, tied(0, 30), 100)]))
  expect tab.is_visible("Nothing to fix")
  expect tab.is_visible("There are no overlaps or gaps, and every day of leave is paid.")
}
