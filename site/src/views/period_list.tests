import test_tabs { css, open_tab }
import ../pages { open_example, open_plan }
import ../rules/fixtures { every_timing_plan, plan_with, relay_plan, tied }

with test_tabs

test "each period is listed with its dates and its charges" {
  tab = open_example()
  expect tab.texts(css(".periods strong")) == [
    "17 May – 4 Jun 2027", "7 Jun – 19 Nov 2027", "22 Nov 2027 – 28 Jan 2028",
    "7 – 18 Jun 2027", "22 Nov 2027 – 28 Jan 2028", "31 Jan – 24 Mar 2028",
  ]
  expect tab.texts(css(".periods.tone-partner .timing")) == [
    "2 weeks from the birth · full leave",
    "10 weeks, from 24 weeks after the birth · 40% leave",
    "8 weeks on fixed dates · full leave",
  ]
  expect tab.texts(css(".periods.tone-mother .cost"))
    == ["15 pre-birth days", "75 reserved days", "45 shared days", "30 shared days"]
  expect tab.texts(css(".periods .total")) == ["165 days of leave", "70 days of leave"]
}

test "periods are listed by date, and a parent may have none" {
  tab = open_plan(plan_with([(:mother, tied(5, 1), 50), (:mother, tied(0, 1), 100)]))
  expect tab.texts(css(".periods strong")) == ["7 Jun 2027", "14 Jun 2027"]
  expect tab.texts(css(".periods .cost")) == ["1 reserved day", "0.5 reserved days"]
  expect tab.has_text(css(".periods.tone-partner"), "No leave is planned yet.")
}

test "a follower says which period it follows, and takes over its start when that's removed" {
  tab = open_plan(relay_plan())
  timings = tab.texts(css(".periods .timing"))
  expect timings[2..] == [
    "4 weeks, from 2 weeks after Siv’s period 2 Feb – 11 Apr 2028 · full leave",
    "10 weeks, after Kari’s period 15 Sep 2027 – 1 Feb 2028 · full leave",
  ]
  expect tab.texts(css(".finding .when")) == ["12 – 25 Apr 2028 · 2 weeks"]
  tab.click("Remove Siv’s period 2 Feb – 11 Apr 2028")
  expect tab.texts(css(".periods strong")).last() == "2 – 29 Feb 2028"
  expect tab.texts(css(".periods .timing")).last()
    == "4 weeks, after Kari’s period 15 Sep 2027 – 1 Feb 2028 · full leave"
  tab.click("Undo")
  expect tab.texts(css(".periods .timing")) == timings and tab.is_disabled("Undo")
}

test "each kind of start is listed and charged, with a set end and with the paid days" {
  tab = open_plan(every_timing_plan())
  expect tab.texts(css(".periods :is(strong, .cost)"))[2..] == [
    "15 Sep – 7 Dec 2027", "60 reserved days",
    "8 Dec 2027 – 21 Feb 2028", "15 reserved days", "39 shared days",
    "2 Aug – 1 Sep 2028", "23 shared days",
    "22 Sep – 5 Oct 2027", "5 reserved days",
    "25 Feb – 23 Mar 2028", "20 reserved days",
    "3 – 28 Apr 2028", "20 reserved days",
    "8 May – 28 Jul 2028", "30 reserved days", "18 shared days",
  ]
  expect tab.texts(css(".periods .timing")) == [
    "From 3 weeks before the due date until the birth · full leave",
    "12 weeks from the birth · full leave",
    "As long as the paid days last, from 12 weeks after the birth, keeping back 41 shared days · full leave",
    "As long as the paid days last, from 2 days after Siv’s period 8 May – 28 Jul 2028 · full leave",
    "2 weeks, from 1 week after the birth · 50% leave",
    "4 weeks, from 3 days after Kari’s period 8 Dec 2027 – 21 Feb 2028 · full leave",
    "4 weeks on fixed dates · full leave",
    "As long as the paid days last, from 6 May 2028, keeping back 1 shared day, ending by 30 Jul 2028 · 80% leave",
  ]
  expect tab.texts(css(".allowance .left")) == List<Text>.filled(4, "0 days left")
  tab.click("Apply")
  expect tab.is_enabled("Print or save as PDF")
}

test "a follower's row is redrawn when its leader goes, here, in another tab or with the plan" {
  tab = open_plan(relay_plan())
  remove = "Remove Kari’s period 15 Sep 2027 – 1 Feb 2028"
  if each(true, false) { tab.click(remove) } else { open_tab("/").click(remove) }
  expect tab.texts(css(".periods.tone-partner .timing")) == ["10 weeks from the birth · full leave"]
  other = open_tab("/")
  other.click("Start over")
  other.click("Clear the plan")
  expect tab.texts(css(".periods .muted")) == List<Text>.filled(2, "No leave is planned yet.")
}
