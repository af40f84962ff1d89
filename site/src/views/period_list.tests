import test_tabs { css }
import ../pages { open_example, open_plan }
import ../rules/fixtures { plan_with }

with test_tabs

test "each period is listed with its dates and its charges" {
  tab = open_example()
  expect tab.texts(css(".periods strong")) == [
    "17 May – 4 Jun 2027", "7 Jun – 19 Nov 2027", "22 Nov 2027 – 28 Jan 2028",
    "7 – 18 Jun 2027", "22 Nov 2027 – 28 Jan 2028", "31 Jan – 24 Mar 2028",
  ]
  expect tab.texts(css(".periods.tone-partner .timing")) == [
    "2 weeks from the birth · full leave",
    "10 weeks, from 24 weeks after the birth · 40% leave",
    "8 weeks on fixed dates · full leave",
  ]
  expect tab.texts(css(".periods.tone-mother .cost"))
    == ["15 pre-birth days", "75 reserved days", "45 shared days", "30 shared days"]
  expect tab.texts(css(".periods .total")) == ["165 days of leave", "70 days of leave"]
}

test "periods are listed by date, and a parent may have none" {
  tab = open_plan(plan_with([
    (:mother, :after_birth(5, 1), 50), (:mother, :after_birth(0, 1), 100),
  ]))
  expect tab.texts(css(".periods strong")) == ["7 Jun 2027", "14 Jun 2027"]
  expect tab.texts(css(".periods .cost")) == ["1 reserved day", "0.5 reserved days"]
  expect tab.has_text(css(".periods.tone-partner"), "No leave is planned yet.")
}
