import test_tabs { BrowserTab, css }
import ../pages { days_across, open_example, open_plan }
import ../rules/fixtures {
  date, daycare_plan, daycare_plan_with_rest, fixed, handover_plan, paid_after, plan_with,
  pregnancy_leave_and, relay_plan, tied,
}
import ../rules/periods { Period }

with test_tabs

fn open_trial() -> BrowserTab {
  tab = open_example()
  tab.click("If the baby is early")
  tab
}

test "an early birth moves the tied periods, and opens a gap before the fixed one" {
  tab = open_trial()
  expect tab.is_visible("What if the baby comes 2 weeks early?")
  expect tab.texts(css(".movement"))
    == ["Gets 2 weeks shorter"] + List<Text>.filled(4, "Moves 2 weeks earlier") + ["Stays put"]
  expect tab.texts(css(".now")) == [
    "17 – 21 May 2027", "24 May – 5 Nov 2027", "24 May – 4 Jun 2027",
    "8 Nov 2027 – 14 Jan 2028", "8 Nov 2027 – 14 Jan 2028", "31 Jan – 24 Mar 2028",
  ]
  expect tab.texts(css(".was")).first() == "Was: 17 May – 4 Jun 2027"
  expect tab.texts(css(".finding .when"))
    == ["17 – 28 Jan 2028 · 2 weeks", "24 May – 4 Jun 2027 · 2 weeks"]
  expect tab.texts(css(".novelty")) == ["Caused by this date", "Already in your plan"]
  expect tab.texts(css(".allowance .left"))
    == ["10 days lost", "0 days left", "5 days left", "5 days left"]
}

test "the timeline draws the new days, and outlines the old ones" {
  // The axis runs from March 1, 2027 to May 31, 2028, and the due date is 70 weekdays in.
  tab = open_trial()
  expect days_across(tab, ".lane.tone-partner .bar", 328) == [(60, 70), (180, 230), (240, 280)]
  expect days_across(tab, ".lane.tone-partner .outline", 328) == [(70, 80), (190, 240)]
  expect days_across(tab, ".marker.birth", 328).map(it => it.0) == [60]
  expect days_across(tab, ".marker.due", 328).map(it => it.0) == [70]
}

test "a late birth draws on the pool, and runs into the fixed period" {
  tab = open_trial()
  tab.type("Days from the due date", "9")
  expect tab.value("Birth date to try") == "2027-06-16"
  expect tab.texts(css(".movement"))[..2]
    == ["Gets 1 week 2 days longer", "Moves 1 week 2 days later"]

  // Seven days of waiting leave the pool two short, and Jonas's seven doubled days are charged
  // once.
  expect tab.texts(css(".changes .cost")) == [
    "15 pre-birth days", "7 shared days", "75 reserved days", "45 shared days", "10 reserved days",
    "28 shared days", "2 unpaid days", "17.2 reserved days", "40 reserved days",
  ]
  expect tab.is_visible("Overlap: Jonas has two periods at once") and tab.is_visible("1 to fix")
}

test "a very early birth drops the leave before it, and adds to the pool" {
  tab = open_trial()
  tab.click("8 weeks early")
  expect tab.texts(css(".movement")).first() == "Drops out"
  expect tab.is_visible("A birth more than 7 weeks early adds 40 days to the shared pool.")
  expect tab.texts(css(".allowance.tone-shared .left")) == ["45 days left"]
}

test "trying a date leaves the plan as it was" {
  tab = open_trial()
  saved = tab.stored(:local, "plan")
  tab.type("Birth date to try", "2027-05-01")
  tab.focus("Days from the due date")
  tab.type("Birth date to try", "2026-05-01")
  expect tab.is_visible("Choose a date from 1 Feb 2027 to 28 Jun 2027.")
  expect tab.is_visible("What if the baby comes 5 weeks 2 days early?")
  tab.click("Plan the leave")
  expect tab.is_visible("Due 7 Jun 2027") and tab.stored(:local, "plan") == saved
}

test "the slider says how the plan fares with every date, and follows a change to the plan" {
  tab = open_trial()
  expect tab.texts(css(".outlook li")) == [
    "1 Feb – 4 Jun 2027: something new to look at",
    "5 – 7 Jun 2027: no new warnings",
    "8 – 28 Jun 2027: something to fix",
  ]
  expect tab.attribute(css(".strip .holds"), "style") == "flex-grow: 3;"
  tab.click("Plan the leave")
  tab.click("Remove Jonas’s period 31 Jan – 24 Mar 2028")
  tab.click("If the baby is early")

  // The pool has five days to spare for a late baby.
  expect tab.texts(css(".outlook li"))
    == ["1 Feb – 14 Jun 2027: no new warnings", "15 – 28 Jun 2027: something new to look at"]
}

test "a due date that's mistyped by decades can still be tried" {
  tab = open_example()
  tab.click("Your family")
  tab.type("Due date", "2072-06-07")
  tab.click("If the baby is early")
  expect tab.is_visible("Jonas starts too early")
}

test "an overlap that an early birth undoes is said to have gone" {
  tab = open_plan(plan_with([
    (:mother, tied(0, 30), 100),
    (:partner, fixed("2027-07-12", "2027-07-30"), 100),
  ]))
  tab.click("If the baby is early")
  tab.click("1 week early")
  expect tab.texts(css(".gone")) == ["No longer applies: “Overlap: you’re both at home”"]
  tab.click("on the due date")
  expect tab.count(css(".gone")) == 0
}

test "a late birth opens a gap after the mother's fixed leave" {
  tab = open_plan(plan_with([
    (:mother, fixed("2027-05-17", "2027-06-04"), 100),
    (:mother, tied(0, 30), 100),
  ]))
  tab.click("If the baby is early")
  tab.click("1 week late")
  expect tab.texts(css(".finding .when")) == ["7 – 11 Jun 2027 · 1 week"]
  expect tab.texts(css(".finding strong")) == ["Gap: Mother’s leave stops before the birth"]
  expect tab.texts(css(".outlook li")).last() == "8 – 28 Jun 2027: something new to look at"
  expect tab.is_visible("Nothing to fix")
}

test "a date that costs more pay on the same days is something new to look at" {
  // The pool pays for three of the mother's first days, and a baby that's late takes more of it.
  tab = open_plan(plan_with([(:mother, :until_birth(18), 90), (:mother, tied(0, 160), 100)]))
  expect tab.texts(css(".cost.tone-unpaid")) == ["7.7 unpaid days"]
  tab.click("If the baby is early")
  tab.type("Days from the due date", "2")
  expect tab.texts(css(".cost.tone-unpaid")) == ["8 unpaid days"]
  expect tab.texts(css(".novelty")) == ["Caused by this date"]
}

test "a gap that a date makes shorter isn't blamed on that date" {
  tab = open_plan(plan_with([
    (:mother, tied(0, 30), 100),
    (:partner, fixed("2027-08-16", "2027-08-20"), 100),
  ]))
  tab.click("If the baby is early")
  tab.click("1 week late")
  expect tab.texts(css(".finding .when")) == ["26 Jul – 13 Aug 2027 · 3 weeks"]
  expect tab.texts(css(".novelty")) == ["Already in your plan"]
  expect tab.texts(css(".outlook li"))
    == ["1 Feb – 4 Jun 2027: something new to look at", "5 – 28 Jun 2027: no new warnings"]
}

// Each finding's dates, and whether the date that's being tried is blamed for it.
fn blame(tab: BrowserTab) -> List<Text> {
  (whens, labels) = (tab.texts(css(".finding .when")), tab.texts(css(".novelty")))
  List.filled_by(whens.size, at => "{whens[at].cut_text(" · ").0}: {labels[at]}")
}

test "a gap that a date makes shorter isn't blamed on it, even if the date opens others" {
  var saved = plan_with([
    (:mother, :until_birth(15), 100),
    (:mother, tied(0, 75), 100),
    (:mother, tied(103, 20), 100),
    (:mother, tied(143, 20), 100),
    (:partner, fixed("2028-01-10", "2028-02-04"), 100),
    (:partner, fixed("2028-03-06", "2028-03-31"), 100),
  ])
  saved.set_dates(date("2027-09-15"), none)
  tab = open_plan(saved)
  expect tab.texts(css(".finding .when")) == ["29 Dec 2027 – 7 Jan 2028 · 1 week 3 days"]
  tab.click("If the baby is early")
  tab.type("Days from the due date", "5")
  expect blame(tab) == [
    "7 – 9 Feb 2028: Caused by this date",
    "6 – 8 Mar 2028: Caused by this date",
    "3 – 5 Apr 2028: Caused by this date",
    "3 – 7 Jan 2028: Already in your plan",
  ]
  tab.type("Days from the due date", "1")
  expect blame(tab).last() == "30 Dec 2027 – 7 Jan 2028: Already in your plan"
  expect tab.texts(css(".outlook li")).last() == "16 Sep – 6 Oct 2027: something new to look at"
}

test "the slider warns of a date that has a gap both where it was and where the birth moves it" {
  tab = open_plan(plan_with([
    (:mother, tied(0, 60), 100),
    (:mother, tied(62, 3), 100),
    (:partner, fixed("2027-09-01", "2027-09-24"), 100),
  ]))
  expect tab.texts(css(".finding .when")).first() == "30 – 31 Aug 2027 · 2 days"
  tab.click("If the baby is early")
  tab.click("1 week early")
  expect blame(tab)
    == ["23 – 24 Aug 2027: Already in your plan", "30 – 31 Aug 2027: Already in your plan"]
  expect tab.texts(css(".outlook li")).first() == "1 Feb – 1 Jun 2027: something new to look at"
}

test "a handover that goes by the paid days holds for every date, and says how each period changes" {
  tab = open_plan(handover_plan())
  tab.click("If the baby is early")
  expect tab.texts(css(".outlook li")) == ["12 May – 6 Oct 2027: no new warnings"]
  expect tab.texts(css(".movement"))[1..] == ["Moves 2 weeks earlier", "Moves 2 weeks earlier"]
  tab.click("1 week late")
  expect tab.texts(css(".movement"))
    == ["Gets 1 week longer", "Starts 1 week later and is 1 week shorter", "Stays put"]
  expect tab.texts(css(".now"))[1..] == ["22 Sep 2027 – 18 Apr 2028", "19 Apr – 1 Aug 2028"]
  tab.click("8 weeks early")
  expect tab.texts(css(".movement"))[1..]
    == ["Starts 8 weeks earlier and is 8 weeks longer", "Stays put"]
}

test "a follower of fixed dates stays put, and takes them over when that period is removed" {
  var saved = relay_plan()
  saved.put_period(Period(3, :partner, fixed("2028-02-02", "2028-04-11"), 100))
  tab = open_plan(saved)
  tab.click("If the baby is early")
  tab.click("1 week early")
  expect tab.texts(css(".movement")).last() == "Stays put"
  expect tab.texts(css(".now")).last() == "26 Apr – 23 May 2028"
  expect blame(tab)
    == ["26 Jan – 1 Feb 2028: Caused by this date", "12 – 25 Apr 2028: Already in your plan"]
  tab.click("Plan the leave")
  tab.click("Remove Siv’s period 2 Feb – 11 Apr 2028")
  expect tab.texts(css(".periods strong")).last() == "2 – 29 Feb 2028"
  expect tab.texts(css(".periods .timing")).last() == "4 weeks on fixed dates · full leave"
}

test "a date is only blamed for a period with no days if the plan gives it some" {
  (weeks, novelty) = each((30, "Caused by this date"), (31, "Already in your plan"))
  tab = open_plan(pregnancy_leave_and([
    (:mother, tied(0, weeks * 5), 100),
    (:mother, paid_after(2), 100),
  ]))
  tab.click("If the baby is early")
  tab.click("1 week late")
  expect tab.texts(css(".must-fix strong")).first() == "No days are left for this period"
  expect tab.texts(css(".must-fix .novelty")) == [novelty]
}

test "the slider stays still as the heading grows, even beside a long legend" {
  tab = open_plan(handover_plan())
  tab.resize(1280, 800)
  tab.click("If the baby is early")
  tab.click("1 week late")
  top = tab.bounding_box(css(".slider")).y
  tab.type("Days from the due date", "-75")
  expect tab.bounding_box(css(".slider")).y == top
}

test "a late birth shortens a period that has a latest last day, and drops the one after it" {
  (saved, dropped) = each((daycare_plan(), 0), (daycare_plan_with_rest(), 1))
  tab = open_plan(saved)
  tab.click("If the baby is early")
  tab.type("Birth date to try", "2027-09-29")
  movements = tab.texts(css(".movement"))
  expect movements[2] == "Starts 2 weeks later and is 1 week 1 day shorter"
  expect movements[3..] == List<Text>.filled(dropped, "Drops out")
  expect tab.texts(css(".now"))[2] == "12 Apr – 31 Jul 2028"
  expect tab.texts(css(".changes .cost"))[4..] == ["75 reserved days", "4 shared days"]
  expect tab.texts(css(".allowance .left")).last() == "1 day left"
  expect tab.is_visible("Nothing to fix") and tab.count(css(".finding")) == 0
}
