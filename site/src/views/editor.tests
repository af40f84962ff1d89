import codec
import json
import test_tabs { BrowserTab, css, open_tab }
import ../pages { open_example, open_plan, saved_plan }
import ../rules/fixtures {
  after, date, daycare_plan, due_date, ending_by, fixed, handover_plan, partners_break_plan,
  plan_with, pregnancy_leave_and, relay_plan, tied,
}
import ../rules/periods { Timing }
import ../rules/plan { example }

with test_tabs

const edit_last = "Change Jonas’s period 31 Jan – 24 Mar 2028"
const fit_button = "Fit to the paid days left"

test "a new period follows the others, and is priced before it's saved" {
  tab = open_example()
  tab.click("Add a period for Jonas")
  expect tab.texts(css(".preview strong, .preview .cost"))
    == ["27 – 31 Mar 2028", "5 reserved days"]
  tab.type("Weeks of leave", "4")
  tab.type("Days of leave", "1")
  tab.click("50%")
  expect tab.texts(css(".preview .cost")) == ["5 reserved days", "5 shared days", "0.5 unpaid days"]
  expect tab.texts(css(".caused")) == [
    "Gap: only part of each day is covered, 27 Mar – 24 Apr 2028",
    "Jonas runs out of paid days, 24 Apr 2028",
  ]
  tab.click("Save period")
  tab.reload()
  expect tab.texts(css(".periods .total")) == ["165 days of leave", "80.5 days of leave"]
}

test "a mistake can't be saved, and Escape forgets it" {
  tab = open_example()
  tab.click(edit_last)
  tab.type("Last day", "2028-01-01")
  expect tab.is_visible("The last day can’t be before the first.")
  expect tab.is_disabled("Save period")
  tab.press("escape")
  tab.click(edit_last)
  expect tab.value("Last day") == "2028-03-24"
}

test "a period that's handed to the other parent doesn't bring its reserved days along" {
  tab = open_example()
  tab.click(edit_last)
  tab.click(css("dialog button", text: "Ingrid"))
  tab.click(css("dialog button", text: "Tied to the birth"))
  expect tab.value("Weeks after the birth") == "34"
  tab.click("Save period")
  expect tab.texts(css(".periods.tone-mother li:last-child .cost"))
    == ["5 shared days", "35 unpaid days"]
  expect tab.texts(css(".allowance.tone-partner .left")) == ["45 days left"]
}

test "a period can be saved after another tab has removed it, and that tab's other work stays" {
  tab = open_example()
  other = open_tab("/")
  tab.click(edit_last)
  tab.click("50%")
  other.click("Remove Jonas’s period 31 Jan – 24 Mar 2028")
  other.click("Remove Jonas’s period 7 – 18 Jun 2027")
  tab.click("Save period")
  for each_tab in [tab, other] {
    expect each_tab.texts(css(".periods.tone-partner .cost"))
      == ["20 reserved days", "20 reserved days"]
  }
}

test "a period is fitted to the days that are left" {
  tab = open_example()
  tab.click(edit_last)
  tab.click(fit_button)
  expect tab.value("Last day") == "2028-04-07"
  tab.click("Save period")
  expect tab.texts(css(".allowance .left")).all(left => left == "0 days left")
  tab.click("Add a period for Ingrid")
  expect tab.is_disabled(fit_button)
}

test "Fit gives the same length whatever was in the form, even if that couldn't be saved" {
  tab = open_plan(partners_break_plan())
  tab.click("Change Kari’s period 15 Sep 2027 – 14 Mar 2028")
  (timing, field, typed) = each(
    ("Tied to the birth", "Weeks of leave", "26"),
    ("Tied to the birth", "Weeks of leave", "5"),
    ("Tied to the birth", "Weeks of leave", "0"),
    ("Tied to the birth", "Weeks of leave", "many"),
    ("Tied to the birth", "Weeks of leave", ""),
    ("Fixed dates", "Last day", "2027-01-01"),
  )
  tab.click(timing)
  tab.type(field, typed)
  tab.click(fit_button)
  tab.click("Save period")
  expect tab.texts(css(".periods strong"))[1..]
    == ["15 Sep 2027 – 4 Apr 2028", "21 Feb – 3 Mar 2028", "5 Apr – 18 Jul 2028"]
  expect tab.texts(css(".allowance .left")).last() == "0 days left"
  expect tab.is_visible("Nothing to fix")
}

test "Fit is off while every length would do harm, and follows the form and the saved plan" {
  tab = open_plan(pregnancy_leave_and([
    (:mother, tied(0, 100), 100),
    (:partner, after(2, 130, wait: 20), 100),
  ]))
  tab.click("Add a period for Kari")
  tab.type("Period to follow", "Kari, full leave, 15 Sep 2027 – 1 Feb 2028")
  expect tab.is_disabled(fit_button)
  tab.click("20%")
  expect tab.is_disabled(fit_button)
  open_tab("/").click("Remove Siv’s period 1 Mar – 29 Aug 2028")
  expect tab.is_enabled(fit_button)
  tab.type("Weeks to wait", "many")
  expect tab.is_disabled(fit_button)
}

test "Fit goes by the rate of pay and the real birth" {
  var saved = pregnancy_leave_and([(:mother, tied(0, 140), 100), (:partner, after(2, 100), 100)])
  saved.rate = :reduced
  saved.set_dates(copy saved.due, date("2027-09-22"))
  tab = open_plan(saved)
  tab.click("Change Kari’s period 22 Sep 2027 – 4 Apr 2028")
  tab.click(fit_button)
  expect (tab.value("Weeks of leave"), tab.value("Days of leave")) == ("37", "1")
  expect tab.texts(css(".preview .cost")) == ["95 reserved days", "91 shared days"]
  tab.click("Save period")
  expect tab.texts(css(".periods strong"))[1..]
    == ["22 Sep 2027 – 7 Jun 2028", "8 Jun – 25 Oct 2028"]
  expect tab.texts(css(".allowance .left")) == List<Text>.filled(4, "0 days left")
}

test "Fit starts fixed dates on the Monday if their first day is on a weekend" {
  tab = open_plan(pregnancy_leave_and([
    (:mother, tied(0, 140), 100),
    (:partner, fixed("2028-04-01", "2028-04-30"), 60),
  ]))
  tab.click("Change Siv’s period 3 – 28 Apr 2028")
  tab.click(fit_button)
  expect (tab.value("First day"), tab.value("Last day")) == ("2028-04-03", "2028-10-27")
  expect tab.texts(css(".preview strong, .preview .cost"))
    == ["3 Apr – 27 Oct 2028", "75 reserved days", "15 shared days"]
}

test "a gap is filled from the list of checks" {
  tab = open_example()
  tab.click("Remove Ingrid’s period 7 Jun – 19 Nov 2027")
  tab.click("Add leave for 7 Jun – 16 Jul 2027")
  tab.click("Save period")
  tab.click("Add leave for 19 Jul – 19 Nov 2027")
  tab.click(css("dialog button", text: "Ingrid"))
  tab.click("Save period")
  expect tab.texts(css(".finding strong")) == ["Overlap: you’re both at home"]
}

test "the form warns when the other parent would lose more of the same day's pay" {
  tab = open_plan(plan_with([
    (:mother, tied(0, 154), 100),
    (:mother, tied(154, 1), 20),
    (:partner, tied(155, 76), 100),
  ]))
  tab.click("Change Mother’s period 7 Jan 2028")
  tab.click("80%")
  expect tab.texts(css(".caused")) == ["Partner runs out of paid days, 24 Apr 2028"]
}

// The other parent's copy of the example, in which the last period is now the mother's.
fn link_to_other_plan() -> Text {
  var theirs = example(due_date)
  theirs.put_period(Period(6, :mother, fixed("2028-05-01", "2028-05-05"), 100))
  "/#plan={codec.base64_url(json.encode(theirs))}"
}

test "a form that was left open doesn't save over a period from a link" {
  tab = open_example()
  tab.click(edit_last)
  tab.click("50%")
  open_tab(link_to_other_plan()).click("Open it")
  tab.click("Save period")
  expect tab.texts(css(".periods.tone-mother strong")).last() == "1 – 5 May 2028"
  expect tab.texts(css(".periods.tone-partner .timing")).last()
    == "8 weeks on fixed dates · 50% leave"
}

test "whatever another tab does to the period, saving the form keeps that and adds its own" {
  tab = open_example()
  tab.click(edit_last)
  tab.click("50%")
  expect not tab.has_text(css("dialog"), "saving adds a new one")
  other = open_tab("/")
  match each("move", "share", "remove", "link", "start over") {
    "move" => other.press_in(css("[data-period='6'] .grip"), "right")
    "share" => {
      other.click(edit_last)
      other.click("20%")
      other.click("Save period")
    }
    "remove" => other.click("Remove Jonas’s period 31 Jan – 24 Mar 2028")
    "link" => open_tab(link_to_other_plan()).click("Open it")
    else => {
      other.click("Start over")
      other.click("Clear the plan")
      other.click("Plan the leave")
      for _ in 0..6 {
        other.click("Add a period for Mother")
        other.click("Save period")
      }
    }
  }

  expect tab.has_text(css("dialog"), "saving adds a new one")
  theirs = saved_periods(tab)
  tab.click("Save period")
  expect saved_periods(tab) == theirs + [(Parent.partner, fixed("2028-01-31", "2028-03-24"), 50)]
}

fn saved_periods(tab: BrowserTab) -> List<(Parent, Timing, Int)> {
  saved_plan(tab).periods.map(it => (it.parent, it.timing, Int(it.share)))
}

test "a stray click beside the form doesn't lose what's been typed in it" {
  tab = open_example()
  tab.click("Add a period for Jonas")
  tab.type("Weeks of leave", "4")
  tab.point_at(css("dialog"), -50.0, 5.0)
  tab.pointer_down()
  tab.pointer_up()
  expect tab.is_visible("Save period") and tab.value("Weeks of leave") == "4"
}

const edit_first_leg = "Change Kari’s period 15 Sep 2027 – 1 Feb 2028"
const edit_last_leg = "Change Kari’s period 26 Apr – 23 May 2028"

test "the form shows which period is followed, and can choose another" {
  tab = open_plan(relay_plan())
  tab.click(edit_last_leg)
  expect tab.texts(css("dialog option"))
    == ["Kari, full leave, 15 Sep 2027 – 1 Feb 2028", "Siv, full leave, 2 Feb – 11 Apr 2028"]
  expect tab.value("Period to follow") == "3" and tab.value("Weeks to wait") == "2"
  tab.type("Period to follow", "Kari, full leave, 15 Sep 2027 – 1 Feb 2028")
  tab.type("Days to wait", "1")
  tab.click("Save period")
  expect tab.texts(css(".periods.tone-mother strong")).last() == "17 Feb – 15 Mar 2028"
}

test "the form shows where the followers go, and one Undo takes them back" {
  tab = open_plan(relay_plan())
  tab.click(edit_first_leg)
  expect tab.count(css(".knock-on")) == 0
  tab.type("Weeks of leave", "21")
  expect tab.texts(css(".knock-on")) == [
    "Siv’s period 2 Feb – 11 Apr 2028 becomes: 9 Feb – 18 Apr 2028",
    "Kari’s period 26 Apr – 23 May 2028 becomes: 3 – 30 May 2028",
  ]
  tab.click("Save period")
  expect tab.texts(css(".periods strong"))[2..] == ["3 – 30 May 2028", "9 Feb – 18 Apr 2028"]
  tab.click("Undo")
  expect saved_plan(tab) == relay_plan()
}

test "a period can't follow its own followers, or leave them following leave until the birth" {
  tab = open_plan(relay_plan())
  tab.click(edit_first_leg)
  tab.click("After another period")
  expect tab.texts(css("dialog option")) == ["There’s none that it can follow"]
  expect tab.is_visible("Choose a period for this one to follow.")
    and tab.is_disabled("Save period")
  tab.click("Until the birth")
  expect tab.is_visible(
    "Another period follows this one, and leave until the birth can’t be followed."
  )
  expect tab.is_disabled("Save period")
  tab.click("Tied to the birth")
  expect tab.value("Weeks of leave") == "20" and tab.is_enabled("Save period")
}

test "a form can't follow a period that another tab has removed" {
  tab = open_plan(relay_plan())
  tab.click(edit_last_leg)
  open_tab("/").click("Remove Siv’s period 2 Feb – 11 Apr 2028")
  expect tab.is_visible("Choose a period for this one to follow.")
    and tab.is_disabled("Save period")
  expect tab.texts(css("dialog option")).first() == "Choose a period"
}

test "two tabs can't make two periods follow each other" {
  tab = open_plan(plan_with([(:mother, tied(0, 30), 100), (:partner, tied(30, 5), 100)]))
  other = open_tab("/")
  tab.click("Change Mother’s period 7 Jun – 16 Jul 2027")
  other.click("Change Partner’s period 19 – 23 Jul 2027")
  for each_tab in [tab, other] {
    each_tab.click("After another period")
    expect each_tab.is_enabled("Save period")
  }

  other.click("Save period")
  expect tab.is_disabled("Save period")
}

test "a handover is entered without counting any days" {
  tab = open_plan(pregnancy_leave_and([]))
  tab.click("Add a period for Kari")
  tab.click("As long as the paid days last")
  expect tab.value("Shared days to keep back") == "0" and not tab.is_visible(fit_button)
  tab.click("Save period")
  tab.click("Add a period for Siv")
  tab.click("After another period")
  tab.click("As long as the paid days last")
  expect tab.texts(css(".preview strong, .preview .cost"))
    == ["19 Apr – 1 Aug 2028", "75 reserved days"]
  tab.click("Save period")
  expect saved_plan(tab) == handover_plan()

  tab.click("Change Kari’s period 15 Sep 2027 – 18 Apr 2028")
  tab.type("Shared days to keep back", "200")
  expect tab.texts(css(".knock-on"))
    == ["Siv’s period 19 Apr – 1 Aug 2028 becomes: 29 Dec 2027 – 1 Aug 2028"]
  tab.click("Save period")
  expect tab.texts(css(".periods .timing"))[1..] == [
    "As long as the paid days last, from the birth, keeping back 200 shared days · full leave",
    "As long as the paid days last, after Kari’s period 15 Sep – 28 Dec 2027 · full leave",
  ]
}

test "a period that gets no days is warned of, and can be saved, to be fixed" {
  tab = open_plan(handover_plan())
  tab.click("Add a period for Kari")
  tab.click("After another period")
  tab.click("As long as the paid days last")
  expect tab.texts(css(".caused"))
    == ["No days are left for this period: Kari’s, which would start on 2 Aug 2028"]
  tab.click("Save period")
  expect tab.texts(css(".finding strong")) == ["No days are left for this period"]
  expect tab.is_visible("1 to fix")
}

test "a period is given a latest last day, which can't be after 2099" {
  tab = open_plan(pregnancy_leave_and([(:mother, tied(0, 140), 100)]))
  tab.click("Add a period for Siv")
  tab.type("Weeks of leave", "17")
  tab.type("Latest last day", "2100-01-01")
  expect tab.is_visible("Give a year from 2000 to 2099.") and tab.is_disabled("Save period")
  tab.type("Latest last day", "2028-07-31")
  tab.click("Save period")
  expect saved_plan(tab) == daycare_plan()
  expect tab.texts(css(".periods.tone-partner :is(strong, .timing, .cost)")) == [
    "29 Mar – 25 Jul 2028",
    "17 weeks, after Kari’s period 15 Sep 2027 – 28 Mar 2028, ending by 31 Jul 2028 · full leave",
    "75 reserved days",
    "10 shared days",
  ]
  tab.click("Change Kari’s period 25 Aug – 14 Sep 2027")
  expect not tab.is_visible("Latest last day")
}

test "a cut period still has its length in the form, and its latest last day can be cleared" {
  tab = open_plan(daycare_plan(last: "2028-07-16"))
  tab.click("Change Siv’s period 29 Mar – 14 Jul 2028")
  expect ["Weeks of leave", "Days of leave", "Latest last day"].map(it => tab.value(it))
    == ["17", "0", "2028-07-16"]
  expect tab.texts(css(".preview .cost")) == ["75 reserved days", "3 shared days"]
  tab.type("Latest last day", "")
  tab.click("Save period")
  expect tab.texts(css(".periods.tone-partner :is(strong, .timing)")) == [
    "29 Mar – 25 Jul 2028",
    "17 weeks, after Kari’s period 15 Sep 2027 – 28 Mar 2028 · full leave",
  ]
}

test "a form that saves after another tab has removed its period keeps the latest last day" {
  tab = open_plan(daycare_plan())
  tab.click("Change Siv’s period 29 Mar – 25 Jul 2028")
  open_tab("/").click("Remove Siv’s period 29 Mar – 25 Jul 2028")
  tab.click("Save period")
  expect tab.has_text(css(".periods.tone-partner"), "ending by 31 Jul 2028")
}

// Types over the latest last day's month, day and year in turn, as far as the digits go.
fn type_keys(tab: BrowserTab, digits: Str) {
  tab.focus("Cancel")
  tab.focus("Latest last day")
  for digit in digits.chars { tab.press("{digit}") }
}

const edit_daycare = "Change Siv’s period 29 Mar – 25 Jul 2028"
const not_a_date = "The latest last day isn’t a whole, real date. Put it right, or clear all of it."
const wrong_year = "Give a year from 2000 to 2099."

test "a mistyped latest last day stops the form until it's put right or cleared" {
  tab = open_plan(daycare_plan())
  tab.click(edit_daycare)
  (digits, reason) = each(("06", not_a_date), ("063028", wrong_year))
  type_keys(tab, digits)
  tab.click("50%")
  expect tab.is_disabled("Save period") and tab.texts(css(".preview")) == [reason]
  expect saved_plan(tab) == daycare_plan()

  if each(true, false) {
    type_keys(tab, "06302028")
    tab.click("Save period")
    expect tab.texts(css(".periods.tone-partner :is(strong, .cost)"))
      == ["29 Mar – 30 Jun 2028", "34 reserved days"]
  } else {
    tab.focus("Latest last day")
    for key in ["backspace", "right", "backspace", "right", "backspace"] { tab.press(key) }
    tab.click("Save period")
    expect tab.texts(css(".periods.tone-partner .timing"))
      == ["17 weeks, after Kari’s period 15 Sep 2027 – 28 Mar 2028 · 50% leave"]
  }
}

test "a mistyped latest last day doesn't hold back leave until the birth" {
  tab = open_plan(pregnancy_leave_and([(:mother, tied(0, 140), 100)]))
  tab.click("Change Kari’s period 15 Sep 2027 – 28 Mar 2028")
  type_keys(tab, "06312028")
  tab.click("Until the birth")
  tab.click("Save period")
  expect saved_periods(tab)[1].1 == :until_birth(15)
}

// The buttons are found on the page, so that one that's added later is tried too.
test "whatever else is pressed or typed, the form saves the latest last day as typed, or nothing" {
  set_time_limit(120s)
  var saved = pregnancy_leave_and([(:mother, tied(0, 140), 100)])
  if each(true, false) { saved = ending_by(saved, 2, "2028-07-31") }
  (digits, meant) = each(
    ("06302028", some(date("2028-06-30"))),
    ("06312028", none),
    ("063028", none),
    ("063020288", none),
    ("06", none),
  )
  tab = open_plan(saved)
  tab.click("Change Kari’s period 15 Sep 2027 – 28 Mar 2028")
  type_keys(tab, digits)
  labels = tab.texts(css("dialog button[type=button]")).filter(label => label != "Cancel")

  // Going backward passes through "Until the birth", and ends with a period to save.
  for label in labels.reversed() {
    if label != fit_button or tab.is_enabled(fit_button) {
      tab.click(css("dialog button", text: label))
    }

    if tab.is_visible("Latest last day") and meant is none { expect tab.is_disabled("Save period") }
  }

  for field in ["Weeks after the birth", "Weeks of leave", "Leave as a share of each day"] {
    tab.type(field, "10")
  }

  if meant is none {
    expect tab.is_disabled("Save period") and tab.count(css(".preview .danger")) == 1
  }

  tab.press("enter")
  now = saved_plan(tab)
  if meant is none { expect now == saved } else { expect now.periods[1].ends_by == meant }
}
