import clock { FakeClock }
import json
import test_tabs { BrowserTab, css, wait }
import ../pages { open_plan, table_cells, table_rows }
import ../rules/calendar { add_days }
import ../rules/fixtures {
  Sketch, after, date, daycare_plan, daycare_plan_with_rest, due_date, ending_by, fixed,
  fixed_daycare_plan, handover_plan, overdue_leave_plan, paid_after, paid_from_birth, plan_with,
  pregnancy_leave_and, relay_plan, tied,
}
import ../rules/periods { Period }
import ../rules/plan { Job, Plan, example }
import ../rules/scheme { Parent, Share }

with test_tabs

fn open_papers(saved: Plan, zone: Str = "UTC") -> BrowserTab {
  tab = open_plan(saved, zone: zone)

  // The date that's tried on the way mustn't get into the papers.
  tab.click("If the baby is early")
  tab.click("Next: Apply")
  tab
}

test "the application has every period of both parents, and the totals" {
  tab = open_papers(example(due_date))
  expect tab.is_visible("Sample scheme · not an official NAV form")
  expect table_rows(tab, ".applied") == [
    "Ingrid | 17 May – 4 Jun 2027 Ends at the birth | 100% | 15 pre-birth days",
    "Ingrid | 7 Jun – 19 Nov 2027 Moves with the birth | 100% | 75 reserved days, 45 shared days",
    "Jonas | 7 – 18 Jun 2027 Moves with the birth | 100% | 10 reserved days",
    "Ingrid | 22 Nov 2027 – 28 Jan 2028 Moves with the birth | 60% | 30 shared days",
    "Jonas | 22 Nov 2027 – 28 Jan 2028 Moves with the birth | 40% | 20 reserved days",
    "Jonas | 31 Jan – 24 Mar 2028 Fixed dates | 100% | 40 reserved days",
  ]
  expect table_rows(tab, ".totals") == [
    "Before the birth | 15 | 15 | 0 | 0",
    "Reserved for Ingrid | 75 | 75 | 0 | 0",
    "Reserved for Jonas | 75 | 0 | 70 | 5",
    "Shared pool | 80 | 75 | 0 | 5",
  ]
  expect tab.is_enabled("Print or save as PDF") and not tab.is_visible("Draft")
}

test "the papers are drafts until the details are given and the problems are fixed" {
  tab = open_papers(plan_with([(:mother, tied(0, 29), 100)]))
  expect tab.is_disabled("Print or save as PDF") and tab.is_visible("Draft")
  expect tab.texts(css(".remedy")) == [
    "Give the mother’s name",
    "Name the mother’s employer",
    "Give the partner’s name",
    "Fix 1 problem in the plan",
  ]
  tab.click("Fix 1 problem in the plan")
  expect tab.is_visible("Mother needs full leave after the birth")
}

test "a long application is printed whole, and without the rest of the page" {
  var long = example(due_date)
  for index in 0..120 { long.add_period(:partner, tied(210 + index * 2, 1), 100) }

  tab = open_plan(long)
  tab.click("Apply")
  expect tab.count(css(".applied tbody small")) == 126
  tab.set_printing(true)

  // The first line is the address.
  expect tab.screen().lines()[1].starts_with("Sample scheme · not an official NAV form")
}

fn choose(tab: BrowserTab, employer: Str) { tab.click(css(".paper-name strong", text: employer)) }

test "each employer's notice has that job's hours, and nothing of the other parent" {
  tab = open_papers(example(due_date))
  expect tab.texts(css(".paper-name small"))[1..]
    == ["From Ingrid, by 19 Apr 2027", "From Jonas, by 10 May 2027", "From Jonas, by 10 May 2027"]
  choose(tab, "Nordlys Arkitekter")
  expect table_rows(tab, ".away") == [
    "7 – 18 Jun 2027 | Moves with the birth | 100% | None",
    "22 Nov 2027 – 28 Jan 2028 | Moves with the birth | 40% | 18 hours a week",
    "31 Jan – 24 Mar 2028 | Fixed dates | 100% | None",
  ]
  expect tab.has_text(css(".closing"), "usual hours on Monday 27 March 2028. The dates that depend")
  expect not tab.has_text(css(".paper"), "Ingrid") and not tab.has_text(css(".paper"), "Bryggen")
  choose(tab, "Bryggen Fagskole")
  expect table_rows(tab, ".away")[1].ends_with("| 4.5 hours a week")
}

test "after the birth, a notice that's copied has the real dates" {
  var born_early = example(due_date)
  born_early.set_dates(due_date, date("2027-05-03"))
  var device = noon_on("2027-05-10")
  copied = with Clock = edit device {
    tab = open_papers(born_early)
    choose(tab, "Fjordvik Sykehus")
    tab.click("Copy as text")
    tab.copied()
  }

  expect copied == """
    Notice of parental leave (Sample scheme · not an official NAV form)

    To Fjordvik Sykehus

    Our child was born on Monday 3 May 2027. I’m giving notice of the following leave from my job as Nurse, which is 35.5 hours a week.

    - 3 May – 15 Oct 2027: 100% leave. Work: None. Final.
    - 18 Oct – 24 Dec 2027: 60% leave. Work: 14.2 hours a week. Final.

    I plan to be back at my usual hours on Monday 27 December 2027.

    Ingrid Solberg
    """
}

test "the application gives the parents, their jobs, both dates and the rate" {
  var saved = example(due_date)
  saved.set_dates(due_date, date("2027-05-03"))
  saved.rate = :reduced
  tab = open_papers(saved)
  expect tab.texts(css(".facts dd")) == [
    "Ingrid Solberg Fjordvik Sykehus, 35.5 hours a week",
    "Jonas Haugen Nordlys Arkitekter, 30 hours a week Bryggen Fagskole, 7.5 hours a week",
    "Due 7 Jun 2027, born 3 May 2027 Leave at 80% pay",
  ]
}

test "unpaid days are in the application, and don't hold it back" {
  var saved = example(due_date)
  saved.add_period(:partner, tied(210, 15), 75)
  tab = open_papers(saved)
  expect table_rows(tab, ".applied").last()
    == "Jonas | 27 Mar – 14 Apr 2028 Moves with the birth | 75% | 5 reserved days, 5 shared days, 1.25 unpaid days"
  expect table_rows(tab, ".totals").last() == "Shared pool | 80 | 75 | 5 | 0"

  // The warnings are for both being at home, for days that are partly covered, and for the pay.
  expect tab.is_enabled("Print or save as PDF") and tab.is_visible("Look at 3 warnings first")
}

test "one parent's problem keeps the other's notice a draft too" {
  var saved = example(due_date)
  saved.add_period(:mother, tied(784, 1), 100)
  tab = open_papers(saved)
  choose(tab, "Bryggen Fagskole")
  expect tab.is_visible("To Bryggen Fagskole") and tab.is_visible("Draft")
  expect tab.is_disabled("Print or save as PDF") and tab.is_disabled("Copy as text")
}

test "both parents sign the application, and only its sender signs a notice" {
  tab = open_papers(example(due_date))
  line = "Place, date and signature"
  expect tab.texts(css(".signatures p")) == ["Ingrid Solberg {line}", "Jonas Haugen {line}"]
  choose(tab, "Bryggen Fagskole")
  expect tab.texts(css(".signatures p")) == ["Jonas Haugen {line}"]
}

test "leave from the due date until the birth is in the papers before it has any days" {
  tab = open_papers(overdue_leave_plan())
  expect table_rows(tab, ".applied") == [
    "Kari | 25 Aug – 14 Sep 2027 Fixed dates | 100% | 15 pre-birth days",
    "Kari | From 15 Sep 2027, if the baby hasn’t come Ends at the birth | 100% | No days yet",
    "Kari | 15 Sep – 28 Dec 2027 Moves with the birth | 100% | 75 reserved days",
  ]
  expect table_rows(tab, ".totals").last() == "Shared pool | 80 | 0 | 0 | 80"
  expect tab.texts(css(".paper-name small"))[1..] == ["From Kari, by 28 Jul 2027"]
  choose(tab, "Havbruk")
  expect table_rows(tab, ".away") == [
    "25 Aug – 14 Sep 2027 | Fixed dates | 100% | None",
    "From 15 Sep 2027, if the baby hasn’t come | Ends at the birth | 100% | None",
    "15 Sep – 28 Dec 2027 | Moves with the birth | 100% | None",
  ]
  expect tab.has_text(css(".closing"), "usual hours on Wednesday 29 December 2027.")
  tab.click("Copy as text")
  expect (tab.copied() else "").lines().filter(line => line.starts_with("- ")) == [
    "- 25 Aug – 14 Sep 2027: 100% leave. Work: None. Fixed dates.",
    "- From 15 Sep 2027, if the baby hasn’t come: 100% leave. Work: None. Ends at the birth.",
    "- 15 Sep – 28 Dec 2027: 100% leave. Work: None. Moves with the birth.",
  ]
}

test "leave from a due date on a Saturday starts on Monday, and is first in each of her notices" {
  var saved = overdue_leave_plan()
  saved.set_dates(date("2027-09-18"), none)
  for id in [1, 2] { saved.remove_period(id) }
  saved.add_period(:mother, :until_birth(0), 60)
  saved.mother.jobs.push(Job { employer: "Biblioteket", hours: 10 })
  tab = open_papers(saved)
  expect tab.texts(css(".paper-name small"))[1..]
    == List<Text>.filled(2, "From Kari, by 23 Aug 2027")
  for (employer, hours) in [("Havbruk", 15), ("Biblioteket", 4)] {
    choose(tab, employer)
    expect table_rows(tab, ".away") == [
      "From 20 Sep 2027, if the baby hasn’t come | Ends at the birth | 60% | {hours} hours a week",
      "20 Sep – 31 Dec 2027 | Moves with the birth | 100% | None",
    ]
  }
}

test "a follower is marked as the period that it follows is" {
  tab = open_papers(relay_plan())
  expect table_cells(tab, ".applied")[2..].map(row => row[1])
    == ["2 Feb – 11 Apr 2028 Moves with the birth", "26 Apr – 23 May 2028 Moves with the birth"]
  tab.close()

  var saved = relay_plan()
  saved.put_period(Period(3, :partner, fixed("2028-02-02", "2028-04-11"), 100))
  saved.add_period(:partner, fixtures.after(4, 5), 100)
  pinned = open_papers(saved)
  expect table_cells(pinned, ".applied")[3][1] == "26 Apr – 23 May 2028 Fixed dates"
  choose(pinned, "Biblioteket")
  expect table_cells(pinned, ".away").map(row => row[1]) == ["Fixed dates", "Fixed dates"]
  expect pinned.texts(css(".closing"))
    == ["I plan to be back at my usual hours on Wednesday 31 May 2028."]
}

test "a paid-days period, and all that follow from it, may change until the birth is entered" {
  var saved = handover_plan()
  tab = open_papers(saved)
  expect table_rows(tab, ".applied")[1..] == [
    "Kari | 15 Sep 2027 – 18 Apr 2028 May change with the birth | 100% | 75 reserved days, 80 shared days",
    "Siv | 19 Apr – 1 Aug 2028 May change with the birth | 100% | 75 reserved days",
  ]
  expect tab.texts(css(".paper-name small")).last() == "From Siv, by 22 Mar 2028"
  choose(tab, "Biblioteket")
  expect table_rows(tab, ".away")
    == ["19 Apr – 1 Aug 2028 | May change with the birth | 100% | None"]
  expect tab.has_text(css(".closing"), "I’ll confirm them once the baby is born")
  expect not tab.has_text(css(".paper"), "Kari") and not tab.is_visible("Draft")
  tab.close()

  saved.put_period(Period(2, :mother, fixtures.paid_from("2027-09-15"), 100))
  saved.put_period(Period(3, :partner, fixtures.after(2, 5), 100))
  saved.add_period(:partner, fixtures.after(3, 5), 100)
  chained = open_papers(saved)
  expect chained.texts(css(".applied tbody small"))[1..]
    == List<Text>.filled(3, "May change with the birth")
  chained.close()

  var born = handover_plan()
  born.set_dates(copy born.due, date("2027-09-01"))
  expect table_cells(open_papers(born), ".applied")[1..].map(row => row[1])
    == ["1 Sep 2027 – 4 Apr 2028 Final", "5 Apr – 18 Jul 2028 Final"]
}

test "a period with no days left isn't applied for, and keeps the papers as drafts" {
  var saved = handover_plan(kept_back: 10)
  saved.add_period(:mother, paid_after(3), 100)
  tab = open_papers(saved)
  expect tab.is_visible("Draft") and tab.texts(css(".remedy")) == ["Fix 1 problem in the plan"]
  expect table_cells(tab, ".applied").size == 3
  tab.close()

  saved.put_period(Period(3, :partner, paid_after(2, kept_back: 10), 100))
  ready = open_papers(saved)
  expect ready.is_enabled("Print or save as PDF") and not ready.is_visible("Draft")
  expect table_rows(ready, ".applied").last()
    == "Kari | 19 Jul – 1 Aug 2028 May change with the birth | 100% | 10 shared days"
}

fn born_on(day: Str) -> Plan {
  var made = overdue_leave_plan()
  made.set_dates(copy made.due, date(day))
  made
}

fn noon_on(day: Str) -> FakeClock { FakeClock { ms: (date(day).start_of_day() + 12h).ms() } }

test "after the birth, leave from the due date is an ordinary row if it has days, or is left out" {
  var device = noon_on("2027-10-01")
  with Clock = edit device {
    late = open_papers(born_on("2027-09-20"))
    expect table_rows(late, ".applied")[1] == "Kari | 15 – 17 Sep 2027 Final | 100% | 3 shared days"
    choose(late, "Havbruk")
    expect table_rows(late, ".away")[1] == "15 – 17 Sep 2027 | Final | 100% | None"
    late.close()

    on_time = open_papers(born_on("2027-09-15"))
    expect table_cells(on_time, ".applied").map(row => row[1])
      == ["25 Aug – 14 Sep 2027 Final", "15 Sep – 28 Dec 2027 Final"]
    choose(on_time, "Havbruk")
    expect table_cells(on_time, ".away").map(row => row[0])
      == ["25 Aug – 14 Sep 2027", "15 Sep – 28 Dec 2027"]
  }
}

test "the papers are drafts until the date of birth has come where the device is" {
  var device = noon_on("2027-09-19")
  with Clock = edit device {
    tab = open_papers(born_on("2027-09-20"), zone: "Europe/Oslo")
    remedy = "Correct the date of birth, which is after today, 19 Sep 2027"
    expect tab.texts(css(".remedy")) == [remedy]
    expect tab.is_visible("Draft") and tab.is_disabled("Print or save as PDF")
    figures = table_rows(tab, ".applied") + table_rows(tab, ".totals")
    choose(tab, "Havbruk")
    expect tab.is_visible("Draft")
    expect tab.is_disabled("Print or save as PDF") and tab.is_disabled("Copy as text")
    tab.click(remedy)
    expect tab.value("Date of birth") == "2027-09-20"

    // It's now 00:30 in Oslo, and still 19 September in UTC.
    wait(10h + 30m)
    tab.click("Apply")
    expect tab.is_visible("Ready to sign. The papers go by the date of birth, 20 Sep 2027.")
    expect table_rows(tab, ".applied") + table_rows(tab, ".totals") == figures
    choose(tab, "Havbruk")
    expect not tab.is_visible("Draft")
    expect tab.is_enabled("Print or save as PDF") and tab.is_enabled("Copy as text")
  }
}

test "a birth that's switched on in March for September is taken, and holds the papers back" {
  tab = open_plan(overdue_leave_plan())
  tab.click("Your family")
  tab.click("The baby has been born")
  tab.type("Date of birth", "2027-09-20")
  tab.click("Apply")
  expect tab.texts(css(".facts dd"))[2] == "Due 15 Sep 2027, born 20 Sep 2027 Leave at 100% pay"
  expect tab.texts(css(".remedy"))
    == ["Correct the date of birth, which is after today, 1 Mar 2027"]
}

test "in any time zone, each paper is ready from the start of the day of birth, and not before" {
  // These are hours from the start of that day, on each side of each midnight near it.
  hour = each(-25, -24, -1, 0, 23, 24)
  (zone, ahead) = each(("Pacific/Honolulu", -10), ("Europe/Oslo", 2), ("Pacific/Kiritimati", 14))
  var device = FakeClock { ms: (date("2027-09-20").start_of_day() + 1h * (hour - ahead)).ms() }
  with Clock = edit device {
    tab = open_plan(born_on("2027-09-20"), zone: zone)
    tab.click("Apply")
    for paper in tab.texts(css(".paper-name strong")) {
      choose(tab, paper)
      expect tab.is_visible("Draft") == (hour < 0)
      expect tab.is_disabled("Print or save as PDF") == (hour < 0)
    }

    expect tab.is_disabled("Copy as text") == (hour < 0)
  }
}

test "a notice is said to be late after its deadline, and is warned of until the leave has begun" {
  warning = "The notice to Havbruk was due on 28 Jul 2027. If you haven’t handed it in, do so now."
  (today, deadline, warnings) = each(
    ("2027-07-28", "by 28 Jul 2027", 0),
    ("2027-07-29", "was due 28 Jul 2027", 1),
    ("2027-08-25", "was due 28 Jul 2027", 1),
    ("2027-08-26", "was due 28 Jul 2027", 0),
  )
  var device = noon_on(today)
  with Clock = edit device {
    tab = open_papers(overdue_leave_plan())
    expect tab.texts(css(".paper-name small"))[1..] == ["From Kari, {deadline}"]
    for paper in ["Application", "Havbruk"] {
      choose(tab, paper)
      expect tab.texts(css(".late")) == List<Text>.filled(warnings, warning)
      expect tab.is_enabled("Print or save as PDF") and not tab.is_visible("Draft")
    }

    tab.click("Copy as text")
    copied = tab.copied() else panic("nothing was copied")
    expect copied.contains("To Havbruk") and not copied.contains("28 Jul")
    tab.set_printing(true)
    expect tab.is_visible("To Havbruk") and not tab.screen().contains("28 Jul")
  }
}

test "a late notice is warned of while it's a draft with no employer" {
  var saved = overdue_leave_plan(), device = noon_on("2027-08-01")
  saved.mother.jobs[0].employer = " "
  with Clock = edit device {
    expect open_papers(saved)
      .has_text(css(".late"), "The notice to Kari’s employer was due on 28 Jul")
  }
}

test "as the days pass, each notice is late by its own dates, and nothing else changes" {
  // Two jobs with one employer still have a notice each.
  var saved = example(due_date)
  saved.partner.jobs[1].employer = "Nordlys Arkitekter"
  notices = [
    ("Ingrid", "Fjordvik Sykehus", date("2027-04-19"), date("2027-05-17")),
    ("Jonas", "Nordlys Arkitekter", date("2027-05-10"), date("2027-06-07")),
    ("Jonas", "Nordlys Arkitekter", date("2027-05-10"), date("2027-06-07")),
  ]
  tab = open_papers(saved)
  paper = tab.texts(css(".paper"))
  turns = notices.flat_map(it => [it.2, add_days(it.2, 1), it.3, add_days(it.3, 1)])
  for today in Set.of(turns + [date("2031-01-01")]).keys().sorted() {
    tab.click("Your family")
    wait(today.start_of_day() + 12h - Clock.now())
    tab.click("Apply")
    var listed = List<Text>(), warnings = List<Text>()
    for (name, employer, deadline, first_day) in notices {
      shown = words.date(deadline)
      listed.push("From {name}, {if today > deadline { "was due" } else { "by" }} {shown}")
      if deadline < today <= first_day {
        warnings.push("The notice to {employer} was due on {shown}")
      }
    }

    expect tab.texts(css(".paper-name small"))[1..] == listed
    expect tab.texts(css(".late")).map(text => "{text.cut('.').0}") == warnings
    expect tab.texts(css(".paper")) == paper and tab.is_enabled("Print or save as PDF")
    expect tab.stored(:local, "plan") == json.encode(saved)
  }
}

test "the papers say that a period with a latest last day may change with the birth" {
  var device = noon_on("2027-03-01")
  with Clock = edit device {
    tab = open_papers(daycare_plan())
    expect table_rows(tab, ".applied")[1..] == [
      "Kari | 15 Sep 2027 – 28 Mar 2028 Moves with the birth | 100% | 75 reserved days, 65 shared days",
      "Siv | 29 Mar – 25 Jul 2028 May change with the birth | 100% | 75 reserved days, 10 shared days",
    ]
    expect tab.is_enabled("Print or save as PDF") and not tab.is_visible("Draft")
  }
}

test "a follower of fixed dates is marked as fixed, and its notice goes by its latest last day" {
  tab = open_papers(fixed_daycare_plan("2028-06-30"))
  expect table_rows(tab, ".applied").last()
    == "Siv | 29 Mar – 30 Jun 2028 Fixed dates | 100% | 68 reserved days"
  choose(tab, "Biblioteket")
  expect tab.texts(css(".closing"))
    == ["I plan to be back at my usual hours on Monday 3 July 2028."]
}

test "a period that the real birth has pushed past its latest last day is left out" {
  var saved = daycare_plan_with_rest(), device = noon_on("2027-10-01")
  saved.set_dates(date("2027-09-15"), date("2027-09-29"))
  with Clock = edit device {
    tab = open_papers(saved)
    expect table_cells(tab, ".applied").map(row => row[1]) == [
      "25 Aug – 28 Sep 2027 Final",
      "29 Sep 2027 – 11 Apr 2028 Final",
      "12 Apr – 31 Jul 2028 Final",
    ]
    expect tab.is_enabled("Print or save as PDF") and not tab.is_visible("Draft")
    choose(tab, "Havbruk")
    expect table_rows(tab, ".away").size == 2
    expect tab.texts(css(".closing"))
      == ["I plan to be back at my usual hours on Wednesday 12 April 2028."]
  }
}

test "an employer is told of a period that only has days if the baby is early" {
  tab = open_papers(daycare_plan(last: "2028-03-24"))
  dates = "Up to 24 Mar 2028, if the birth leaves room"
  expect table_rows(tab, ".applied").last()
    == "Siv | {dates} May change with the birth | 100% | No days yet"
  expect table_rows(tab, ".totals")[2] == "Reserved for Siv | 75 | 0 | 0 | 75"
  choose(tab, "Biblioteket")
  expect table_rows(tab, ".away") == ["{dates} | May change with the birth | 100% | None"]
  expect tab.is_enabled("Copy as text") and not tab.is_visible("Draft")
}

fn left_out_warning(name: Str, start: Str, last: Str) -> Text {
  "{name}’s period is left out of the papers, since it would start on {start}, after its latest last day, {last}."
}

test "a period that's left out for its latest last day is warned of, but not on any paper" {
  tab = open_papers(daycare_plan(last: "2027-07-31"))
  for paper in ["Application", "Havbruk"] {
    choose(tab, paper)
    expect tab.texts(css(".left-out")) == [left_out_warning("Siv", "29 Mar 2028", "31 Jul 2027")]
    expect tab.is_enabled("Print or save as PDF") and not tab.is_visible("Draft")
  }

  tab.click("Copy as text")
  copied = tab.copied() else panic("nothing was copied")
  expect copied.contains("To Havbruk") and not copied.contains("31 Jul")
  tab.set_printing(true)
  expect tab.is_visible("To Havbruk") and not tab.screen().contains("31 Jul")
}

test "a period on standby is only warned of once the birth has left it out" {
  var saved = daycare_plan(last: "2028-03-24"), device = noon_on("2027-10-01")
  expect open_papers(saved).count(css(".left-out")) == 0
  saved.set_dates(date("2027-09-15"), date("2027-09-15"))
  with Clock = edit device {
    expect open_papers(saved).texts(css(".left-out"))
      == [left_out_warning("Siv", "29 Mar 2028", "24 Mar 2028")]
  }
}

test "a notice that only has periods on standby goes by the first and the last of their dates" {
  var saved = pregnancy_leave_and([(:mother, tied(0, 140), 100)])
  saved.add_period(:partner, after(2, 10), 100, ends_by: date("2028-02-27"))
  saved.add_period(:partner, after(3, 10), 50, ends_by: date("2028-03-24"))
  tab = open_papers(saved)
  expect tab.is_enabled("Print or save as PDF") and tab.count(css(".alert.warning")) == 0
  expect tab.texts(css(".paper-name small")).last() == "From Siv, by 28 Jan 2028"
  choose(tab, "Biblioteket")
  expect table_cells(tab, ".away").map(row => row[0]) == [
    "Up to 27 Feb 2028, if the birth leaves room",
    "Up to 24 Mar 2028, if the birth leaves room",
  ]
  expect tab.has_text(css(".closing"), "usual hours on Monday 27 March 2028.")
}

// Only the mother's leave from the birth has any days. Each of the other four lacks them for a
// reason of its own.
fn empty_periods_plan() -> Plan {
  var made = pregnancy_leave_and([(:mother, paid_from_birth(), 100), (:mother, paid_after(2), 100)])
  made.put_period(Period(1, :mother, :until_birth(0), 100))
  for last in ["2028-04-14", "2027-07-31"] {
    made.add_period(:partner, after(2, 20), 100, ends_by: date(last))
  }

  made
}

test "a period with no days is listed, warned of or to be fixed, by why it has none" {
  tab = open_plan(empty_periods_plan())
  expect tab.texts(css(".periods strong")).count(it => it == "No days") == 4
  expect tab.count(css(".bar.dashed")) == 3
  expect tab.texts(css(".finding.must-fix .when")) == ["Kari’s, which would start on 19 Apr 2028"]
  tab.click("Apply")
  expect tab.is_visible("Draft")
    and table_cells(tab, ".applied").map(row => row[1]) == [
      "From 15 Sep 2027, if the baby hasn’t come Ends at the birth",
      "15 Sep 2027 – 18 Apr 2028 May change with the birth",
      "Up to 14 Apr 2028, if the birth leaves room May change with the birth",
    ]
  expect tab.texts(css(".alert.warning")) == [left_out_warning("Siv", "19 Apr 2028", "31 Jul 2027")]
  expect tab.texts(css(".paper-name small")).last() == "From Siv, by 17 Mar 2028"
}

test "after the birth, no empty period is listed, and those that start too late are warned of" {
  var saved = empty_periods_plan(), device = noon_on("2027-10-01")
  saved.set_dates(copy saved.due, date("2027-09-15"))
  with Clock = edit device {
    tab = open_papers(saved)
    expect tab.is_visible("Draft")
    expect table_cells(tab, ".applied").map(row => row[1]) == ["15 Sep 2027 – 18 Apr 2028 Final"]
    expect tab.texts(css(".paper-name strong")) == ["Application", "Havbruk"]
    expect tab.texts(css(".alert.warning"))
      == ["14 Apr 2028", "31 Jul 2027"].map(last => left_out_warning("Siv", "19 Apr 2028", last))
  }
}

test "a notice gives one hour of work in the singular" {
  var saved = pregnancy_leave_and([(:mother, tied(0, 140), 100), (:partner, after(2, 20), 50)])
  saved.partner.jobs.push(Job { employer: "Koret", hours: 2 })
  tab = open_papers(saved)
  expect tab.is_visible("Look at 1 warning first")
  choose(tab, "Koret")
  tab.click("Copy as text")
  expect (tab.copied() else "").lines().filter(line => line.starts_with("- "))
    == ["- 29 Mar – 25 Apr 2028: 50% leave. Work: 1 hour a week. Moves with the birth."]
}

// In weeks after the due date. The periods below start from 28 to 45 weeks after it.
type LatestWeek = Int where 0 <= it <= 50
type BirthShift = Int where -126 <= it <= 21

test "each period is either a row of the application or warned of beside it" (
  weeks: (LatestWeek, LatestWeek, LatestWeek),
  weekday: u8,
  shift: BirthShift?,
) {
  set_time_limit(120s)
  var saved = daycare_plan()
  saved.add_period(:mother, after(3, 5), 50)
  saved.add_period(:partner, fixed("2028-06-05", "2028-06-09"), 20)
  for at, week in [weeks.0, weeks.1, weeks.2] {
    saved = ending_by(saved, at + 3, "{add_days(saved.due, week * 7 + Int(weekday) % 7)}")
  }

  // Leave until an early birth has no days either, for a reason of its own.
  saved.remove_period(1)
  if shift is some(days) { saved.set_dates(copy saved.due, add_days(saved.due, days)) }
  tab = open_plan(saved)
  tab.click("Apply")
  listed = table_cells(tab, ".applied").map(row => "{row[0]} {row[2]}")
  missing = saved.periods.filter(it => not listed.has("{words.name(saved, it.parent)} {it.share}%"))
  expect tab.texts(css(".left-out")) == missing.map(
    it => left_out_warning(
      words.name(saved, it.parent),
      words.date(saved.span_of(it.id).first_date()),
      words.date(it.ends_by else panic("only a latest last day leaves these out")),
    )
  )
}

test "a standby period's long row stays on the paper in a narrow window" {
  tab = open_papers(daycare_plan(last: "2028-03-24"))
  tab.resize(1060, 900)
  choose(tab, each("Application", "Biblioteket"))
  width = tab.bounding_box(css(".signatures")).width
  expect tab.bounding_boxes(css(".paper table")).all(box => box.width <= width + 1.0)
}

type Days = Decimal(2)

// Reads the number that a text such as "1.25 unpaid days" starts with, in hundredths.
fn hundredths(text: Str) -> Int {
  (Days.read(text.cut(' ').0) else panic("that isn't a number")).units
}

test "what's printed for any plan adds up, and each notice agrees with the application" (
  sketch: Sketch,
  overdue_share: Share?,
) {
  var saved = sketch.plan()
  if overdue_share is some(share) { saved.add_period(:mother, :until_birth(0), share) }
  for parent in Parent.all {
    saved.add_period(parent, tied(0, 1), 5)
    saved.person(parent).jobs[0].employer = "The {parent.name}’s firm"
  }

  tab = open_plan(saved)
  tab.click("Apply")
  (rows, totals) = (table_cells(tab, ".applied"), table_cells(tab, ".totals"))
  expect totals.size == 4
  for total in totals {
    expect hundredths(total[1]) == total[2..].sum(cell => hundredths(cell))
  }

  for column, parent in Parent.all {
    own = rows.filter(row => row[0] == words.role(parent))
    charged = own.filter(row => row[3] != "" and row[3] != "No days yet")
    parts = charged.flat_map(row => row[3].split_text(", ").list())
    expect parts.sum(part => hundredths(part)) == days_asked_for(saved, parent)
    expect parts.filter(part => not part.contains("unpaid")).sum(part => hundredths(part))
      == totals.sum(total => hundredths(total[2 + column]))

    choose(tab, "The {parent.name}’s firm")
    expect table_cells(tab, ".away").map(row => row[..3].join(" "))
      == own.map(row => row[1..3].join(" "))
  }
}

// Adds up the largest share that the parent asks for on each day, without going by any charge.
fn days_asked_for(saved: Plan, parent: Parent) -> Int {
  var shares = Map<Int, Int>()
  for period in saved.periods.filter(it => it.parent == parent) {
    span = saved.span_of(period.id)
    for day in span.start..span.end { shares[day] = max(shares.get(day) else 0, period.share) }
  }

  shares.values().sum()
}
