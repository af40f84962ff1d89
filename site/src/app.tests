import json
import test_tabs { BrowserTab, css, open_tab, wait }
import ./pages { open_plan, table_rows }
import ./rules/fixtures { due_date, plan_with, tied }
import ./rules/plan { Job, example }

with test_tabs

test "a first visit shows the example's allowances, and says that the scheme is a sample" {
  tab = open_tab("/")
  expect tab.has_text(css(".masthead"), "A sample scheme")
  expect tab.texts(css(".allowance h3"))
    == ["Before the birth", "Reserved for Ingrid", "Reserved for Jonas", "Shared pool"]
  expect tab.texts(css(".allowance .left"))
    == ["0 days left", "0 days left", "5 days left", "5 days left"]
  expect tab.texts(css(".allowance .used"))
    == ["15 of 15 used", "75 of 75 used", "70 of 75 used", "75 of 80 used: Ingrid 75, Jonas 0"]
}

test "the allowances show fractions of a day" {
  tab = open_plan(plan_with([(:partner, tied(0, 108), 70), (:mother, tied(0, 3), 25)]))
  expect tab.texts(css(".allowance .left"))
    == ["15 days lost", "74.25 days left", "0 days left", "79.4 days left"]
  expect tab.attribute(css(".tone-mother .meter div"), "style") == "width: 1%;"
}

test "a family that takes each suggestion uses every day, and ends with papers to sign" {
  tab = open_tab("/")
  tab.click("Start your own")
  tab.type("Due date", "2027-09-15")
  tab.type("Mother’s full name", "Kari Lund")
  tab.type(css(".tone-mother .employer input"), "Havbruk AS")
  tab.type("Partner’s full name", "Siv Lund")
  tab.click("Remove Partner’s job 1")
  tab.click("Plan the leave")
  expect tab.is_visible("Add your first period below, and it will appear here.")
  expect tab.texts(css(".allowance .left")).first() == "15 days left"
  for name in ["Kari", "Kari", "Siv", "Siv"] {
    tab.click("Add a period for {name}")
    tab.click("Save period")
  }

  expect tab.texts(css(".periods strong")) == [
    "25 Aug – 14 Sep 2027",
    "15 Sep – 28 Dec 2027",
    "29 Dec 2027 – 11 Apr 2028",
    "12 Apr – 1 Aug 2028",
  ]
  expect tab.texts(css(".allowance .left")) == List<Text>.filled(4, "0 days left")
  tab.click("Apply")
  expect tab.texts(css(".paper-name strong")) == ["Application", "Havbruk AS"]
  expect tab.is_enabled("Print or save as PDF")
}

test "the example in README.md runs as it's shown" {
  tab = open_tab("/")
  tab.click("Start your own")
  tab.type("Due date", "2027-09-15")
  tab.type("Mother’s full name", "Kari Lund")
  tab.type(css(".tone-mother .employer input"), "Havbruk")
  tab.type("Partner’s full name", "Siv Lund")
  tab.type(css(".tone-partner .employer input"), "Biblioteket")

  tab.click("Plan the leave")
  tab.click("Add a period for Kari")
  tab.click("Save period")
  tab.click("Add a period for Kari")
  tab.type("Weeks of leave", "28")
  tab.click("Save period")
  tab.click("Add a period for Siv")
  expect tab.value("Period to follow") == "2"
  tab.click("Fit to the paid days left")
  expect (tab.value("Weeks of leave"), tab.value("Days of leave")) == ("18", "0")
  tab.click("Save period")
  expect tab.texts(css(".allowance .left")) == List<Text>.filled(4, "0 days left")
  expect tab.is_visible("Nothing to fix")

  tab.click("If the baby is early")
  expect tab.texts(css(".now")).first() == "25 – 31 Aug 2027"
  expect tab.texts(css(".allowance .left")).first() == "10 days lost"
  expect tab.texts(css(".movement"))[1..] == List<Text>.filled(2, "Moves 2 weeks earlier")

  tab.click("Apply")
  expect table_rows(tab, ".applied") == [
    "Kari | 25 Aug – 14 Sep 2027 Ends at the birth | 100% | 15 pre-birth days",
    "Kari | 15 Sep 2027 – 28 Mar 2028 Moves with the birth | 100% | 75 reserved days, 65 shared days",
    "Siv | 29 Mar – 1 Aug 2028 Moves with the birth | 100% | 75 reserved days, 15 shared days",
  ]
  expect tab.texts(css(".paper-name small"))[1..]
    == ["From Kari, by 28 Jul 2027", "From Siv, by 1 Mar 2028"]
  expect tab.is_enabled("Print or save as PDF")
}

// The buttons are found on the page, so that one that's added later is tried too. Some of the jobs
// are just alike, so what a row holds can't be what tells it from the next.
test "a double click or tap on any Remove button does what one click does, and can be taken back" {
  set_time_limit(120s)
  var saved = example(due_date)
  saved.mother.jobs = [Job {}, Job {}, Job {}]
  tab = open_plan(saved)
  tab.click(each("Your family", "Plan the leave"))
  is_touch = each(false, true)
  labels = tab.screen()
    .lines()
    .flat_map(line => line.split('[').list())
    .filter(it => it.starts_with("Remove "))
    .map(it => "{it.cut(']').0}")
  expect labels.size >= 5 and labels.size == tab.count(css("[data-tip=Remove]"))

  for label in labels {
    tab.click(label)
    after_one = tab.stored(:local, "plan")
    tab.click("Bring it back")
    wait(1s)
    if is_touch { double_tap(tab, label) } else { tab.double_click(label) }
    expect tab.stored(:local, "plan") == after_one
    wait(1s)
    tab.click("Bring it back")
    expect tab.stored(:local, "plan") == json.encode(saved)
    wait(1s)
  }
}

// The second tap lands on whatever has come under the finger.
fn double_tap(tab: BrowserTab, target: Str) {
  tab.focus(target)
  (box, page) = (tab.bounding_box(target), tab.bounding_box(css("html")))
  for _ in 0..2 {
    tab.finger_down(
      css("html"),
      box.x - page.x + box.width / 2.0,
      box.y - page.y + box.height / 2.0,
    )
    tab.finger_up()
  }
}

test "every step fits a phone, even with a long name" {
  tab = open_tab("/?step=family")
  tab.resize(360, 740)
  tab.type("Partner’s full name", "Hallvard".repeat(8))
  for step in ["Your family", "Plan the leave", "If the baby is early", "Apply"] {
    tab.click(step)
    expect not tab.overflows_horizontally(css("html"))
  }
}

test "no step breaks under random clicks and typing" {
  set_time_limit(120s)
  tab = open_tab("/?step={each("family", "leave", "birth", "papers")}")
  tab.run_random_steps(60)
}
