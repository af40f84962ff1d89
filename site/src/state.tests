import clock { FakeClock }
import test_tabs { BrowserTab, css, open_blank_tab, open_tab }
import ./pages { open_example, open_plan }
import ./rules/fixtures { date, due_date, saved_with_dates, saved_with_next_id }
import ./rules/plan { example }

with test_tabs

const remove_first = "Remove Jonas’s period 7 – 18 Jun 2027"
const remove_last = "Remove Jonas’s period 31 Jan – 24 Mar 2028"
const total = css(".periods.tone-partner .total")

test "changes are undone and redone, by the buttons or the keys" {
  tab = open_example()
  expect tab.is_disabled("Undo")
  tab.click(remove_first)
  tab.click(remove_last)
  tab.click("Undo")
  expect tab.texts(total) == ["60 days of leave"]
  tab.press("ctrl+z")
  expect tab.texts(total) == ["70 days of leave"]
  tab.click("Redo")
  tab.press("ctrl+shift+z")
  tab.reload()
  expect tab.texts(total) == ["20 days of leave"]
}

test "a removed period can be brought back, but only once" {
  tab = open_example()
  tab.click(remove_first)
  tab.click(remove_last)
  tab.click("Bring it back")
  expect tab.texts(total) == ["60 days of leave"]
  tab.click(remove_last)
  tab.click("Undo")
  expect not tab.is_visible("Bring it back")
}

test "Undo can't erase another tab's work" {
  tab = open_example()
  other = open_tab("/")
  tab.click(remove_first)
  other.click(remove_last)
  expect tab.texts(total) == ["20 days of leave"]
  expect tab.is_disabled("Undo") and not tab.is_visible("Bring it back")
}

test "saved text that can't be read gives the example and a warning, and is kept" {
  text = each(
    "not a plan",
    saved_with_dates("2029-01-01", "2028-12-01"),
    saved_with_dates("2000-01-01", "2099-12-31"),
  )
  tab = open_blank_tab()
  tab.store(:local, "plan", text)
  tab.visit("/")
  expect tab.texts(total) == ["70 days of leave"]
  expect tab.has_text(css(".unreadable"), "couldn’t be opened")
  tab.click("Start your own")
  tab.click("Clear the plan")
  expect tab.count(css(".unreadable")) == 0
  expect tab.stored(:local, "plan.unread") == text
}

test "the page goes on working when the browser can't save" {
  tab = open_tab("/")
  tab.set_storage_full(true)
  tab.click("Add a period for Jonas")
  tab.click("Save period")
  expect tab.texts(total) == ["75 days of leave"]
}

test "Undo brings back a date of birth that was switched off" {
  tab = open_example()
  tab.click("Your family")
  tab.click("The baby has been born")
  tab.type("Date of birth", "2027-05-26")
  tab.click("Plan the leave")
  tab.click("Your family")
  tab.click("The baby has been born")
  expect tab.is_enabled("Undo")
  tab.click("Undo")
  expect tab.value("Date of birth") == "2027-05-26"
}

type Control = name | employer | hours | due | born | switch | bar

// This is one visit to the control. A field gets one of two entries.
fn visit(tab: BrowserTab, control: Control, choice: Int) {
  match control {
    :name => enter(tab, "Mother’s full name", ["Kari Lund", ""][choice])
    :employer => enter(tab, css(".tone-mother .employer input"), ["Havbruk AS", ""][choice])
    :hours => enter(tab, css(".tone-mother [inputmode=decimal]"), ["20", "40"][choice])
    :due => enter(tab, "Due date", ["2027-06-01", "2027-06-07"][choice])
    :born => enter(tab, "Date of birth", ["2027-05-26", "2027-06-07"][choice])
    :switch => tab.click("The baby has been born")
    :bar => {
      tab.click("Plan the leave")
      tab.press_in(css("[data-period='6'] .grip"), ["right", "left"][choice])
      tab.click("Your family")
    }
  }
}

fn enter(tab: BrowserTab, field: Str, text: Str) {
  if not tab.is_visible(field) { return }
  tab.type(field, text)
  tab.focus("Sample scheme")
}

test "whichever control follows which, Undo and Redo pass through every plan that was left" {
  set_time_limit(120s)
  first = Control.all[each(0..Control.all.size)]
  var family = example(due_date)
  family.set_dates(due_date, due_date)
  tab = open_plan(family)
  tab.click("Your family")
  var plans: List<Text?> = [tab.stored(:local, "plan")]
  for second in Control.all {
    for choice, control in [first, second] {
      visit(tab, control, choice)
      saved = tab.stored(:local, "plan")
      if saved != plans[plans.size - 1] { plans.push(saved) }
    }
  }

  for (button, expected) in [("Undo", plans.reversed()), ("Redo", plans)] {
    for plan in expected[1..] {
      expect tab.is_enabled(button)
      tab.click(button)
      expect tab.stored(:local, "plan") == plan
    }

    expect tab.is_disabled(button)
  }
}

test "a period can be added to a saved plan whose ids have run out" {
  tab = open_blank_tab()
  tab.store(:local, "plan", saved_with_next_id(Int.max_value()))
  tab.visit("/")
  tab.click("Add a period for Jonas")
  tab.click("Save period")
  expect tab.texts(total) == ["75 days of leave"]
}

test "a saved plan opens on a device whose clock has been reset" {
  var device = FakeClock { ms: 0 }
  with Clock = edit device { expect open_example().is_visible("Due 7 Jun 2027") }
}

test "whatever the clock says, a first visit has a whole example, and it can be cleared" {
  today = each("1970-01-01", "1999-07-01", "2027-01-08", "2099-01-01", "2099-12-31", "2400-01-01")
  var device = FakeClock { ms: date(today).start_of_day().ms() }
  with Clock = edit device {
    tab = open_tab("/")
    expect tab.texts(total) == ["70 days of leave"] and tab.is_visible("Nothing to fix")
    tab.click("Start your own")
    expect tab.value("Mother’s full name") == ""
  }
}
