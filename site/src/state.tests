import test_tabs { BrowserTab, css, open_blank_tab, open_tab }
import ./pages { open_example }
import ./rules/fixtures { saved_with_dates }

with test_tabs

const remove_first = "Remove Jonas’s period 7 – 18 Jun 2027"
const remove_last = "Remove Jonas’s period 31 Jan – 24 Mar 2028"
const total = css(".periods.tone-partner .total")

test "changes are undone and redone, by the buttons or the keys" {
  tab = open_example()
  expect tab.is_disabled("Undo")
  tab.click(remove_first)
  tab.click(remove_last)
  tab.click("Undo")
  expect tab.texts(total) == ["60 days of leave"]
  tab.press("ctrl+z")
  expect tab.texts(total) == ["70 days of leave"]
  tab.click("Redo")
  tab.press("ctrl+shift+z")
  tab.reload()
  expect tab.texts(total) == ["20 days of leave"]
}

test "a removed period can be brought back, but only once" {
  tab = open_example()
  tab.click(remove_first)
  tab.click(remove_last)
  tab.click("Bring it back")
  expect tab.texts(total) == ["60 days of leave"]
  tab.click(remove_last)
  tab.click("Undo")
  expect not tab.is_visible("Bring it back")
}

test "Undo can't erase another tab's work" {
  tab = open_example()
  other = open_tab("/")
  tab.click(remove_first)
  other.click(remove_last)
  expect tab.texts(total) == ["20 days of leave"]
  expect tab.is_disabled("Undo") and not tab.is_visible("Bring it back")
}

test "saved text that can't be read gives the example and a warning, and is kept" {
  text = each(
    "not a plan",
    saved_with_dates("2029-01-01", "2028-12-01"),
    saved_with_dates("2000-01-01", "2099-12-31"),
  )
  tab = open_blank_tab()
  tab.store(:local, "plan", text)
  tab.visit("/")
  expect tab.texts(total) == ["70 days of leave"]
  expect tab.has_text(css(".unreadable"), "couldn’t be opened")
  tab.click("Start your own")
  expect tab.count(css(".unreadable")) == 0
  expect tab.stored(:local, "plan.unread") == text
}

test "the page goes on working when the browser can't save" {
  tab = open_tab("/")
  tab.set_storage_full(true)
  tab.click("Add a period for Jonas")
  tab.click("Save period")
  expect tab.texts(total) == ["75 days of leave"]
}

test "Undo brings back a date of birth that was switched off" {
  tab = open_example()
  tab.click("Your family")
  tab.click("The baby has been born")
  tab.type("Date of birth", "2027-05-26")
  tab.click("Plan the leave")
  tab.click("Your family")
  tab.click("The baby has been born")
  expect tab.is_enabled("Undo")
  tab.click("Undo")
  expect tab.value("Date of birth") == "2027-05-26"
}

type Field = name | employer | hours | due | born
type Edit = enter(Field, is_second_choice: Bool) | switch | nudge
type Edits = List<Edit> where 2 <= it.size <= 6

table entry_for(field: Field) -> (Text, Text, Text) {
  :name     => ("Mother’s full name", "Kari Lund", "")
  :employer => (css(".tone-mother .employer input"), "Havbruk AS", "")
  :hours    => (css(".tone-mother [inputmode=decimal]"), "20", "40")
  :due      => ("Due date", "2027-06-01", "2027-06-07")
  :born     => ("Date of birth", "2027-05-26", "2027-06-07")
}

fn make_edit(tab: BrowserTab, next: Edit) {
  match next {
    :switch => tab.click("The baby has been born")
    :enter(field, is_second_choice) => {
      (target, first, second) = entry_for(field)
      if not tab.is_visible(target) { return }
      tab.type(target, if is_second_choice { second } else { first })
      tab.focus("Sample scheme")
    }
    :nudge => {
      tab.click("Plan the leave")
      tab.press_in(css("[data-period='6'] .grip"), "right")
      tab.click("Your family")
    }
  }
}

test "Undo goes back through every plan that was left, and Redo comes forward again" (
  edits: Edits,
) {
  tab = open_example()
  tab.click("Your family")
  var plans: List<Text?> = [tab.stored(:local, "plan")]
  for next in edits {
    make_edit(tab, next)
    saved = tab.stored(:local, "plan")
    if saved != plans[plans.size - 1] { plans.push(saved) }
  }

  for (button, expected) in [("Undo", plans.reversed()), ("Redo", plans)] {
    for plan in expected[1..] {
      expect tab.is_enabled(button)
      tab.click(button)
      expect tab.stored(:local, "plan") == plan
    }

    expect tab.is_disabled(button)
  }
}
