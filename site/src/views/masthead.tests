import test_tabs { css, open_tab }
import ../pages { open_example }

with test_tabs

test "the scheme's rules open from its label" {
  tab = open_example()
  tab.click("Sample scheme")
  expect tab.has_text(css("dialog"), "75 days for each parent, or 95 at 80% pay.")
  expect tab.has_text(css("dialog"), "80 days, or 101 at 80% pay.")
  tab.click("Close")
  expect tab.count(css("dialog")) == 0
}

test "the example is cleared at once, but a family's own plan only after a question" {
  tab = open_tab("/")
  tab.click("Start your own")
  expect tab.value("Mother’s full name") == "" and not tab.is_visible("Start your own")
  tab.type("Mother’s full name", "Kari Lund")
  tab.click("Start over")
  tab.click("Cancel")
  expect tab.value("Mother’s full name") == "Kari Lund"
  tab.click("Start over")
  tab.click("Clear the plan")
  expect tab.value("Mother’s full name") == ""
  tab.click("Undo")
  expect tab.value("Mother’s full name") == "Kari Lund"
}

test "a plan that was made over the example isn't cleared without a question" {
  tab = open_tab("/?step=family")
  tab.type("Due date", "2027-09-15")
  tab.type(css(".tone-mother .employer input"), "Havbruk AS")
  tab.click("Start over")
  expect tab.is_visible("Clear the plan")
}
