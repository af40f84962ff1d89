import test_tabs
import ../pages { open_example }

with test_tabs

// Each field starts on June 7, takes these two dates, and refuses the others.
const taken: List<Text> = ["2027-06-02", "2027-06-16"]
const refused: List<Text> = ["", "2028-06-02"]

test "a date field gives the last date typed, or if that's refused, the one that it started with" {
  set_time_limit(120s)
  (step, field) = each(
    ("Your family", "Due date"),
    ("Your family", "Date of birth"),
    ("If the baby is early", "Birth date to try"),
  )
  tab = open_example()
  tab.click("Your family")
  tab.click("The baby has been born")
  tab.click(step)

  var settled = "2027-06-07"
  for passing in taken + refused {
    for last in taken + refused {
      tab.type(field, passing)
      tab.type(field, last)
      tab.focus("Sample scheme")
      if taken.has(last) { settled = last }
      expect tab.value(field) == settled
    }
  }

  // A field that's taken away never loses the focus.
  tab.type(field, taken[0])
  tab.type(field, refused[1])
  tab.back()
  tab.forward()
  expect tab.value(field) == settled
}
