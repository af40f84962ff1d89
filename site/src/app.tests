import test_tabs { css, open_tab }
import ./pages { open_plan }
import ./rules/fixtures { plan_with }

with test_tabs

test "a first visit shows the example's allowances, and says that the scheme is a sample" {
  tab = open_tab("/")
  expect tab.has_text(css(".masthead"), "A sample scheme")
  expect tab.texts(css(".allowance h3"))
    == ["Before the birth", "Reserved for Ingrid", "Reserved for Jonas", "Shared pool"]
  expect tab.texts(css(".allowance .left"))
    == ["0 days left", "0 days left", "5 days left", "5 days left"]
  expect tab.texts(css(".allowance .used"))
    == ["15 of 15 used", "75 of 75 used", "70 of 75 used", "75 of 80 used: Ingrid 75, Jonas 0"]
}

test "the allowances show fractions of a day" {
  tab = open_plan(plan_with([
    (:partner, :after_birth(0, 108), 70), (:mother, :after_birth(0, 3), 25),
  ]))
  expect tab.texts(css(".allowance .left"))
    == ["15 days lost", "74.25 days left", "0 days left", "79.4 days left"]
  expect tab.attribute(css(".tone-mother .meter div"), "style") == "width: 1%;"
}
