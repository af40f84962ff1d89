import test_tabs { BrowserTab, css, open_tab, wait }
import ../pages { open_example }

with test_tabs

fn open_family() -> BrowserTab {
  tab = open_example()
  tab.click("Your family")
  tab
}

test "a new due date moves the tied periods, and not the fixed one" {
  tab = open_family()
  tab.type("Due date", "2027-06-01")
  tab.click("Next: Plan the leave")
  expect tab.texts(css(".periods.tone-partner strong"))
    == ["1 – 14 Jun 2027", "16 Nov 2027 – 24 Jan 2028", "31 Jan – 24 Mar 2028"]
}

test "a due date that's blank or half typed isn't saved" {
  tab = open_family()
  tab.type("Due date", each("", "0202-06-07"))
  expect tab.is_visible("Choose a date from 1 Jan 2000 to 31 Dec 2099.")
  tab.focus("Mother’s full name")
  expect tab.value("Due date") == "2027-06-07"
  expect tab.is_disabled("Undo")
}

test "typing in one field is undone in one step" {
  tab = open_family()
  tab.type("Due date", "2027-06-01")
  tab.type("Mother’s full name", "K")
  tab.type("Mother’s full name", "Kari Lund")
  tab.click("Undo")
  expect tab.value("Mother’s full name") == "Ingrid Solberg"
  expect tab.value("Due date") == "2027-06-01"
  tab.click("Undo")
  expect tab.value("Due date") == "2027-06-07"
}

test "the lower rate gives more days" {
  tab = open_family()
  tab.click("80% for 61 weeks 1 day")
  tab.back()
  expect tab.texts(css(".allowance .left"))
    == ["0 days left", "0 days left", "25 days left", "46 days left"]
}

test "removing a job leaves the other one as it was" {
  tab = open_family()
  tab.click("Remove Partner’s job 1")
  tab.reload()
  expect tab.value(css(".tone-partner .employer input")) == "Bryggen Fagskole"
}

test "a double click removes one job, which comes back, and two clicks remove two" {
  tab = open_family()
  tab.double_click("Remove Partner’s job 1")
  expect tab.count(css(".tone-partner .job")) == 1
  expect tab.value(css(".tone-partner .employer input")) == "Bryggen Fagskole"
  tab.click("Bring it back")
  tab.click("Apply")
  expect tab.texts(css(".paper-name strong"))[2..] == ["Nordlys Arkitekter", "Bryggen Fagskole"]

  tab.click("Your family")
  for _ in 0..2 {
    wait(1s)
    tab.click("Remove Partner’s job 1")
  }

  expect tab.count(css(".tone-partner .job")) == 0
}

test "hours that make no sense aren't saved" {
  tab = open_family()
  tab.type(css(".tone-mother [inputmode=decimal]"), each("0", "169", "lots"))
  tab.focus("Due date")
  expect tab.is_disabled("Undo")
}

test "once the baby is born, the plan goes by the real date" {
  tab = open_family()
  tab.click("The baby has been born")
  tab.type("Date of birth", "2027-05-26")
  tab.type("Due date", "2028-06-07")
  expect tab.is_visible("Choose a date from 5 May 2027 to 29 Sep 2027.")
  tab.click("Plan the leave")
  expect tab.is_visible("Born 26 May 2027")
  expect tab.texts(css(".periods.tone-partner strong"))
    == ["26 May – 8 Jun 2027", "10 Nov 2027 – 18 Jan 2028", "31 Jan – 24 Mar 2028"]
  tab.click("Your family")
  tab.click("The baby has been born")
  tab.click("Plan the leave")
  expect tab.is_visible("Due 7 Jun 2027")
}

test "a due date can be typed a key at a time" {
  tab = open_family()
  tab.focus("Due date")
  for digit in "12122028".chars { tab.press("{digit}") }
  expect tab.is_visible("Tuesday 12 December 2028")
}

test "a birth that's refused doesn't leave the day that its first digit made" {
  tab = open_family()
  tab.click("The baby has been born")
  tab.focus("Date of birth")

  // June 29 is a day too late, and the field holds June 2 on the way to it.
  for digit in "06292027".chars { tab.press("{digit}") }
  tab.click("Apply")
  expect tab.texts(css(".facts dd"))[2] == "Due 7 Jun 2027, born 7 Jun 2027 Leave at 100% pay"
}

test "hours that have just been typed outlast the Back button" {
  tab = open_family()
  tab.type(css(".tone-mother [inputmode=decimal]"), "20")
  tab.back()
  tab.click("Apply")
  expect tab.texts(css(".facts dd"))[0] == "Ingrid Solberg Fjordvik Sykehus, 20 hours a week"
}

test "what's typed in any text field is kept, however it's left" {
  way_out = each("back", "reload", "close")
  var tab = open_family()

  // The fields are found by their place, so that one that's added later is tried too.
  var fields = List<Text>()
  for parent in Parent.all {
    card = ".tone-{parent.name}"
    fields.push("{card} > label input")
    for job in 1..=tab.count(css("{card} .job")) {
      for at in 1..=tab.count(css("{card} .job:nth-of-type({job}) input")) {
        fields.push("{card} .job:nth-of-type({job}) label:nth-of-type({at}) input")
      }
    }
  }

  expect fields.size == tab.count(css(".parent input"))
  for field in fields {
    tab.type(css(field), "12.25")
    match way_out {
      "back" => {
        tab.back()
        tab.forward()
      }
      "reload" => tab.reload()
      else => {
        tab.close()
        tab = open_tab("/?step=family")
      }
    }

    expect tab.value(css(field)) == "12.25"

    // Stet ignores typing for a moment after a field has gone from under it.
    wait(2s)
  }
}

test "hours can be typed a key at a time, and ones that are refused leave the earlier hours" {
  (keys, saved) = each(("18.75", "18.75"), ("7.05", "7.05"), ("375", "35.5"), ("20x", "35.5"))
  tab = open_family()
  tab.type(css(".tone-mother [inputmode=decimal]"), "")
  for key in keys.chars { tab.press("{key}") }
  tab.click("Apply")
  expect tab.texts(css(".facts dd"))[0] == "Ingrid Solberg Fjordvik Sykehus, {saved} hours a week"
}

test "the field of hours follows Undo, and the removal of the job above it" {
  tab = open_family()
  hours = css(".tone-partner .job:first-of-type [inputmode=decimal]")
  tab.type(hours, "20")
  tab.click("Undo")
  expect tab.value(hours) == "30.00"
  tab.click("Remove Partner’s job 1")
  expect tab.value(hours) == "7.50"
}
