import test_tabs { BrowserTab, css, open_blank_tab, open_tab }
import ./pages { open_example, open_plan }
import ./rules/fixtures {
  date, daycare_plan, overdue_leave_plan, relay_plan, saved_with_dates, saved_with_next_id,
}

with test_tabs

const total = css(".periods.tone-partner .total")

fn link_from(tab: BrowserTab) -> Text {
  tab.click("Copy a link to this plan")
  link = tab.copied() else panic("nothing was copied")
  "/#{link.cut('#').1 else panic("the link has no plan")}"
}

test "a link opens the plan on another device, once" {
  tab = open_example()
  tab.click("Remove Jonas’s period 7 – 18 Jun 2027")
  phone = open_tab(link_from(tab), browser: "phone")
  expect phone.is_visible("Due 7 Jun 2027") and phone.texts(total) == ["60 days of leave"]
  phone.click("Remove Jonas’s period 31 Jan – 24 Mar 2028")
  phone.reload()
  expect phone.texts(total) == ["20 days of leave"] and not phone.is_visible("Keep mine")
}

test "a link opens with a date of birth that's still to come" {
  var saved = overdue_leave_plan()
  saved.set_dates(copy saved.due, date("2027-09-20"))
  phone = open_tab(link_from(open_plan(saved)), browser: "phone")
  phone.click("Your family")
  expect phone.value("Date of birth") == "2027-09-20"
}

test "a link opens with the same periods following each other, unless one follows itself" {
  tab = open_plan(relay_plan())
  phone = open_tab(link_from(tab), browser: "phone")
  expect phone.stored(:local, "plan") == json.encode(relay_plan())
  expect phone.texts(css(".periods .timing")) == tab.texts(css(".periods .timing"))
  looped = json.encode(relay_plan()).replace(`"leader":2`, `"leader":4`)
  phone.visit("/#plan={codec.base64_url(looped)}")
  expect phone.is_visible("That link doesn’t hold a whole plan. Ask for it again.")
}

test "a link opens with the same latest last day" {
  phone = open_tab(link_from(open_plan(daycare_plan())), browser: "phone")
  phone.click("Change Siv’s period 29 Mar – 25 Jul 2028")
  expect phone.value("Latest last day") == "2028-07-31"
}

test "a link asks before it replaces a saved plan" {
  tab = open_example()
  link = link_from(tab)
  tab.click("Remove Jonas’s period 7 – 18 Jun 2027")
  tab.visit(link)
  tab.click("Keep mine")
  expect tab.texts(total) == ["60 days of leave"]
  tab.visit(link)
  tab.click("Open it")
  expect tab.texts(total) == ["70 days of leave"]
}

test "a link that's been cut short changes nothing" {
  tab = open_example()
  tab.visit(link_from(tab).first_bytes(200))
  expect tab.is_visible("That link doesn’t hold a whole plan. Ask for it again.")
  expect tab.is_visible("Due 7 Jun 2027")
}

test "a link only opens if the form would take its dates" {
  (first, last, opens) = each(
    ("2029-01-01", "2028-12-01", false),
    ("2000-01-01", "2099-12-31", false),
    ("2029-01-01", "2029-01-01", true),
  )
  tab = open_tab("/#plan={codec.base64_url(saved_with_dates(first, last))}")
  expect tab.is_visible("That link doesn’t hold a whole plan. Ask for it again.") != opens
  expect tab.texts(total) == [if opens { "31 days of leave" } else { "70 days of leave" }]
}

test "a plan that opens, from a link or from storage, can be added to, reloaded and passed on" {
  text = saved_with_next_id(each(7, 2_147_483_646, 2_147_483_647, 2_147_483_648, Int.max_value()))
  tab = open_blank_tab()
  if each("link", "storage") == "link" {
    tab.visit("/#plan={codec.base64_url(text)}")
  } else {
    tab.store(:local, "plan", text)
    tab.visit("/")
  }

  expect tab.is_visible("Due 7 Jun 2027")
  tab.click("Add a period for Jonas")
  tab.click("Save period")
  tab.click("Remove Jonas’s period 7 – 18 Jun 2027")
  tab.reload()
  phone = open_tab(link_from(tab), browser: "phone")
  for device in [tab, phone] { expect device.texts(total) == ["65 days of leave"] }
}

test "a link asks before it replaces a saved plan that can't be read" {
  link = link_from(open_tab("/", browser: "phone"))
  tab = open_blank_tab()
  tab.store(:local, "plan", "a plan from a later version")
  tab.visit(link)
  expect tab.is_visible("Keep mine")
}

test "whatever is saved stays until a question is answered, whichever way replaces it" {
  link = "/#plan={codec.base64_url(saved_with_dates("2029-01-01", "2029-01-01"))}"
  var tab = open_tab("/?step=family")
  match each("date", "rate", "job", "name", "period", "unreadable") {
    "date" => tab.type("Due date", "2027-09-15")
    "rate" => tab.click("80% for 61 weeks 1 day")
    "job" => tab.click("Remove Partner’s job 2")
    "name" => tab.type("Mother’s full name", "Kari Lund")
    "period" => {
      tab.click("Plan the leave")
      tab.click("Add a period for Jonas")
      tab.click("Save period")
    }
    else => tab.store(:local, "plan", "not a plan")
  }

  saved = tab.stored(:local, "plan")
  (way, answer) = each(
    ("link", "Open it"),
    ("Start over", "Clear the plan"),
    ("Start your own", "Clear the plan"),
  )
  if way == "link" {
    tab = open_tab(link)
  } else if tab.is_visible(way) {
    tab.click(way)
  } else {
    return
  }

  expect saved is not none and tab.stored(:local, "plan") == saved
  tab.click(answer)
  expect tab.stored(:local, "plan") != saved
}
