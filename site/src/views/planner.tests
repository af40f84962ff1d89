import test_tabs { BrowserTab, css, wait }
import ../pages { days_across, open_example, open_plan, open_saved_text }
import ../rules/fixtures {
  after, daycare_plan, every_timing_text, handover_plan, paid_after, relay_plan,
}

with test_tabs

const last_bar = css("[data-period='6'] .grip")
const last_end = css("[data-period='6'] .end-grip")
const last_dates = css(".periods.tone-partner li:last-child strong")

// Presses on the target and pulls it along the axis, without letting go. The example's axis has 260
// days.
fn pull(tab: BrowserTab, target: Str, days: F64, axis_days: F64 = 260.0) {
  (box, track) = (tab.bounding_box(target), tab.bounding_box(css(".track")))
  tab.point_at(target, 5.0, 5.0)
  tab.pointer_down()
  tab.point_at(css(".track"), box.x - track.x - 30.0, 100.0)
  tab.point_at(css(".track"), box.x - track.x + 5.0 + days * track.width / axis_days, 100.0)
}

test "dragging an end shows the cost at once, and changes the plan at the drop" {
  tab = open_example()
  pull(tab, last_end, 7.0)
  expect tab.texts(css(".allowance .left"))[2..] == ["0 days left", "3 days left"]
  expect tab.is_disabled("Undo")
  tab.pointer_up()
  expect tab.texts(last_dates) == ["31 Jan – 4 Apr 2028"]
}

test "a dragged period moves without opening the form, and lines up again when it's near" {
  tab = open_example()
  tab.set_reduced_motion(true)
  pull(tab, last_bar, 10.0)
  tab.pointer_up()
  expect tab.texts(last_dates) == ["14 Feb – 7 Apr 2028"]
  expect not tab.is_visible("Change the period")
  pull(tab, last_bar, -8.0)
  tab.pointer_up()
  expect tab.texts(last_dates) == ["31 Jan – 24 Mar 2028"]
  tab.click(last_bar)
  expect tab.is_visible("Change the period")
}

test "Escape gives up a drag" {
  tab = open_example()
  pull(tab, last_end, 7.0)
  tab.press("escape")
  tab.pointer_up()
  expect tab.texts(css(".allowance .left"))[2..] == ["5 days left", "5 days left"]
  expect tab.is_disabled("Undo")
}

test "a finger's drag that the browser interrupts changes nothing" {
  tab = open_example()
  tab.finger_down(last_bar, 20.0, 20.0)
  wait(1s)
  tab.finger_move(css(".track"), 600.0, 150.0)
  expect tab.count(css(".dragging")) == 1
  tab.cancel_touch()
  expect tab.count(css(".dragging")) == 0 and tab.is_disabled("Undo")
}

test "the arrow keys move a period or its end" {
  tab = open_example()
  tab.press_in(last_bar, "right")
  tab.press("right")
  tab.press("shift+left")
  expect tab.texts(last_dates) == ["2 Feb – 27 Mar 2028"]
}

test "a run of arrow keys on one bar is undone in one step" {
  tab = open_example()
  tab.press_in(last_bar, "right")
  tab.press("right")
  tab.press("ctrl+z")
  expect tab.texts(last_dates) == ["31 Jan – 24 Mar 2028"] and tab.is_disabled("Undo")
}

test "an arrow key moves each kind of start, and Undo gives back the very text that was saved" {
  tab = open_saved_text(every_timing_text)
  for id in [3, 5, 6, 7] { tab.press_in(css("[data-period='{id}'] .grip"), "right") }
  expect tab.texts(css(".periods strong"))[3..] == [
    "2 Aug – 1 Sep 2028",
    "23 Sep – 6 Oct 2027",
    "28 Feb – 24 Mar 2028",
    "4 Apr – 1 May 2028",
    "9 May – 28 Jul 2028",
  ]
  expect tab.has_text(css(".periods.tone-partner"), "4 weeks, from 4 days after Kari’s period")
  expect tab.texts(css(".periods.tone-partner li:last-child .cost"))
    == ["30 reserved days", "17.2 shared days"]
  for _ in 0..4 { tab.click("Undo") }
  expect tab.stored(:local, "plan") == every_timing_text
}

test "the followers move while an end is dragged, and dragging a follower changes its wait" {
  // The axis runs from August 2, 2027 to August 31, 2028.
  tab = open_plan(relay_plan())
  tab.set_reduced_motion(true)
  pull(tab, css("[data-period='2'] .end-grip"), 5.0, axis_days: 284.0)
  expect days_across(tab, ".bar", 284)[1..] == [(32, 137), (197, 217), (137, 187)]
  tab.pointer_up()
  expect tab.texts(css(".periods strong"))[2..] == ["3 – 30 May 2028", "9 Feb – 18 Apr 2028"]
  pull(tab, css("[data-period='3'] .grip"), 5.0, axis_days: 284.0)
  tab.pointer_up()
  expect tab.texts(css(".periods strong"))[2..] == ["10 May – 6 Jun 2028", "16 Feb – 25 Apr 2028"]
  expect tab.has_text(css(".periods.tone-partner"), "10 weeks, from 1 week after Kari’s period")
}

test "a paid-days period can be moved but not stretched, even if it has no days" {
  var saved = handover_plan()
  saved.add_period(:mother, paid_after(3), 100)
  tab = open_plan(saved)
  expect tab.count(css(".end-grip")) == 0 and tab.count(css(".bar.dashed.starved")) == 1
  bar = css("[data-period='3'] .grip")
  expect tab.attribute(bar, "aria-label")
    == "Siv, full leave, 19 Apr – 1 Aug 2028. As long as the paid days last, after Kari’s period 15 Sep 2027 – 18 Apr 2028"
  tab.press_in(bar, "shift+right")
  expect tab.is_disabled("Undo")
  tab.press_in(css("[data-period='4'] .grip"), "right")
  expect tab.texts(css(".finding .when")) == ["Kari’s, which would start on 3 Aug 2028"]
}

const partners_row = css(".periods.tone-partner :is(strong, .timing)")

test "a latest last day stays put while its period is dragged, and the length comes back" {
  // The axis runs from August 2, 2027 to August 31, 2028.
  tab = open_plan(daycare_plan())
  tab.set_reduced_motion(true)
  pull(tab, css("[data-period='3'] .grip"), 10.0, axis_days: 284.0)
  expect days_across(tab, "[data-period='3']", 284) == [(182, 261)]
  tab.pointer_up()
  expect tab.texts(partners_row)[0] == "12 Apr – 31 Jul 2028"
  expect tab.texts(css(".finding .when")) == ["29 Mar – 11 Apr 2028 · 2 weeks"]
  pull(tab, css("[data-period='3'] .grip"), -10.0, axis_days: 284.0)
  tab.pointer_up()
  expect tab.texts(partners_row)[0] == "29 Mar – 25 Jul 2028"
}

test "the end of a bar that's cut short is pulled back from where it's drawn" {
  tab = open_plan(daycare_plan(last: "2028-07-16"))
  tab.set_reduced_motion(true)
  if each(true, false) {
    pull(tab, css("[data-period='3'] .end-grip"), -3.0, axis_days: 284.0)
    tab.pointer_up()
  } else {
    for _ in 0..3 { tab.press_in(css("[data-period='3'] .grip"), "shift+left") }
  }

  expect tab.texts(partners_row) == [
    "29 Mar – 11 Jul 2028",
    "15 weeks, after Kari’s period 15 Sep 2027 – 28 Mar 2028, ending by 16 Jul 2028 · full leave",
  ]
}

test "a period that would start after its latest last day has a mark, which can be moved back" {
  var saved = daycare_plan(last: "2028-03-29")
  saved.add_period(:mother, after(3, 5), 100)
  tab = open_plan(saved)
  bar = css("[data-period='3'] .grip")
  tab.press_in(bar, "right")
  expect tab.count(css(".bar.dashed:not(.starved)")) == 1 and tab.count(css(".arrow")) == 2
  expect tab.count(css("[data-period='3'] .end-grip")) == 0 and tab.is_visible("Nothing to fix")
  expect tab.texts(partners_row)[0] == "No days"
  tab.press_in(bar, "left")
  expect tab.texts(partners_row)[0] == "29 Mar 2028"
}
