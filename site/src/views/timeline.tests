import test_tabs { css }
import ../pages { days_across, open_example, open_plan }
import ../rules/fixtures { handover_plan, relay_plan }

with test_tabs

// The example's axis runs from May 3, 2027 to April 28, 2028, and its due date is 25 weekdays in.
const axis_days = 260

test "each bar is drawn over its own days, in its parent's lane" {
  tab = open_example()
  expect days_across(tab, ".lane.tone-mother .bar", axis_days) == [(10, 25), (25, 145), (145, 195)]
  expect days_across(tab, ".lane.tone-partner .bar", axis_days)
    == [(25, 35), (145, 195), (195, 235)]
  expect days_across(tab, ".marker.birth", axis_days) == [(25, 25)]
  expect tab.texts(css(".marker.birth")) == ["Due 7 Jun 2027"]
  expect tab.texts(css("[data-period='3'] .label")) == ["60% · 10 weeks"]
}

test "a bar changes color where the shared pool takes over" {
  tab = open_example()
  expect days_across(tab, ".stripe.tone-before_birth", axis_days) == [(10, 25)]
  expect days_across(tab, ".stripe.tone-mother", axis_days) == [(25, 100)]
  expect days_across(tab, ".stripe.tone-shared", axis_days) == [(100, 145), (145, 195)]
}

test "a stripe's height is the share of the day" {
  tab = open_example()
  [whole, part] = tab.bounding_boxes(css(".stripe.tone-shared")) else panic("there are two")
  expect (part.height / whole.height).to_fixed(2) == "0.60"
}

test "on a phone, no marker crosses a month's name, and part-time bars keep their percentages" {
  tab = open_example()
  tab.resize(each(320, 390), 800)
  tab.click(each("Plan the leave", "If the baby is early"))
  names = tab.bounding_boxes(css(".month span"))
  markers = tab.bounding_boxes(css(".marker, .marker span"))
  expect names.size >= 4 and markers.size >= 2
  for marker in markers { expect names.all(name => name.y + name.height <= marker.y) }

  for (id, percent) in [(3, "60%"), (5, "40%")] {
    expect tab.texts(css("[data-period='{id}'] .label")) == [percent]
    bar = tab.bounding_box(css("[data-period='{id}'] .face"))
    text = tab.bounding_box(css("[data-period='{id}'] .percent"))
    expect bar.x <= text.x and text.x + text.width <= bar.x + bar.width
  }
}

test "an arrow leads from the end of a bar to the start of its follower, on a phone too" {
  tab = open_plan(relay_plan())
  tab.resize(each(1280, 390), 800)
  arrows = tab.bounding_boxes(css(".arrow"))
  expect arrows.size == 2
  for at, arrow in arrows {
    [from, to] = [at + 2, at + 3].map(id => tab.bounding_box(css("[data-period='{id}']")))
      else panic("there are two")
    misses = [
      arrow.x - (from.x + from.width),
      arrow.x + arrow.width - to.x,
      arrow.y - (min(from.y, to.y) + from.height / 2.0),
      arrow.height - (from.y - to.y).abs(),
    ]
    expect misses.all(pixels => pixels.abs() < 1.5)
  }

  expect tab.count(css(".arrow.rising")) == 1
}

test "the bars and the legend show which periods last as long as the paid days" {
  tab = open_plan(handover_plan())
  expect [1, 2, 3].map(id => tab.count(css("[data-period='{id}'] .while-paid"))) == [0, 1, 1]
  expect tab.texts(css(".legend li"))[2..4]
    == ["After another period", "As long as the paid days last"]
}
