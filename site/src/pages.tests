// What the page tests share.
import json
import test_tabs { BrowserTab, css, open_blank_tab }
import ./rules/fixtures { due_date }
import ./rules/plan { Plan, example, read_plan }

pub fn open_plan(saved: Plan, zone: Str = "UTC") -> BrowserTab {
  open_saved_text(json.encode(saved), zone: zone)
}

pub fn open_saved_text(text: Str, zone: Str = "UTC") -> BrowserTab {
  tab = open_blank_tab()
  tab.set_time_zone(zone)
  tab.store(:local, "plan", text)
  tab.visit("/")
  tab
}

pub fn open_example() -> BrowserTab { open_plan(example(due_date)) }

pub fn saved_plan(tab: BrowserTab) -> Plan {
  text = tab.stored(:local, "plan") else panic("no plan is saved")
  read_plan(text) else panic("the saved plan can't be read")
}

// Measures where things are drawn on a timeline that's `axis_days` wide, in weekdays from its left.
pub fn days_across(tab: BrowserTab, selector: Str, axis_days: Int) -> List<(Int, Int)> {
  track = tab.bounding_box(css(".track"))
  scale = F64(axis_days) / track.width
  tab.bounding_boxes(css(selector)).map(box => {
    (nearest((box.x - track.x) * scale), nearest((box.x + box.width - track.x) * scale))
  })
}

fn nearest(days: F64) -> Int { days.round().to_int() else panic("a box has a finite size") }

// The text of each cell in a table's body, row by row.
pub fn table_cells(tab: BrowserTab, selector: Str) -> List<List<Text>> {
  width = tab.count(css("{selector} thead th"))
  var rows = List<List<Text>>()
  for cells in tab.texts(css("{selector} tbody :is(th, td)")).chunks(width) { rows.push(cells) }
  rows
}

// Each row of a table, with a bar between its cells.
pub fn table_rows(tab: BrowserTab, selector: Str) -> List<Text> {
  table_cells(tab, selector).map(cells => cells.join(" | "))
}
