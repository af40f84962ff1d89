// What the page tests share.
import json
import test_tabs { BrowserTab, open_blank_tab }
import ./rules/fixtures { due_date }
import ./rules/plan { Plan, example }

pub fn open_plan(saved: Plan) -> BrowserTab {
  tab = open_blank_tab()
  tab.store(:local, "plan", json.encode(saved))
  tab.visit("/")
  tab
}

pub fn open_example() -> BrowserTab { open_plan(example(due_date)) }
