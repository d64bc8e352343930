// What's saved in one tab mustn't be erased from another.
import json
import test_tabs { BrowserTab, css }
import ./pages { open_short_night, storage_key }
import ./rules/plan { Plan }
import ./rules/samples

with test_tabs

// A tab that the browser has frozen, or put aside for Back, isn't told of another tab's save.
fn save_unheard(tab: BrowserTab, plan: Plan) {
  tab.store(:local, storage_key, json.encode(plan), is_heard: false)
}

test "a tab that slept through another's change doesn't put its old plan back" {
  tab = open_short_night()
  save_unheard(tab, Plan { ..samples.short_night(), minimum_on_duty: 5 })
  tab.click("3-hour shifts")
  tab.reload()
  expect tab.value("Never fewer than this many on duty") == "5"
}
