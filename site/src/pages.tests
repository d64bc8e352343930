// Steps and questions that the page tests share.
import json
import test_tabs { BrowserTab, css, open_blank_tab }
import ./rules/plan { Plan }
import ./rules/samples

pub const storage_key = "night-call-plan"

pub fn open_with(plan: Plan) -> BrowserTab {
  tab = open_blank_tab()
  tab.store(:local, storage_key, json.encode(plan))
  tab.visit("/")
  tab
}

pub fn open_short_night() -> BrowserTab { open_with(samples.short_night()) }

pub fn open_booked_example() -> BrowserTab { open_with(samples.booked_example()) }

pub fn open_file(tab: BrowserTab, text: Str) {
  tab.add_file("plan.json", "application/json", text.bytes)
  tab.type(css("header input[type=file]"), "plan.json")
}

pub fn start_over(tab: BrowserTab, item: Str) {
  tab.click("Start over")
  tab.click(item)
}

pub fn export_by(tab: BrowserTab, item: Str) {
  tab.click("Export")
  tab.click(item)
}

// Fills in the booking dialog, and presses Save.
pub fn save_booking(tab: BrowserTab, name: Str, start: Str, end: Str) {
  tab.type("Name", name)
  tab.type("Start", start)
  tab.type("End", end)
  tab.click("Save")
}

pub fn is_asking(tab: BrowserTab) -> Bool {
  tab.count(css("dialog"), showing: "bookings, curves, counts and settings will be replaced") == 1
}

pub fn saved_plan(tab: BrowserTab) -> Plan {
  json.decode<Plan>(tab.stored(:local, storage_key) else "")
}

pub fn needs(tab: BrowserTab) -> Text { tab.texts(css(".stair b")).join(" ") }

pub fn figures(tab: BrowserTab) -> List<Text> { tab.texts(css(".figures > div")) }

pub fn shifts_shown(tab: BrowserTab) -> List<Text> {
  tab.texts(css(".bar")).map(text => text.replace(" ", ""))
}

pub fn enter(tab: BrowserTab, field: Str, text: Str) {
  tab.type(field, text)
  tab.press("enter")
}
