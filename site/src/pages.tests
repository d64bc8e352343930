// Steps and questions that the page tests share.
import json
import test_tabs { BrowserTab, css, open_blank_tab }
import ./rules/plan { Plan }
import ./rules/samples

const storage_key = "night-call-plan"

// Opens the page in a browser that has saved this text as its plan.
pub fn open_with_text(saved: Str) -> BrowserTab {
  tab = open_blank_tab()
  tab.store(:local, storage_key, saved)
  tab.visit("/")
  tab
}

pub fn open_with(plan: Plan) -> BrowserTab { open_with_text(json.encode(plan)) }

pub fn open_short_night() -> BrowserTab { open_with(samples.short_night()) }

pub fn open_booked_example() -> BrowserTab { open_with(samples.booked_example()) }

// A tab that the browser has frozen, or put aside for Back, doesn't hear of another tab's save.
pub fn save_in_another_tab(tab: BrowserTab, plan: Plan, is_heard: Bool = true) {
  tab.store(:local, storage_key, json.encode(plan), is_heard: is_heard)
}

pub fn open_file(tab: BrowserTab, text: Str) {
  tab.add_file("plan.json", "application/json", text.bytes)
  tab.type(css("header input[type=file]"), "plan.json")
}

pub fn start_over(tab: BrowserTab, item: Str) {
  tab.click("Start over")
  tab.click(item)
}

pub fn export_by(tab: BrowserTab, item: Str) {
  tab.click("Export")
  tab.click(item)
}

pub fn copied_shifts(tab: BrowserTab) -> List<Text> {
  export_by(tab, "Copy the shifts")
  (tab.copied() else "").lines().map(line => Text(line))
}

pub fn type_counts(tab: BrowserTab, text: Str) {
  tab.click("Add counts")
  tab.paste("Counts", text)
}

// Fills in the booking dialog, and presses Save.
pub fn save_booking(tab: BrowserTab, name: Str, start: Str, end: Str) {
  tab.type("Name", name)
  tab.type("Start", start)
  tab.type("End", end)
  tab.click("Save")
}

// Gives the booking in the dialog this name, and saves it with Enter.
pub fn enter_name(tab: BrowserTab, name: Str) {
  tab.type("Name", name)
  tab.press("enter")
}

pub fn add_booking(tab: BrowserTab, name: Str, start: Str, end: Str) {
  tab.click("Add a booking")
  save_booking(tab, name, start, end)
}

pub fn is_asking(tab: BrowserTab) -> Bool {
  tab.count(css("dialog"), showing: "bookings, curves, counts and settings will be replaced") == 1
}

pub fn saved_text(tab: BrowserTab) -> Text { tab.stored(:local, storage_key) else "" }

pub fn saved_plan(tab: BrowserTab) -> Plan { json.decode<Plan>(saved_text(tab)) }

// The figures on the points of the calls curve.
pub fn call_points(tab: BrowserTab) -> Text { tab.texts(css(".tone-calls .handle")).join(" ") }

pub fn panel_title(tab: BrowserTab) -> Text { tab.texts(css(".inspector h2")).join("") }

pub fn needs(tab: BrowserTab) -> Text { tab.texts(css(".stair b")).join(" ") }

pub fn figures(tab: BrowserTab) -> List<Text> { tab.texts(css(".figures > div")) }

pub fn shifts_shown(tab: BrowserTab) -> List<Text> {
  tab.texts(css(".bar")).map(text => text.replace(" ", ""))
}
