// The page's number fields, and the steps that the page tests take in them.
import test_tabs { BrowserTab }
import ./rules/plan { Plan }

pub table Field | label: Str {
  calls         | "calls per hour"
  minutes       | "minutes per call"
  percent       | "Percent of calls to answer in time"
  seconds       | "Seconds to answer within"
  minimum       | "Never fewer than this many on duty"
}

// This leaves the entry unfinished.
pub fn type_in(tab: BrowserTab, field: Field, text: Str) { tab.type(field.label, text) }

pub fn enter(tab: BrowserTab, field: Field, text: Str) {
  type_in(tab, field, text)
  tab.press("enter")
}

pub fn shown_in(tab: BrowserTab, field: Field) -> Text { tab.value(field.label) }

// The whole number that a plan has for a field, while the half hour panel shows 23:00.
pub fn planned(plan: Plan, field: Field) -> Int {
  match field {
    :calls => plan.traffic_at(22).calls / 10
    :minutes => plan.traffic_at(22).minutes / 10
    :percent => plan.target.percent
    :seconds => plan.target.seconds
    :minimum => plan.minimum_on_duty
  }
}
