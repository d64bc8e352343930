// Taking the plan out of the page, and replacing it with another.
import icons { Icon }
import json
import uploads
import widgets/dialog
import widgets/menus
import widgets/toasts
import ../rules/plan { Plan }
import ../rules/report
import ../rules/starters
import ../staffing
import ../state
import ./text_files

// A plan to take the place of hers, and what she's told once it has.
data Offer { next: Plan, news: Text }

var in_question: Offer? = none

pub view PlanMenu() {
  <uploads.FileButton
    accept=".json"
    multiple={false}
    on.files={for file in value { open_plan(file) }}
  >
    "Open a plan"
  </uploads.FileButton>
  <menus.Menu>
    view label() { "Start over"<Icon name={icons.chevron_down}/> }
    <menus.MenuItem on.click={start_blank()}>"With a blank night"</menus.MenuItem>
    <menus.MenuItem on.click={offer_plan(starters.example(), "This is the example.")}>
      "With the example"
    </menus.MenuItem>
  </menus.Menu>
  <menus.Menu class="primary">
    view label() { "Export"<Icon name={icons.chevron_down}/> }
    <menus.MenuItem
      disabled={staffing.covered.shifts.is_empty() and staffing.booked_people.is_empty()}
      on.click={copy_shifts()}
    >
      "Copy the shifts"
    </menus.MenuItem>
    <menus.MenuItem on.click={download_table()}>"Download the table (CSV)"</menus.MenuItem>
    <menus.MenuItem on.click={download_plan()}>"Save the plan as a file"</menus.MenuItem>
    <menus.MenuItem on.click={print()}>"Print"</menus.MenuItem>
  </menus.Menu>
}

// Nobody should mistake the example's counts for their own.
pub view PlanNotice() {
  if state.is_unreadable {
    <p class="notice" role="alert">"The saved plan couldn't be read, so this is the example."</p>
  } else if state.has_example_counts {
    <p class="notice">
      "These counts are from a made-up helpline. "
      <button class="link" on.click={start_blank()}>"Start your own night"</button>
    </p>
  }
}

fn start_blank() { offer_plan(starters.blank(), "This is a blank night.") }

// Undo doesn't outlast a reload, so she's asked before any of her work is replaced.
fn offer_plan(next: Plan, news: Str) {
  if not state.was_up_to_date() { return }
  offer = Offer { next, news }
  if starters.would_lose_work(state.plan, next) {
    @in_question = offer
  } else {
    replace_plan(offer)
  }
}

// A question that open_plan asked itself could be withdrawn, since FileButton renews its field.
task ask_before_replacing {
  restart on @in_question

  offer = copy @in_question else return
  is_agreed = await dialog.confirm(
    "Replace your plan?",
    detail: "Your bookings, curves, counts and settings will be replaced.",
    accept: "Replace",
    decline: "Keep my plan",
    is_destructive: true,
  )
  if is_agreed { replace_plan(offer) }
  @in_question = none
}

fn replace_plan(offer: Offer) {
  if state.change(it => it = offer.next) {
    toasts.show("{offer.news} Undo brings back what you had.")
  }
}

action open_plan(file: File) {
  queue if running

  if await text_files.read(file) is some(text) and json.try_decode<Plan>(text) is some(opened) {
    offer_plan(opened, "Opened {Files.name(file)}.")
  } else {
    toasts.show("That file isn't a plan that was saved from this page.", kind: :error)
  }
}

action copy_shifts() {
  skip if running

  if await Clipboard.write(report.shift_list(state.plan, staffing.covered)) {
    toasts.show("The shifts are copied.", kind: :success)
  } else {
    toasts.show("This browser wouldn't copy them.", kind: :error)
  }
}

fn download_table() {
  text = report.spreadsheet(report.rows(state.plan, staffing.covered))
  Files.download(Files.from_bytes("night-coverage.csv", "text/csv", text))
}

fn download_plan() {
  Files.download(Files.from_bytes("night-plan.json", "application/json", json.encode(state.plan)))
}

// The menu has to be gone from the page first.
action print() {
  skip if running

  await next_draw()
  Window.print()
}
