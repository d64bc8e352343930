// Taking the plan out of the page, and replacing it with another.
import icons { Icon }
import json
import uploads
import widgets/menus
import widgets/toasts
import ../rules/plan { Plan }
import ../rules/report
import ../rules/starters
import ../state

const largest_file_bytes = 200_000

pub view PlanMenu() {
  <uploads.FileButton
    accept=".json"
    multiple={false}
    on.files={for file in value { open_plan(file) }}
  >
    "Open a plan"
  </uploads.FileButton>
  <menus.Menu>
    view label() { "Start over"<Icon name={icons.chevron_down}/> }
    <menus.MenuItem on.click={start_blank()}>"With a blank night"</menus.MenuItem>
    <menus.MenuItem on.click={replace_plan(starters.example(), "This is the example.")}>
      "With the example"
    </menus.MenuItem>
  </menus.Menu>
  <menus.Menu class="primary">
    view label() { "Export"<Icon name={icons.chevron_down}/> }
    <menus.MenuItem disabled={state.covered.shifts.is_empty()} on.click={copy_shifts()}>
      "Copy the shifts"
    </menus.MenuItem>
    <menus.MenuItem on.click={download_table()}>"Download the table (CSV)"</menus.MenuItem>
    <menus.MenuItem on.click={download_plan()}>"Save the plan as a file"</menus.MenuItem>
    <menus.MenuItem on.click={print()}>"Print"</menus.MenuItem>
  </menus.Menu>
}

// Nobody should mistake the example's counts for their own.
pub view PlanNotice() {
  if state.is_unreadable {
    <p class="notice" role="alert">"The saved plan couldn't be read, so this is the example."</p>
  } else if state.has_example_counts {
    <p class="notice">
      "These counts are from a made-up helpline. "
      <button class="link" on.click={start_blank()}>"Start your own night"</button>
    </p>
  }
}

fn start_blank() { replace_plan(starters.blank(), "This is a blank night.") }

fn replace_plan(next: Plan, news: Str) {
  if state.change(it => it = next) { toasts.show("{news} Undo brings back what you had.") }
}

action open_plan(file: File) {
  queue if running

  if Files.size(file) <= largest_file_bytes
      and await Files.read_text(file) is some(text)
      and json.try_decode<Plan>(text) is some(opened) {
    replace_plan(opened, "Opened {Files.name(file)}.")
  } else {
    toasts.show("That file isn't a plan that was saved from this page.", kind: :error)
  }
}

action copy_shifts() {
  skip if running

  if await Clipboard.write(report.shift_list(state.plan, state.covered)) {
    toasts.show("The shifts are copied.", kind: :success)
  } else {
    toasts.show("This browser wouldn't copy them.", kind: :error)
  }
}

fn download_table() {
  text = report.spreadsheet(report.rows(state.plan, state.covered))
  Files.download(Files.from_bytes("night-coverage.csv", "text/csv", text))
}

fn download_plan() {
  Files.download(Files.from_bytes("night-plan.json", "application/json", json.encode(state.plan)))
}

// The menu has to be gone from the page first.
action print() {
  skip if running

  await next_draw()
  Window.print()
}
