// Where the counts are typed, pasted or read from a file.
import icons { Icon }
import router
import uploads
import widgets/dialog
import ../rules/counts { Count, Problem }
import ../state
import ./text_files

const discard_question = "Discard these changes to your counts?"
const most_problems_listed = 3

pub view CountsButton() {
  var is_open = false

  <button class="small" on.click={@is_open = true}>
    <Icon name={icons.clipboard_list}/>
    if state.own_counts.is_empty() { "Add counts" } else { "Edit counts" }
  </button>
  if @is_open { <Editor on.close={@is_open = false}/> }
}

view Editor(on.close) {
  // The example's counts are left out, so that hers take their place.
  var text = counts.write(state.own_counts)
  var chosen_stretch: counts.Stretch? = none

  live stretch = @chosen_stretch else counts.likely_stretch(@text)
  live reading = counts.read(@text, stretch: @stretch)
  live found = @reading.0
  live problems = @reading.1

  live files = text_files.reader(on.read: add_lines(value))
  live other_tabs = following_other_tabs(on.gain: add_lines(counts.write(value)))
  live guard = discard_guard(@text != counts.write(state.own_counts), on.close: on.close())

  // Saving closes the dialog, which would leave out a file that's still being read.
  live can_save = @problems.is_empty() and not @files.is_reading

  fn add_lines(lines: Str) {
    @text = if @text.is_blank() { lines } else { "{@text.trim()}\n{lines}" }
  }

  fn save() {
    if not @can_save { return }
    kept = @found
    if state.change(it => it.counts = kept) { on.close() }
  }

  <dialog.AlertDialog aria-label="Your counts" on.close={@guard.dismiss()}>
    <form class="editor" on.submit={save()}>
      <h2>"Your counts"</h2>
      <Instructions stretch={@stretch}/>
      <textarea
        aria-label="Counts"
        autofocus
        spellcheck="false"
        value={edit @text}
        // The browser's Undo would reach this from the question that's over it.
        on.beforeinput={if @guard.is_asking { event.prevent_default() }}
      ></textarea>
      <label class="inline">
        "A time by itself begins"
        <select value={@stretch} on.change={@chosen_stretch = value}>
          for choice in counts.Stretch.all { <option value={choice.name}>{choice.label}</option> }
        </select>
      </label>
      <Feedback
        found={@found}
        problems={@problems}
        from_other_tabs={@other_tabs.gained}
        files_left_out={@files.left_out}
      />
      <footer>
        <uploads.FileButton
          class="ghost from-file"
          accept=".csv,.tsv,.txt"
          on.files={@files.choose(value)}
        >
          <Icon name={icons.file_up}/>
          "Add from a file"
        </uploads.FileButton>
        <button type="button" on.click={on.close()}>"Cancel"</button>
        <button class="primary" disabled={not @can_save}>"Use these counts"</button>
      </footer>
    </form>
  </dialog.AlertDialog>
}

// Saving replaces all the counts, so any that another tab adds meanwhile have to be in the text.
helper following_other_tabs(on.gain: List<Count>) {
  var seen = state.own_counts
  pub var gained = 0

  task follow {
    restart on state.own_counts

    added = counts.gained(@seen, state.own_counts)
    @seen = state.own_counts
    @gained += added.size
    if not added.is_empty() { on.gain(added) }
  }
}

// Undo can't bring back what was never saved, so a slip onto Escape or Reload mustn't lose it.
helper discard_guard(has_changes: Bool, on.close) {
  pub live is_asking = dismiss.running

  pub action dismiss() {
    skip if running

    if not has_changes
        or await dialog.confirm(
          discard_question,
          accept: "Discard",
          decline: "Keep editing",
          is_destructive: true,
        ) {
      await on.close()
    }
  }

  task ask_before_reloading {
    run while has_changes

    await router.ask_before_leaving(discard_question)
  }
}

view Instructions(stretch: counts.Stretch) {
  <p>
    "Type or paste one to a line: the time, the number of calls, and their average minutes if you know them. Gaps are fine, and so are several nights."
  </p>
  <dl class="samples">
    <dt><code>"22:00, 14, 18"</code></dt>
    <dd>"14 calls in {stretch.label} from 22:00, averaging 18 minutes"</dd>
    <dt><code>"1am-1:30am, 3"</code></dt>
    <dd>"3 calls in that half hour"</dd>
  </dl>
}

view Feedback(found: [Count], problems: [Problem], from_other_tabs: Int, files_left_out: [Text]) {
  <div class="feedback" role="status">
    for problem in problems[..min(problems.size, most_problems_listed)] key problem.line {
      <p class="danger">"Line {problem.line}: {problem.message}"</p>
    }
    if problems.is_empty() { <p class="muted">{summary(found)}</p> }
    if from_other_tabs > 0 {
      <p>"Added {from_other_tabs.with_noun("count", "counts")} from another tab."</p>
    }
    for index, name in files_left_out key index {
      <p class="danger">
        <bdi>{name}</bdi>" was left out. It isn't a short text or CSV file in UTF-8."
      </p>
    }
  </div>
}

fn summary(found: [Count]) -> Text {
  hidden = found.count(count => not count.is_in(state.night))
  total = found.size.with_noun("count", "counts")
  if hidden == 0 { return "{total}." }
  "{total}, with {hidden} outside your opening hours. Times without am or pm are on the 24-hour clock."
}
