// Night Call Coverage: from a helpline's expected calls to the counselors and shifts that it needs.
import icons { Icon }
import widgets/dialog
import widgets/shortcuts
import widgets/toasts
import widgets/tooltips
import ./gesture
import ./rules/starters
import ./state
import ./views/absence_band { AbsenceBand }
import ./views/booking_editor { BookingDialog }
import ./views/curve_band { CurveBand }
import ./views/figures { Figures }
import ./views/inspector { Inspector }
import ./views/method { Method }
import ./views/need_band { NeedBand }
import ./views/night_table { NightTable }
import ./views/plan_menu { PlanNotice }
import ./views/shift_band { ShiftBand }
import ./views/toolbar { Toolbar }

// Her work is never replaced unless she agrees.
claim before plan_menu.replace_plan(offer) {
  dialog.confirm returned true or starters.would_lose_work(_, offer.next) returned false
}

type Command = undo | redo | cancel_gesture

live commands: List<shortcuts.Command<Command>> = [
  shortcuts.Command { id: Command.undo, label: "Undo", keys: "mod+z" },
  shortcuts.Command { id: Command.redo, label: "Redo", keys: "mod+shift+z" },
  shortcuts.Command { id: Command.cancel_gesture, label: "Cancel a drag", keys: "escape" },
]

fn run(command: Command) {
  match command {
    :undo => state.undo_change()
    :redo => state.redo_change()
    :cancel_gesture => gesture.cancel()
  }
}

view Page() {
  var listener = shortcuts.Listener()

  <div class="app dark" on.keydown={if @listener.press(event, @commands) is some(id) { run(id) }}>
    <header class="masthead">
      <hgroup>
        <h1><Icon name={icons.moon_star}/>"Night Call Coverage"</h1>
        <p>"Drag the curves to shape the night. The counselors and their shifts follow."</p>
      </hgroup>
      <Toolbar/>
    </header>
    <main class="workspace">
      <div class="panel summary"><PlanNotice/><Figures/></div>
      <div class="panel timeline">
        <CurveBand measure={:calls}/>
        <CurveBand measure={:minutes}/>
        <NeedBand/>
        <ShiftBand/>
        <AbsenceBand/>
      </div>
      <Inspector/>
    </main>
    <NightTable/>
    <Method/>
    <BookingDialog/>
    <dialog.ConfirmDialog/>
    <toasts.ToastList/>
    <tooltips.Tooltips/>
  </div>
}
