// Night Call Coverage: from a helpline's expected calls to the counselors and shifts that it needs.
import icons { Icon }
import ./views/curve_band { CurveBand }
import ./views/need_band { NeedBand }

view Page() {
  <div class="app dark">
    <header class="masthead">
      <hgroup>
        <h1><Icon name={icons.moon_star}/>"Night Call Coverage"</h1>
        <p>"Drag the curves to shape the night. The counselors and their shifts follow."</p>
      </hgroup>
    </header>
    <main class="workspace">
      <div class="panel timeline">
        <CurveBand measure={:calls}/>
        <CurveBand measure={:minutes}/>
        <NeedBand/>
      </div>
    </main>
  </div>
}
