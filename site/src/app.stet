// The page: the status and the dial run along one edge, the world fills the rest, and a hint or
// a grazer's card floats over it.
import widgets/tooltips { Tooltips }
import ./page/card { Card }
import ./page/controls { Controls }
import ./page/dial { Dial }
import ./page/stage { Stage }
import ./page/status { Status }
import ./session

view Page() {
  <main class="dark" on.keydown={controls.press(event)}>
    <Stage/>
    if session.has_gpu == false {
      <p class="panel notice">"This page needs WebGPU."</p>
    } else if session.report is some(report) {
      <Status report={report}><Controls report={report}/><Dial report={report}/></Status>
      <controls.Dialogs entries={report.diary}/>
      <Card portrait={report.followed}/>
    }
    <Tooltips/>
  </main>
}
