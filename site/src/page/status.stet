// The title, the time of day, the census and the herds' bellies.
import ../grazers/herds { population }
import ../viewer/portrait { families }
import ../viewer/report { Report }

pub view Status(report: Report, children: view()) {
  <header class="panel status-panel">
    <div>
      <h1>"Between Two Suns"</h1>
      <p class="time">{report.time}</p>
    </div>
    <div class="count">
      <div class="tally" aria-hidden="true">
        for k in 0..population { <span class.below={k >= report.census.above}></span> }
      </div>
      <p class="census">"{report.census.above} above ground, {report.census.below} burrowed"</p>
    </div>
    <div class="herds">
      <div class="bellies">
        <span class="muted">"Bellies"</span>
        for herd, percent in report.bellies key herd {
          <span class="herd herd-{herd}">"{families[herd]} {percent}%"</span>
        }
      </div>
      <p class="lesson muted">{report.lesson}</p>
    </div>
    children()
  </header>
}
