// The title, the time of day and the census.
import ../grazers/herds { population }
import ../viewer/report { Report }

pub view Status(report: Report) {
  <header class="panel status-panel">
    <h1>"Between Two Suns"</h1>
    <p class="time">{report.time}</p>
    <div class="tally" aria-hidden="true">
      for k in 0..population { <span class.below={k >= report.census.above}></span> }
    </div>
    <p class="census">"{report.census.above} above ground, {report.census.below} burrowed"</p>
    <p class="lesson muted">{report.lesson}</p>
  </header>
}
