// The title, the time of day, the census and the herds' bellies. While a bloom is being moved, a
// line over the title says which tap is wanted, so that it hides none of the plain.
import ../rules/headcount { population }
import ../viewer/bloom_move { BloomMove }
import ../viewer/portrait { families }
import ../viewer/report { Report }

table prompt_for(bloom_move: BloomMove) -> Str {
  :off        => ""
  :choosing   => "Tap a bloom to move it."
  :placing(_) => "Now tap its new place."
}

pub view Status(report: Report, children: view()) {
  <header class="panel status-panel">
    <div class="title">
      <h1>"Between Two Suns"</h1>
      <div class="prompt" class.asking={report.bloom_move is not :off} role="status">
        {prompt_for(report.bloom_move)}
      </div>
      <p class="time">{report.time}</p>
    </div>
    <div class="count">
      <div class="tally" aria-hidden="true">
        for k in 0..population { <span class.below={k >= report.census.above}></span> }
      </div>
      <p class="census">"{report.census.above} above ground, {report.census.below} burrowed"</p>
    </div>
    <div class="herds">
      <div class="bellies">
        <span class="muted">"Bellies"</span>
        for herd, percent in report.bellies key herd {
          <span class="herd herd-{herd}">"{families[herd]} {percent}%"</span>
        }
      </div>
      <p class="lesson muted">{report.lesson}</p>
    </div>
    children()
  </header>
}
