// The grazer that's being followed, or at first a hint at what to try.
import icons { Icon }
import ../session
import ../viewer/portrait { Portrait }

pub view Card(portrait: Portrait?) {
  if portrait is some(grazer) {
    <section class="panel card-panel" aria-label="The grazer you're following">
      <header>
        <h2>{grazer.name}</h2>
        <button
          class="ghost icon small"
          aria-label="Stop following"
          on.click={session.send(:let_go)}
        >
          <Icon name={icons.x}/>
        </button>
      </header>
      <div class="words">
        <p class="thought">{grazer.thought}</p>
        <p class="muted">{grazer.lesson}</p>
      </div>
      <div class="gauges">
        <label>"Heat" <progress max="100" value={grazer.heat_percent}></progress></label>
        <label class="belly">
          "Belly" <progress max="100" value={grazer.belly_percent}></progress>
          <span>{grazer.hunger}</span>
        </label>
      </div>
    </section>
  } else if session.shows_hint {
    <p class="panel hint">
      "Tap the ground to raise towers, and shade the orange blooms to feed the herds. "
      "Tap a grazer to see what it's thinking."
    </p>
  }
}
