// The buttons, their keys, and the dialogs that they open.
import icons { Icon }
import widgets/dialog { Dialog }
import widgets/shortcuts { Command, Listener }
import ../diary { Entry }
import ../session
import ../viewer/report { Report }
import ./diary_table { DiaryTable }

type Action = pause | hurry | follow | move_bloom | back_out | diary | help

// The help lists these too. Escape is here only for that, since `hear_escape` takes the key first.
const commands: List<Command<Action>> = [
  Command { id: :pause, label: "Pause or play", keys: "p" },
  Command { id: :hurry, label: "Hurry time along", keys: "h" },
  Command { id: :follow, label: "Follow another grazer", keys: "g" },
  Command { id: :move_bloom, label: "Move a bloom", keys: "m" },
  Command { id: :back_out, label: "Call off a move, or stop following", keys: "escape" },
  Command { id: :diary, label: "Open the diary", keys: "d" },
  Command { id: :help, label: "About this world", keys: "?" },
]

var listener = Listener()
var shows_help = false
var shows_diary = false

pub fn press(event: KeyEvent) {
  if @listener.press(event, commands) is some(wanted) { run(wanted) }
}

// A tooltip keeps Escape from every key handler, so this listens for it at the window. Waiting
// for a key there keeps it from the rest of the page, so `press` never hears it and it acts only
// once. A dialog doesn't hear it either, which is why `run` closes them.
task hear_escape {
  loop {
    await Window.wait_for_key("Escape")
    run(:back_out)
  }
}

fn run(wanted: Action) {
  match wanted {
    :pause => session.toggle(:paused)
    :hurry => session.toggle(:hurried)
    :follow => session.send(:follow_next)
    :move_bloom => toggle_bloom_move()
    :back_out if @shows_diary or @shows_help => (@shows_diary, @shows_help) = (false, false)
    :back_out => session.send(:back_out)
    :diary => @shows_diary = true
    :help => @shows_help = true
  }
}

// Both taps are on the plain, so it takes the focus, and the keyboard's ring works at once.
fn toggle_bloom_move() {
  report = session.report else return
  if report.can_move_bloom and report.bloom_move is :off { Window.focus("plain") }
  session.send(:toggle_bloom_move)
}

pub view Controls(report: Report) {
  <div class="controls">
    <Button label="Pause" aria-pressed={session.pace == :paused} on.click={run(:pause)}>
      <Icon name={icons.pause}/>
    </Button>
    <Button label="Hurry" aria-pressed={session.pace == :hurried} on.click={run(:hurry)}>
      <Icon name={icons.fast_forward}/>
    </Button>
    <Button label="Follow a grazer" on.click={run(:follow)}><Icon name={icons.eye}/></Button>
    <Button
      label="Move a bloom"
      aria-pressed={report.bloom_move is not :off}
      disabled={not report.can_move_bloom}
      on.click={run(:move_bloom)}
    >
      <Icon name={icons.flower}/>
    </Button>
    <Button label="Diary" on.click={run(:diary)}><Icon name={icons.book_open}/></Button>
    <Button label="About" on.click={run(:help)}><Icon name={icons.info}/></Button>
  </div>
}

pub view Dialogs(entries: List<Entry>) {
  if @shows_diary {
    <DiaryTable entries={entries} on.close={@shows_diary = false}/>
  }
  if @shows_help { <Help/> }
}

view Button(label: Str, children: view(), ...button) {
  <button class="ghost icon" aria-label={label} data-tip={label} ...>children()</button>
}

view Help() {
  <Dialog aria-label="About this world" on.close={@shows_help = false}>
    <div class="stack">
      // It would otherwise open scrolled down to its button.
      <h2 tabindex="-1" autofocus>"Between Two Suns"</h2>
      <p>
        "Only the violet ground, where a red shadow crosses a blue one, is cool enough to rest on. "
        "The grazers watch its edges to guess how long it will last, and learn when to run. "
        "One that overheats burrows until night."
      </p>
      <p>
        "Lichen runs out, and hungry grazers grow thin and slow. "
        "Each dawn three orange blooms open, and each would fill a herd. "
        "They can only be eaten in the shade and they wither at dusk, so build toward them."
      </p>
      <ul>
        <li>
          "Tap the ground to raise a tower, or hold to make it taller. Tap a tower to sink it."
        </li>
        <li>
          "Drag a sun around the dial, or toward its middle to shorten the shadows. The arrow keys move it too."
        </li>
        <li>
          "Tap a grazer to follow it. The outlines show where it expects the edges of its refuge "
          "to go, and each ring shows how long it thinks a refuge has left."
        </li>
        <li>
          "Once a day, by daylight, you can move a bloom. Press the flower button or M, tap the bloom, "
          "and tap a clear place for it. It takes along the petals that it has left. "
          "Escape, M or the button calls it off."
        </li>
        <li>"Scroll or pinch to zoom, and drag to look around."</li>
        <li>
          "With a keyboard, Tab to the plain. The arrows move a ring, Enter or Space taps or holds "
          "there, and + and - zoom."
        </li>
      </ul>
      <shortcuts.Sheet commands={commands}/>
      <button class="primary" on.click={@shows_help = false}>"Back to the plain"</button>
    </div>
  </Dialog>
}
