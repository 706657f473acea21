// Runs the world in the page. It passes input on, steps it 60 times a second, and draws each frame.
import browser
import gpu
import graphics
import ./draw/picture
import ./viewer/report { Report }
import ./viewer/viewer { Input, Pace, Viewer }

const step_seconds = 1.0 / 60.0

// A hidden tab gets no frames, and this is all of the gap that's made up afterward.
const longest_frame_seconds = 0.26

pub var has_gpu: Bool? = none
pub var report: Report? = none
pub var shows_hint = true
pub var pace = Pace.usual
var screen: HTMLCanvasElement? = none
var inputs: List<Input> = []

pub fn show_on(canvas: HTMLCanvasElement) { @screen = canvas }

pub fn send(input: Input) {
  if input is :press(_) | :toggle_bloom_move { @shows_hint = false }
  if @has_gpu == true { @inputs.push(input) }
}

pub fn toggle(wanted: Pace) {
  @pace = if @pace == wanted { :usual } else { wanted }
}

// A browser may take its GPU away, as after a long sleep, and then have none for a while.
task find_gpu {
  loop {
    @has_gpu = await gpu.start()
    if @has_gpu == true {
      await gpu.lost()

      // Input is dropped until it's back, so the end of a press might never be heard.
      send(:cancel)
      @has_gpu = none
    }

    await sleep(2s)
  }
}

// The world waits while there's no GPU, and goes on from where it was when there is.
task play {
  run while @screen is some(canvas)

  var last_frame = await Window.next_frame(), unspent = step_seconds / 4.0
  var viewer = Viewer(fit(canvas))
  loop {
    now = await Window.next_frame()
    seconds = min((now - replace(edit last_frame, now)) / 1000.0, longest_frame_seconds)
    if @has_gpu != true { continue }

    viewer.resize(fit(canvas))
    for input in replace(edit @inputs, []) { viewer.handle(input) }
    unspent += seconds
    while unspent >= step_seconds {
      viewer.step(@pace)
      unspent -= step_seconds
    }

    picture.draw(viewer, canvas)
    @report = Report.of(viewer)
    if viewer.world.sky.is_night() { @shows_hint = false }
  }
}

// Fits the canvas's pixels to the window, and returns its width over its height.
fn fit(canvas: HTMLCanvasElement) -> F32 {
  graphics.resize_to_display(canvas)
  F32(max(canvas.width, 1)) / F32(max(canvas.height, 1))
}
