// The world, and all that the person who's watching it can do to it.
import shading { Vec2 }
import ../grazers/grazer { Grazer }
import ../land/sky { Star, Sun }
import ../land/towers { Tower, least_height }
import ../rules/headcount { herd_size, population }
import ../rules/ticks
import ../world { World }
import ./bloom_move { BloomMove }
import ./lens { Lens }
import ./target { Target }

pub const usual_height: F32 = 16

// A press that lasts for longer than this isn't a tap.
pub const tap_ticks = ticks.per_second / 3

// Stepping through the ids by this much leads to another herd each time, and to every grazer in
// turn.
const follow_stride = herd_size + 2

// Each Vec2 is a uv, or a share of the window, and a Sun is as the picture has it. A press ends in
// `release`, or in `cancel` if it has turned into a drag or been interrupted. `back_out` calls off
// a bloom's move, or else lets go.
pub type Input =
  | hover(Vec2?)
  | press(Vec2)
  | release
  | cancel
  | move_view(about: Vec2, scale: F32, slide: Vec2)
  | place_sun(Star, Sun)
  | nudge_sun(Star, turn: F32, lift: F32)
  | follow_next
  | let_go
  | toggle_bloom_move
  | back_out

// `ticks` is how many of the world's pass in each of the viewer's.
pub table Pace | ticks: Int {
  paused       | 0
  usual        | 1
  hurried      | 3
}

// A press keeps what it landed on, since a grazer may have run on by the time that it ends. While a
// bloom is being moved, a press only points, however long it lasts.
type Press =
  | up
  | down(at: Vec2, target: Target, held: Int)
  | raising(tower: Int)
  | pointing(at: Vec2)

// What the viewer is in the middle of.
data Hand { press: Press = :up, bloom_move: BloomMove = :off }

// If the move changes, a press that's still down was meant for something else, so it's dropped.
fn Hand.set_bloom_move(edit self, bloom_move: BloomMove) {
  if bloom_move != @bloom_move { self = Hand { bloom_move } }
}

// `refusal` is where a tap has just been refused, and for how many more ticks to show that. The
// lens glides to `wanted_zoom` until the viewer moves it by hand.
pub type Viewer {
  pub readonly world: World,
  pub readonly lens: Lens,
  pub readonly refusal: (Vec2, Int)? = none,
  hand: Hand = Hand {},
  pointer: Vec2? = none,
  following: Int? = none,
  wanted_zoom: F32? = none,
}
  // A move is only ever under way while there's one to be had, and then no press builds or follows.
  claim if @hand.bloom_move is :off {
    @hand.press is not :pointing(_)
  } else {
    @world.can_move_bloom() and @hand.press is :up | :pointing(_)
  }
  // Outside a move, no press picks a bloom or its new place.
  claim if @hand.press is :down(_, picked, _) { picked is :grazer(_, _) | :tower(_) | :ground }

pub fn Viewer.new(aspect: F32) -> Viewer {
  world = World(aspect < 1)
  var lens = Lens(world.plain.extent)
  lens.aspect = aspect
  Viewer { world, lens }
}

pub fn Viewer.resize(edit self, aspect: F32) { @lens.aspect = aspect }

pub fn Viewer.handle(edit self, input: Input) {
  // Nothing that the viewer does brings night sooner or ends it, or reaches into a grazer.
  claim @world.sky.tick == old @world.sky.tick
  claim identical(@world.herds, old @world.herds)

  // Nothing but the day's one move changes the ground, and no input gives that move back.
  claim identical(@world.pasture, old @world.pasture)
    or old @world.can_move_bloom() and not @world.can_move_bloom()
  claim if @world.can_move_bloom() { old @world.can_move_bloom() }
  claim if old @world.has_tidy_blooms() { @world.has_tidy_blooms() }

  // Beginning a move or calling it off leaves the world alone, and so does a tap that moves
  // nothing.
  claim if input is :toggle_bloom_move | :back_out { identical(@world, old @world) }
  claim if old @hand.bloom_move is not :off and input is :press(_) | :release {
    identical(@world.plain, old @world.plain)
      and @following == old @following
      and (identical(@world, old @world) or @hand.bloom_move is :off)
  }

  match input {
    :hover(uv) => @pointer = uv
    :press(uv) => {
      at = @lens.place_at(uv)
      @hand.press = if @hand.bloom_move is :off {
        :down(at, @target_at(at), 0)
      } else {
        :pointing(at)
      }
    }
    :release => match replace(edit @hand.press, :up) {
      :down(at, picked, _) => @tap(at, picked)
      :pointing(at) => @tap(at, @target_at(at))
      :up | :raising(_) => {}
    }
    :cancel => @hand.press = :up
    :move_view(about, scale, slide) => {
      @lens.move(about, scale, slide)
      @wanted_zoom = none
    }
    :follow_next => @follow((@following.map(id => id + follow_stride) else 0) % population)
    :let_go => @let_go()
    :toggle_bloom_move => @hand.set_bloom_move(@hand.bloom_move.toggled(@world))
    :back_out => if @hand.bloom_move is :off { @let_go() } else { @hand.set_bloom_move(:off) }
    :place_sun(star, sun) => @world.sky.place(star, @lens.turn().undone().sun(sun))
    :nudge_sun(star, turn, lift) => {
      Sun { bearing, height } = @world.sky.sun(star)
      @world.sky.place(star, Sun { bearing: bearing + turn, height: height + lift })
    }
  }
}

// The page calls this 60 times for each second that passes.
pub fn Viewer.step(edit self, pace: Pace = :usual) {
  claim @world.sky.tick == old @world.sky.tick + pace.ticks
  claim if pace == :paused { identical(@world.herds, old @world.herds) }

  @hold()
  for _ in 0..pace.ticks { @world.step() }
  @hand.set_bloom_move(@hand.bloom_move.left_in(@world))

  // Towers still rise and sink in a pause, so that the viewer can arrange them.
  if pace == :paused { @world.plain.step() }
  @lens.glide(@followed()?.gait.at, @wanted_zoom)
  if @refusal is some((at, left)) {
    @refusal = if left > 0 { (at, left - 1) } else { none }
  }
}

pub fn Viewer.target_at(self, at: Vec2) -> Target {
  Target.at(at, @world, @lens.turn(), @followed(), @hand.bloom_move)
}

pub fn Viewer.tower_at(self, at: Vec2) -> Tower? {
  target.tower_at(at, @world.plain.towers, @lens.turn())
}

fn Viewer.tap(edit self, at: Vec2, picked: Target) {
  proved require if picked is :bloom(_) { @world.can_move_bloom() }

  match picked {
    :grazer(id, _) => @follow(id)
    :tower(tower) => @world.plain.sink(tower.id)
    :ground => _ = @raise(at, usual_height)
    :bloom(bloom) => @hand.set_bloom_move(:placing(bloom))
    :no_bloom => @refuse(at)
    :new_place_for(bloom) => if @world.move_bloom(bloom, at) {
      @hand.set_bloom_move(:off)
    } else {
      @refuse(at)
    }
  }
}

fn Viewer.follow(edit self, id: Int) { (@following, @wanted_zoom) = (id, max(@lens.zoom, 2.2)) }

fn Viewer.let_go(edit self) {
  if @following.take() is not none { @wanted_zoom = 1 }
}

pub fn Viewer.bloom_move(self) -> BloomMove { @hand.bloom_move }

pub fn Viewer.followed(self) -> read Grazer? { @world.herds.grazers.get(try @following) }

// A tower goes on growing for as long as it's held.
fn Viewer.hold(edit self) {
  match @hand.press {
    :up | :pointing(_) => {}
    :down(at, picked, held) if held < tap_ticks => @hand.press = :down(at, picked, held + 1)
    :down(at, _, _) => {
      tower = @tower_at(at)?.id else @raise(at, least_height)
      @hand.press = if tower is some(id) { :raising(id) } else { :up }
    }
    :raising(id) => @world.plain.heighten(id, 0.14)
  }
}

// Where a tower of this height won't fit, the smallest kind may.
fn Viewer.raise(edit self, at: Vec2, height: F32) -> Int? {
  id = @world.plain.raise(at, height) else @world.plain.raise(at, least_height)
  if id is none { @refuse(at) }
  id
}

fn Viewer.refuse(edit self, at: Vec2) { @refusal = (at, ticks.per_second) }

// The place that a mouse is resting on.
pub fn Viewer.hovered(self) -> Vec2? {
  if @hand.press is :raising(_) { return none }
  @lens.place_at(try @pointer)
}
