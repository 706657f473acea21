// A grazer's body, which warms in the sun, cools in the shade and burrows when it overheats. Other
// modules can only change a Body by `endure`, so these rules hold whatever they do.
import ./ticks

pub const heat_limit = 12_000
pub type Heat = Int where 0 <= it <= heat_limit

// How much heat is gained or lost in a tick.
pub const cooling = 25
pub const warming_per_sun = 40

// A neighbor is warm too, so its shade only helps for this long.
pub const most_shelter = 4 * ticks.per_second

// What stands between a grazer and one sun.
pub type Cover = open | neighbor | tower

// What a grazer has over it for one tick.
pub type Overhead = night | day(red: Cover, blue: Cover)

pub type SunCount = Int where 0 <= it <= 2

// `suns` is how many suns it felt in the last tick, and `shelter_left` is for how many more ticks
// it can shelter behind a neighbor.
pub type Body {
  pub readonly heat: Heat = 0,
  pub readonly is_burrowed: Bool = false,
  pub readonly suns: SunCount = 0,
  pub readonly shelter_left: Int = most_shelter,
}
  // No overheated animal is ever above ground.
  claim @is_burrowed or @heat < heat_limit
  claim 0 <= @shelter_left <= most_shelter

pub fn Body.new() -> Body { Body {} }

// Whether it's above ground and out of both suns, which it has to be to rest or to graze.
pub fn Body.can_rest(self) -> Bool { not @is_burrowed and @suns == 0 }

// Lives through one tick.
pub fn Body.endure(edit self, overhead: Overhead) {
  // Night brings every animal up, and nothing else does.
  claim if overhead is :night { not @is_burrowed and @heat <= old @heat }
  claim if overhead is :day(_, _) and old @is_burrowed { identical(self, old self) }

  claim if overhead is :day(red, blue) and not old @is_burrowed {
    has_sheltered(old self, self, red, blue) and has_felt_the_suns(old self, self)
  }

  // It can rest just when it's above ground and either cooling or cold.
  claim @can_rest() == (not @is_burrowed and (@heat < old @heat or @heat == 0))

  // By day, an animal that a sun can see always gets hotter, and can't rest.
  claim if overhead is :day(:open, _) | :day(_, :open) and not old @is_burrowed {
    @heat > old @heat and not @can_rest()
  }

  match overhead {
    :night => self = Body { heat: cooled(@heat) }
    :day(red, blue) => if not @is_burrowed { @bask(red, blue) }
  }
}

// The body that `endure` leaves, for the claims of those who call it.
pub spec fn Body.after(self, overhead: Overhead) -> Body {
  var body = self
  body.endure(overhead)
  body
}

fn Body.bask(edit self, red: Cover, blue: Cover) {
  @suns = @suns_past(red) + @suns_past(blue)
  if red == :tower and blue == :tower {
    @shelter_left = most_shelter
  } else if (red == :neighbor or blue == :neighbor) and @shelter_left > 0 {
    @shelter_left -= 1
  }

  heat = if @suns == 0 { cooled(@heat) } else { min(@heat + @suns * warming_per_sun, heat_limit) }
  (@heat, @is_burrowed) = (heat, heat == heat_limit)
}

fn Body.suns_past(self, cover: Cover) -> Int {
  match cover {
    :open => 1
    :neighbor => if @shelter_left > 0 { 0 } else { 1 }
    :tower => 0
  }
}

fn cooled(heat: Heat) -> Heat { max(heat - cooling, 0) }

// A tower always hides a sun. A neighbor hides one while the allowance lasts, each tick of that
// uses some up, and only the towers' full shade gives it back.
spec fn has_sheltered(before: Body, after: Body, red: Cover, blue: Cover) -> Bool {
  behind_neighbors = [red, blue].count(cover => cover == :neighbor)
  in_the_open = [red, blue].count(cover => cover == :open)
  if behind_neighbors > 0 and before.shelter_left > 0 {
    return after.suns == in_the_open and after.shelter_left == before.shelter_left - 1
  }

  after.suns == in_the_open + behind_neighbors
    and after.shelter_left == (if after.suns == 0 { most_shelter } else { before.shelter_left })
}

// It cools only when it feels neither sun, and it burrows exactly when it reaches the limit.
spec fn has_felt_the_suns(before: Body, after: Body) -> Bool {
  change = if after.suns == 0 { -cooling } else { after.suns * warming_per_sun }
  after.heat == max(0, min(before.heat + change, heat_limit))
    and after.is_burrowed == (before.heat + change >= heat_limit)
}
