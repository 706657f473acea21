// The food on the ground. It's kept plot by plot, and counted in whole crumbs, so that none is ever
// lost or made by rounding.
import shading { Vec2 }
import ./blooms { Bloom }
import ./layout { Layout }
import ./sky { day_ticks }
import ./towers { Tower }

// A plot grows a crumb of lichen in each tick, so a bare one takes three days to fill.
pub const full_lichen = 3 * day_ticks

pub type LichenCrumbs = Int where 0 <= it <= full_lichen

// `petals` are its share of a bloom.
pub data Plot { lichen: LichenCrumbs = full_lichen, petals: Size = 0 }

pub fn Plot.food(self) -> Int { @lichen + @petals }

// `blooms` has those that have opened today, even if they've since been eaten up.
pub type Pasture {
  pub readonly layout: Layout,
  pub readonly plots: List<Plot>,
  pub readonly blooms: List<Bloom> = [],
}

// `extent` is half of the plain's width and height.
pub fn Pasture.new(extent: Vec2) -> Pasture {
  layout = Layout.of(extent)
  Pasture { layout, plots: List.filled(layout.columns * layout.rows, Plot {}) }
}

// Takes up to this many crumbs from the plot at a place, petals first, and returns how many it
// took.
pub fn Pasture.give(edit self, at: Vec2, wanted: Size, towers: [Tower]) -> Size {
  claim result <= wanted and @layout == old @layout and @plots.size == old @plots.size

  // That plot loses just what it gives, and no other loses anything.
  claim every k, before in old @plots {
    before.food() - @plots[k].food() == (if @layout.plot_at(at) == k { result } else { 0 })
  }

  claim if @layout.plot_at(at) is some(k) and not @layout.is_under_stone(k, towers) {
    0 <= k < @plots.size and result == min(wanted, (old @plots)[k].food())
  } else {
    result == 0
  }

  number = @layout.plot_at(at) else return 0
  if @layout.is_under_stone(number, towers) { return 0 }
  edit plot = @plots[number]
  given = min(wanted, plot.food())
  petals = min(given, plot.petals)
  plot.petals -= petals
  plot.lichen -= given - petals
  given
}

// Lets the lichen grow for one tick.
pub fn Pasture.grow(edit self) {
  claim @layout == old @layout and @plots.size == old @plots.size
  claim every k, before in old @plots {
    @plots[k].lichen == min(before.lichen + 1, full_lichen) and @plots[k].petals == before.petals
  }

  for edit plot in @plots {
    if plot.lichen < full_lichen { plot.lichen += 1 }
  }
}

// Opens a bloom that holds this much food.
pub fn Pasture.open_bloom(edit self, bloom: Bloom, food: Size) {
  @blooms.push(bloom)
  for plot in blooms.plots_of(bloom, @layout) { @plots[plot].petals = food / blooms.plot_count }
}

pub fn Pasture.blooms_but(self, bloom: Bloom) -> List<Bloom> {
  require @blooms.has(bloom)

  k = @blooms.find(bloom) else panic("it's required to be there")
  @blooms[..k] + @blooms[k + 1..]
}

// Moves what's left of a bloom to a new middle, plot for plot, and puts it last in the list.
pub fn Pasture.move_bloom(edit self, bloom: Bloom, to: Vec2) {
  claim @layout == old @layout and @plots.size == old @plots.size
  claim identical(@blooms, (old self).blooms_but(bloom) + [to])

  // No food is made or lost on the way.
  claim petals_in(@plots) == petals_in(old @plots)
  claim every k, before in old @plots { @plots[k].lichen == before.lichen }

  // All of it is lifted before any is put down, since the two places may overlap.
  var lifted = List<Size>()
  for plot in blooms.plots_of(bloom, @layout) {
    invariant petals_in(@plots) + lifted.sum() == petals_in(old @plots)

    lifted.push(replace(edit @plots[plot].petals, 0))
  }

  new_plots = blooms.plots_of(to, @layout)
  for k, petals in lifted { @plots[new_plots[k]].petals += petals }
  @blooms = @blooms_but(bloom) + [to]
}

pub fn Pasture.has_petals(self, bloom: Bloom) -> Bool {
  blooms.plots_of(bloom, @layout).any(plot => @plots[plot].petals > 0)
}

pub fn Pasture.petals_left(self) -> Int { @plots.sum(plot => Int(plot.petals)) }

pub fn Pasture.wither(edit self) {
  @blooms.clear()
  for edit plot in @plots { plot.petals = 0 }
}

pub spec fn petals_in(plots: [Plot]) -> Int { plots.sum(plot => Int(plot.petals)) }
