// Whether to stay or to dash, and where to. Only `choose` can make a Dash, so no grazer can start
// one that breaks the rule on that type.
import ./belly
import ./body { Heat, cooling, heat_limit, warming_per_sun }
import ./ticks { Ticks }

const full_sun = 2 * warming_per_sun

// A grazer that isn't in a hurry only moves for a patch that's this much more appealing.
const inertia = 5 * ticks.per_second

// A hungry grazer passes up a patch that hasn't this much more food than its own. One plot of a
// bloom has, but a refuge's lichen seldom does, so a herd isn't scattered by its own grazing.
const meal = 20 * belly.one_percent

pub type Warming = Int where 1 <= it <= full_sun

// How much a grazer likes a patch for its drift, its company and its room. It's counted in the
// ticks of safety that the grazer would give up for those.
pub type Appeal = Int where -ticks.horizon <= it <= ticks.horizon

// What a grazer expects of a plan: a time in the sun, then a time in the shade, and then both suns.
// `food` is how many crumbs it has seen in that shade.
pub data Prospect {
  in_sun: Ticks = 0,
  warming: Warming = full_sun,
  in_shade: Ticks = 0,
  appeal: Appeal = 0,
  food: Int = 0,
}

// Whether a grazer that starts with this heat expects to overheat before it reaches the shade.
pub fn Prospect.overheats(self, heat: Heat) -> Bool { heat + @in_sun * @warming >= heat_limit }

// For how many ticks it expects to stay above ground. Of two plans, the one with fewer looks worse.
pub fn Prospect.endurance(self, heat: Heat) -> Int {
  // If it overheats on the way, this is the first tick at which its heat reaches the limit.
  claim if @overheats(heat) {
    heat + (result - 1) * @warming < heat_limit <= heat + result * @warming
  }

  claim @overheats(heat) == (result <= @in_sun)

  // Otherwise it cools for as long as the shade lasts, and then both suns take it to the limit.
  claim if not @overheats(heat) {
    left_with = max(heat + @in_sun * @warming - @in_shade * cooling, 0)
    afterward = result - @in_sun - @in_shade
    left_with + (afterward - 1) * full_sun < heat_limit <= left_with + afterward * full_sun
  }

  if @overheats(heat) { return (heat_limit - heat).ceil_div(@warming) }
  rested = max(heat + @in_sun * @warming - @in_shade * cooling, 0)
  @in_sun + @in_shade + (heat_limit - rested).ceil_div(full_sun)
}

// A decision to run, with the beliefs that it was made on. `route` is a position in the list that
// was given to `choose`.
pub type Dash {
  pub readonly route: Size,
  pub readonly heat: Heat,
  pub readonly going: Prospect,
  pub readonly staying: Prospect,
  pub readonly is_for_food: Bool,
}
  // A grazer never starts a dash that it expects to overheat on, unless staying looks worse.
  claim not @going.overheats(@heat) or @staying.endurance(@heat) < @going.endurance(@heat)
  // Nor one that it expects to end with no shade, since it would overheat there instead.
  claim @going.in_shade > 0 or @staying.endurance(@heat) < @going.endurance(@heat)
  // Hunger is never an excuse for either, and only leads to a meal.
  claim if @is_for_food {
    not @going.overheats(@heat) and @going.in_shade > 0 and @going.food - @staying.food >= meal
  }

pub fn Dash.is_desperate(self) -> Bool { @going.overheats(@heat) }

// `lead` is how long before the end of its shade this grazer has learned to leave.
pub fn choose(
  heat: Heat,
  lead: Ticks,
  staying: Prospect,
  routes: [Prospect],
  is_hungry: Bool = false,
) -> Dash? {
  claim if result is some(dash) {
    routes.get(dash.route) == dash.going and dash.heat == heat and dash.staying == staying
  }

  // Nothing tempts it onto a run that it can't finish while it expects its own shade to last as
  // long as that run.
  claim if result is some(dash) and dash.is_desperate() and not staying.overheats(heat) {
    staying.in_shade < dash.going.in_sun
  }

  // Once it's time to leave, it does leave if it knows of a safe route that outlasts staying, and
  // it takes a safe one.
  claim if staying.in_shade <= lead {
    every route in routes {
      if not route.overheats(heat) and route.endurance(heat) > staying.endurance(heat) {
        result is some(dash) and not dash.is_desperate()
      }
    }
  }

  // It never gives up lasting shade for scraps. It goes to a patch that it likes better, or to more
  // extra food than any belly uses up in all the time that a grazer can look ahead.
  claim if staying.in_shade > lead and result is some(dash) {
    dash.going.appeal > staying.appeal
      or dash.going.food - staying.food > ticks.horizon * belly.burn(belly.full)
  }

  // It goes for food just when it's hungry, has cooled right down, has no closing refuge to escape,
  // and can safely reach shade with a fifth of a belly more.
  spec knows_of_more = any route in routes {
    5 * (route.food - staying.food) >= belly.full
      and not route.overheats(heat)
      and route.in_shade > 0
  }

  claim (result?.is_for_food == true)
    == (is_hungry and heat == 0 and staying.in_shade > lead and knows_of_more)

  seeks_food = is_hungry and staying.in_shade > lead

  // It cools down first. Otherwise it would set out the moment that a run was just bearable, time
  // after time, and arrive too hot to eat.
  is_for_food =
    seeks_food and heat == 0 and routes.any(going => is_better_pasture(heat, staying, going))

  // The more it has been burned, the more it prefers the shadiest way to a meal.
  wariness = if is_for_food { lead } else { 0 }
  var best: Dash? = none
  for route, going in routes {
    invariant if is_for_food and best is none {
      every earlier in routes[..route] { not is_better_pasture(heat, staying, earlier) }
    }

    invariant if best is some(dash) { dash.is_for_food == is_for_food }

    if is_for_food {
      if not is_better_pasture(heat, staying, going) { continue }
    } else {
      if not is_worth_it(heat, lead, staying, going) { continue }

      // If company could draw it away from its food, hunger might only send it straight back.
      if seeks_food and going.food < staying.food { continue }
    }

    if best is some(dash) and not going.is_better(dash.going, heat, wariness) { continue }
    best = Dash { route, heat, going, staying, is_for_food }
  }

  best
}

fn is_better_pasture(heat: Heat, staying: Prospect, going: Prospect) -> Bool {
  going.food - staying.food >= meal and not going.overheats(heat) and going.in_shade > 0
}

fn is_worth_it(heat: Heat, lead: Ticks, staying: Prospect, going: Prospect) -> Bool {
  if staying.in_shade <= lead { return going.endurance(heat) > staying.endurance(heat) }
  not going.overheats(heat)
    and going.in_shade > lead + inertia
    and going.appeal - 2 * going.in_sun > staying.appeal + inertia
}

// A safe route beats any that overheats, however appealing that one is.
fn Prospect.is_better(self, other: Prospect, heat: Heat, wariness: Ticks) -> Bool {
  if @overheats(heat) != other.overheats(heat) { return other.overheats(heat) }
  @score(heat, wariness) > other.score(heat, wariness)
}

// The distant future counts for little, and each tick in the sun counts against a plan.
fn Prospect.score(self, heat: Heat, wariness: Ticks) -> Int {
  @endurance(heat) / 2 + @appeal - 2 * @in_sun - @in_sun * wariness / 8
}
