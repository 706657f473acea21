// What the page says about the grazer that the viewer is following.
import ../grazers/grazer { Grazer }
import ../rules/belly { Belly }
import ../rules/body { heat_limit }
import ../rules/ticks { Ticks }

// Each herd has a family name, and each rank a given one.
pub const families: [Str; _] = ["Cream", "Mint", "Honey", "Frost", "Lilac"]

const given_names: [Str; _] = [
  "Bobbin", "Pell", "Oomi", "Tuft", "Nib", "Wumble", "Moss", "Dot", "Fenn",
]

pub data Portrait {
  name: Text,
  thought: Text,
  heat_percent: Int,
  belly_percent: Int,
  hunger: Text,
  lesson: Text,
}

pub fn Portrait.of(grazer: Grazer) -> Portrait {
  Portrait {
    name: "{given_names[grazer.rank]} of the {families[grazer.herd]} herd",
    thought: thought_of(grazer),
    heat_percent: grazer.body.heat * 100 / heat_limit,
    belly_percent: grazer.belly / belly.one_percent,
    hunger: hunger_of(grazer.belly),
    lesson: "Leaves a closing refuge {ticks.seconds(grazer.mind.lead).to_fixed(1)} s early.",
  }
}

fn hunger_of(fed: Belly) -> Text {
  state = if belly.is_weak(fed) { ", weak" } else if belly.is_hungry(fed) { ", hungry" } else { "" }
  "{fed / belly.one_percent}%{state}"
}

expect hunger_of(belly.full * 4 / 10) == "40%"
  and hunger_of(belly.full * 4 / 10 - 1) == "39%, hungry"

expect hunger_of(belly.full / 10 - 1) == "9%, weak"

fn thought_of(grazer: Grazer) -> Text {
  if grazer.body.is_burrowed { return "Overheated, and waiting underground for the night." }
  match grazer.mind.plan {
    :roaming => "Out with the herd in the cool of the night."
    :stranded if grazer.body.can_rest() => "Sheltering for a moment, with nowhere to go."
    :stranded => "Caught in the sun, with no better place in reach."
    :dashing(_, dash) if dash.is_desperate() =>
      "Doesn't expect to make it, but staying looked worse."
    :dashing(_, dash) if dash.is_for_food =>
      "Dashing for food, in shade that should last {how_long(dash.going.in_shade)}."
    :dashing(_, dash) => "Dashing for shade that should last {how_long(dash.going.in_shade)}."
    :settled(_) =>
      "{pastime_of(grazer)}. This shade should last {how_long(grazer.mind.goal()?.lasts() else 0)}."
  }
}

fn pastime_of(grazer: Grazer) -> Str {
  if grazer.is_grazing() { return "Grazing" }
  if grazer.body.can_rest() { "Cooling off" } else { "Squeezed out" }
}

fn how_long(time: Ticks) -> Text {
  if time > 20 * ticks.per_second { "a good while" } else { "{time.ceil_div(ticks.per_second)} s" }
}

expect how_long(61) == "2 s" and how_long(1200) == "20 s" and how_long(1201) == "a good while"
