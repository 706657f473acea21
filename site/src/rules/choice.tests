const lead = 120
const ending_soon = Prospect { in_shade: 30 }
const near = Prospect { in_sun: 60, in_shade: 900 }
const too_far = Prospect { in_sun: 300, in_shade: 1800, appeal: 1800 }

fn route_of(dash: Dash?) -> Int? { dash?.route }

test "endurance adds up the run, the shade and the time to overheat afterward" {
  expect Prospect { in_sun: 60, in_shade: 50 }.endurance(1000) == 60 + 50 + 94
  expect too_far.endurance(2000) == 125
}

test "a grazer stays until its lead is reached, and then leaves" {
  expect choose(0, lead, Prospect { in_shade: 121, appeal: 600 }, [near]) is none
  expect route_of(choose(0, lead, Prospect { in_shade: 120, appeal: 600 }, [near])) == 0
}

test "it won't run through both suns for a patch that it can't reach, however lush" {
  expect choose(0, lead, ending_soon, [too_far]) is none
  expect route_of(choose(0, lead, ending_soon, [too_far, near])) == 1
}

test "a run that's safe when it's cool is refused when it's hot" {
  expect route_of(choose(7199, lead, ending_soon, [near])) == 0
  expect choose(7200, lead, ending_soon, [near]) is none
}

test "caught in both suns, it takes a hopeless run down one shadow, but not an equal one" {
  stranded = Prospect { in_sun: ticks.horizon }
  down_a_shadow = Prospect { in_sun: 600, warming: warming_per_sun, in_shade: 900 }
  expect choose(0, lead, stranded, [down_a_shadow])?.is_desperate() == true
  expect choose(0, lead, stranded, [too_far]) is none
}

test "with time in hand, it moves only for a much better patch" {
  bare = Prospect { in_shade: 900 }
  expect choose(0, lead, bare, [Prospect { ..near, appeal: 200 }]) is none
  expect route_of(choose(0, lead, bare, [Prospect { ..near, appeal: 600 }])) == 0
}

test "with nowhere to go, it stays" { expect choose(0, lead, ending_soon, []) is none }

const sparse = Prospect { in_shade: 900, food: 10 }
const lush = Prospect { ..near, food: 10 + belly.full / 5 }

test "a hungry grazer goes for more food once it has cooled, and a fed one doesn't" {
  company = Prospect { ..near, appeal: 900, food: 10 }
  expect route_of(choose(0, lead, sparse, [company, lush], is_hungry: true)) == 1
  expect choose(1, lead, sparse, [lush], is_hungry: true) is none
  expect choose(0, lead, sparse, [lush]) is none
  expect choose(0, lead, sparse, [Prospect { ..lush, in_shade: 0 }], is_hungry: true) is none
}

test "a hungry grazer passes up a crumb less than a fifth of a belly more, however much it has" {
  here = Prospect { ..sparse, food: each(0, belly.full) }
  for (extra, goes) in [(belly.full / 5 - 1, false), (belly.full / 5, true)] {
    there = Prospect { ..near, food: here.food + extra }
    expect (choose(0, lead, here, [there], is_hungry: true) is not none) == goes
  }
}

test "company draws a fed grazer away from food, but not a hungry one" {
  company = Prospect { ..near, appeal: 900, food: 9 }
  expect route_of(choose(0, lead, sparse, [company])) == 0
  expect choose(0, lead, sparse, [company], is_hungry: true) is none
}

test "hunger makes no difference to an escape" (heat: Heat, routes: List<Prospect>) {
  expect choose(heat, lead, ending_soon, routes, is_hungry: true)
    == choose(heat, lead, ending_soon, routes)
}

test "one that has been burned takes the shadier way to food, where a naive one follows its herd" {
  routes = [lush, Prospect { ..lush, in_sun: 120, appeal: 400 }]
  expect route_of(choose(0, 15, sparse, routes, is_hungry: true)) == 1
  expect route_of(choose(0, 105, sparse, routes, is_hungry: true)) == 0
}
