// Digs through seasons that are drawn from a seed, and compares each dig with the slow model's.

import random
import ../beach { Grade, Slope }
import ../cliff { Layer }
import ../fossil { Fossil }
import ../sea { Tide, Weather }
import ../spade { DigRefusal }
import ../tide { Dig, Shore }
import ./model { Model }

// Something that a dig met, so that a test can tell that its seasons weren't too quiet.
pub type Event = refused(DigRefusal) | dented | dug_out | smashed | rockfall | stopped_short

// Digs, and compares the outcome with the model's and with digs of one blow.
fn check_dig(edit shore: Shore, course: Int, blows: Int) -> List<Event> {
  var model = Model.of(shore), stepped = copy shore
  if model.refusal(course, blows) is some(reason) {
    expect shore.dig(course, blows) fails refused and refused == reason
    expect shore == stepped
    return [:refused(reason)]
  }

  var expected = Dig { blows: 0, falls: [], hits: [] }
  while expected.falls == []
      and expected.hits == []
      and model.refusal(course, blows - expected.blows) is none {
    one = model.blow(course)
    expect stepped.dig(course, 1) == one
    expected = Dig { ..one, blows: expected.blows + 1 }
  }

  expect shore.dig(course, blows) == expected
  expect Model.of(shore) == model and shore == stepped
  events_of(expected, blows)
}

fn events_of(dig: Dig, blows_allowed: Int) -> List<Event> {
  var events: List<Event> = dig.hits.map(hit => match hit.place {
    :in_cliff(_) => :dented
    :on_beach(_) => :dug_out
    :lost(_) | :collected => :smashed
  })

  if dig.falls != [] { events.push(:rockfall) }
  if events == [] and dig.blows < blows_allowed { events.push(:stopped_short) }
  events
}

// Draws a fossil whose underside is lower than `height_limit` in its layer.
pub fn draw_fossil(edit rng: random.Rng, id: Int, layer: Int, height_limit: Int) -> Fossil {
  Fossil {
    id,
    layer,
    height: rng.below(height_limit) / 10 * 10,
    depth: rng.below(200) * 10,
    size: 10 + rng.below(40) * 10,
    grams: 1 + rng.below(5000),
    hardness: 1 + rng.below(100),
  }
}

pub fn draw_shore(edit rng: random.Rng) -> Shore {
  layers = List.filled_by(1 + rng.below(5), _ => Layer {
    thickness: 1 + rng.below(1200),
    hardness: [1, 2, 3, 7, 30, 100][rng.below(6)],
    max_overhang: [0, 100, 300, 1500, 5000][rng.below(5)],
    wetness_limit: if rng.below(3) == 0 { rng.below(100) } else { none },
    breaks_into: Grade.all[rng.below(4)],
  })

  fossils = List.filled_by(rng.below(30), number => {
    layer = rng.below(layers.size)
    draw_fossil(edit rng, id: number * 7 % 31, layer, layers[layer].thickness)
  })

  slope = Slope { width: 1 + rng.below(9000), drop: rng.below(3000), sand: rng.below(400) }
  Shore.new(layers, slope, fossils)
}

pub const days_in_season = 60

// Checks one dig. On one day in four a tide follows, and its first find is collected.
pub fn dig_for_a_day(edit shore: Shore, edit rng: random.Rng) -> List<Event> {
  course = rng.below(min(shore.courses().size, 14) + 2) - 1
  events = check_dig(edit shore, course, [0, 1, 2, 7, 30, 100][rng.below(6)])
  if rng.below(4) == 0 {
    tide = Tide { high: 1000 + rng.below(1500), low: 1000 - rng.below(4000) }
    weather = Weather { waves: rng.below(2500), rain: rng.below(30), drying: 5 }
    if shore.pass_tide(tide, weather).finds.first() is some(find) { _ = shore.collect(find.id) }
  }

  events
}

fn dig_through_a_season(seed: Int) -> Set<Event> {
  var rng = random.new(seed), seen = Set<Event>()
  var shore = draw_shore(edit rng)
  for _ in 0..days_in_season { seen.extend(dig_for_a_day(edit shore, edit rng)) }
  seen
}

test "a dig does what the model does, and what that many digs of one blow do" (seed: u32) {
  _ = dig_through_a_season(seed)
}

test "those digs meet every refusal, and every way to stop" {
  var seen = Set<Event>()
  for seed in 0..20 { seen.add_all(dig_through_a_season(seed)) }
  expect DigRefusal.all.all(reason => seen.has(:refused(reason)))
  expect [Event.dented, :dug_out, :smashed, :rockfall, :stopped_short].all(event => seen.has(event))
}
