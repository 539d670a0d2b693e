// Buries fossils through seasons that are drawn from a seed, and compares each burial with the slow
// model's. The days of digging in between are checked too, so the model follows the new fossils.

import random
import ../fossil { Fossil }
import ../tide { Shore, insides }
import ./digging_seasons { days_in_season, dig_for_a_day, draw_fossil, draw_shore }
import ./model { Model }
import ./samples { ids }

// What came of a burial, so that a test can tell that its seasons weren't too quiet.
type Event = id_in_use | outside_its_layer | rock_has_gone | found_at_once | hidden

// Buries a fossil, and compares the outcome with the model's.
fn check_burial(edit shore: Shore, given: Fossil) -> Event {
  var model = Model.of(shore)
  earlier = copy shore
  if model.bury(given) is some(reason) {
    expect shore.bury(given) fails refused and refused == reason
    expect shore == earlier
    return match reason {
      :duplicate_id(_) => :id_in_use
      :outside_its_layer(_) => :outside_its_layer
      :rock_has_gone(_) => :rock_has_gone
      :no_layers => panic("a shore has layers")
    }
  }

  shore.bury(given)
  expect Model.of(shore) == model and insides(shore).beach == insides(earlier).beach
  if ids(shore.finds()).has(given.id) { :found_at_once } else { :hidden }
}

fn bury_through_a_season(seed: Int) -> Set<Event> {
  var rng = random.new(seed), seen = Set<Event>()
  var shore = draw_shore(edit rng)
  layer_count = insides(shore).cliff.layers.size
  for _ in 0..days_in_season {
    // Its id may be in use, and it may be in no layer or above the top of its own.
    id = rng.below(100)
    layer = rng.below(layer_count + 1)
    seen.add(check_burial(edit shore, draw_fossil(edit rng, id, layer, height_limit: 800)))
    _ = dig_for_a_day(edit shore, edit rng)
  }

  seen
}

test "a burial does what the model does, and so do the digs after it" (seed: u32) {
  _ = bury_through_a_season(seed)
}

test "those burials meet every refusal, and some are finds at once" {
  var seen = Set<Event>()
  for seed in 0..10 { seen.add_all(bury_through_a_season(seed)) }
  expect seen == Set.of(Event.all)
}
