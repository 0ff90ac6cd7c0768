// Finds the zones that cool fast enough to crack the load.
import ./chamber { Chamber }
import ./clay { brittle_from, brittle_until }
import ./units { Rate }

// This has an item for each zone, in the order of Zone.
pub type AtRisk = [Bool; 3]

pub const no_risk: AtRisk = [false; 3]

// Adds the zones that fell too fast in one minute. An empty kiln has no limit.
pub fn watch(edit at_risk: AtRisk, load_limit: Rate?, before: Chamber, after: Chamber) {
  limit = load_limit else return
  for zone in 0..3 {
    temperature = before.temperatures[zone]
    is_brittle = brittle_until < temperature <= brittle_from
    if is_brittle and temperature - after.temperatures[zone] > limit { at_risk[zone] = true }
  }
}
