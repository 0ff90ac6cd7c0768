// Describes the kiln in one line, so that all of a poll's figures are from the same minute.
import ./chamber { Zone }
import ./firing { Firing, is_at }
import ./forecast { Forecast }
import ./kiln { Kiln }
import ./units { Minutes, Temperature, degree }

// `behind` is the minutes that the kiln lacks, if it's more than waiting for the next save.
pub fn describe(kiln: Kiln, behind: Minutes) -> Text {
  var fields: List<Text> = [
    "minute={kiln.minute}",
    "state={state_name(kiln)}",
    "power={if kiln.has_power() { "on" } else { "off" }}",
    "lid={if kiln.is_latched() { "latched" } else { "unlatched" }}",
    "pieces={kiln.pieces.size}",
    "zones={kiln.chamber.temperatures.map(celsius).join(",")}",
    "elements={kiln.chamber.strengths.map(strength => "{strength}").join(",")}",
    "weak={weak_names(kiln)}",
  ]
  if kiln.firing is some(firing) {
    fields.append(firing_fields(firing))
    fields.append(forecast_fields(kiln, firing))
  }

  if kiln.last_recovery is some(recovery) {
    fields.push("last_cut={recovery.minutes} decision={recovery.decision.name}")
  }

  if behind > 0 { fields.push("behind={behind}") }
  fields.join(" ")
}

fn state_name(kiln: Kiln) -> Str {
  // A kiln that's being heated is holding exactly when it's at its segment's temperature.
  spec is_heating = kiln.is_heating() and kiln.has_power()
  spec is_at_temperature =
    kiln.firing is some(fired) and is_at(fired.program.heating[fired.index], kiln.chamber)
  claim (result == "holding") == (is_heating and is_at_temperature)
  claim (result == "ramping") == (is_heating and not is_at_temperature)
  claim (result == "slow_cooling") == (kiln.model().is_cooling() and kiln.has_power())

  firing = kiln.firing else return "loading"
  if not firing.is_running() {
    return if kiln.chamber.is_cool() { "cooled" } else { "cooling" }
  }

  if not kiln.has_power() { return "paused" }
  if firing.is_cooling() { return "slow_cooling" }
  if firing.is_at_temperature(kiln.chamber) { "holding" } else { "ramping" }
}

// This rounds up, so a zone that reads 50.0 is cool.
fn celsius(temperature: Temperature) -> Text {
  tenths = (temperature * 10).ceil_div(degree)
  "{tenths / 10}.{tenths % 10}"
}

fn weak_names(kiln: Kiln) -> Text {
  zones = kiln.chamber.weak_zones()
  if zones.is_empty() { "none" } else { names(zones) }
}

fn names(zones: [Zone]) -> Text { zones.map(zone => "{zone.name}").join(",") }

fn firing_fields(firing: Firing) -> List<Text> {
  // These round down, so a zone that reads 100 has had all of its heat work.
  percentages = firing.work.map(work => "{work * 100 / firing.ideal.work}")
  (index, held) = if firing.cooling is some(cooling) {
    (firing.program.heating.size + cooling.index, cooling.held)
  } else {
    (firing.index, firing.held)
  }

  [
    "segment={index + 1}/{firing.program.segment_count()}",
    "held={held}",
    "work={percentages.join(",")}",
  ]
}

fn forecast_fields(kiln: Kiln, firing: Firing) -> List<Text> {
  expected = kiln.forecast() else panic("every firing has a forecast")
  [
    "outcome={expected.ending.name}",
    "final_hold={expected.final_hold}/{firing.program.final_hold()}",
    outlook(kiln, expected),
  ]
}

// The times that are forecast, and then the warning if there is one.
pub fn outlook(kiln: Kiln, expected: Forecast) -> Text {
  zones = zones_to_warn_of(kiln, expected)
  warning = if zones.is_empty() { "" } else { " crack_risk={names(zones)}" }
  "{times(kiln, expected)}{warning}"
}

fn zones_to_warn_of(kiln: Kiln, expected: Forecast) -> List<Zone> {
  // A zone that has been at risk is named, whatever the forecast is now.
  claim every zone: Zone {
    result.has(zone) == (kiln.at_risk[Int(zone)] or expected.at_risk[Int(zone)])
  }

  Zone.all.filter(zone => kiln.at_risk[Int(zone)] or expected.at_risk[Int(zone)])
}

// Once the firing has ended, only the opening time is given.
fn times(kiln: Kiln, expected: Forecast) -> Text {
  opens = "opens_at={kiln.minute + expected.opens_in}"
  if expected.ends_in == 0 { opens } else { "ends_at={kiln.minute + expected.ends_in} {opens}" }
}
