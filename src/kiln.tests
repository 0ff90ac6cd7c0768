// Generated nights, watched a minute at a time. The watcher sees only the thermometers and the
// controller's progress, and works out the limits and the heat work for itself. It judges each
// decision by a plain kiln, which has the same night.
import ./plain_kiln { PlainKiln }
import ./samples { program_of }
import ./status

type Span = Int where 1 <= it <= 400
type Thickness = Int where 1 <= it <= 30
type Peak = Int where 700 <= it <= 1300
type Hold = Int where 0 <= it <= 90

type Fall = Int where 30 <= it <= 330
type Drop = Int where 1 <= it <= 220

// A cooling segment, which ends `drop` degrees below the one before.
data Descent { rate: Fall, drop: Drop, hold: Hold }

data Load { thickness: Thickness, is_damp: Bool, peak: Peak, drying_hold: Hold, final_hold: Hold }

// Each event is followed by its span of minutes.
type Event = wait | cut | restore | element(Zone, Strength) | try_lid

type Watcher {
  load: Load,
  kiln: Kiln,
  plain: PlainKiln,
  work: [F64; 3] = [0.0; 3],
  at_risk: [Bool; 3] = [false; 3],
  is_cut_in_cooling: Bool = false,
}

fn Load.limit(self, celsius: Int) -> Int {
  dry_limit = min(300, 1500 / @thickness)
  if @is_damp and celsius < 120 { dry_limit / 4 } else { dry_limit }
}

fn Load.piece(self) -> Piece {
  Piece { thickness: @thickness, moisture: if @is_damp { :damp } else { :dry } }
}

// Heats the load as fast as its limits allow, and cools it no faster than they do.
fn Watcher.new(load: Load, descents: [Descent] = []) -> Watcher {
  var kiln = Kiln()
  kiln.add_piece(load.piece())

  var segments: List<(Int, Int, Int)> = [
    (load.limit(20), 120, load.drying_hold),
    (load.limit(120), load.peak - 60, 5),
    (40, load.peak, load.final_hold),
  ]
  for Descent { rate, drop, hold } in descents {
    celsius = segments[segments.size - 1].1 - drop
    segments.push((if celsius < 650 { min(rate, load.limit(120)) } else { rate }, celsius, hold))
  }

  // A program that would overfire the load as it cools is refused, so try it with less cooling.
  while PlainKiln(segments).will_overfire() {
    expect kiln.fire(program_of(segments)) fails :cannot_finish(:overfired)
    _ = segments.remove(3)
  }

  _ = kiln.fire(program_of(segments))
  Watcher { load, kiln, plain: PlainKiln(segments) }
}

fn Watcher.firing(self) -> Firing { @kiln.firing else panic("the load is never taken out") }

// The current segment, among all of them, and the minutes of its hold.
fn Watcher.position(self) -> (Int, Int) {
  firing = @firing()
  cooling = firing.cooling else return (firing.index, firing.held)
  (3 + cooling.index, cooling.held)
}

fn Watcher.pass_minute(edit self) {
  before = @kiln.chamber.temperatures
  earlier = @firing()
  earlier_position = @position()
  @kiln.advance(1)
  later = @firing()
  expect @position() >= earlier_position

  @plain.pass_minute(@kiln.has_power())
  expect @position() == (@plain.index, @plain.held) and @kiln.is_firing() != @plain.is_over
  expect later.ending?.name == @plain.outcome

  for zone, temperature in @kiln.chamber.temperatures {
    expect temperature - before[zone] <= @load.limit(before[zone] / 60)
    expect temperature <= @load.peak * 60
    expect temperature == @plain.temperatures[zone] and later.work[zone] == @plain.work[zone]

    if 200 * 60 < before[zone] <= 650 * 60 and before[zone] - temperature > @load.limit(120) {
      @at_risk[zone] = true
    }

    expect @kiln.at_risk[zone] == @at_risk[zone]

    // Clay that has begun to fuse is never reheated from below 573 degrees.
    if @plain.has_fused and before.any(it => it < 573 * 60) { expect temperature <= before[zone] }

    if not earlier.is_heating() { @judge_cooling(zone, before[zone], earlier) }

    // In the cooling, it's left to the plain kiln to say which minutes do work.
    if earlier.is_heating() or (earlier.is_cooling() and later.work[zone] > earlier.work[zone]) {
      @work[zone] += 1000.0 * (F64(2).pow(F64(temperature / 60 - 20) / 20.0) - 1.0)
    }

    // The controller's curve is rounded to whole units, which shows most near room temperature.
    expect (F64(later.work[zone]) - @work[zone]).abs() <= @work[zone] / 100.0
  }
}

// Looks for harm to a zone in a minute after the heating.
fn Watcher.judge_cooling(self, zone: Int, before: Int, earlier: Firing) {
  later = @firing()
  fall = before - @kiln.chamber.temperatures[zone]
  expect fall >= 0 and later.ending == earlier.ending
  expect later.work[zone] == earlier.work[zone] or later.work[zone] < 2 * @plain.needed

  if earlier.is_cooling() and @kiln.has_power() and earlier.cooling is some(cooling) {
    rate = @plain.segments[3 + cooling.index].0
    is_too_weak = (before - 20 * 60) / 280 + 1 - 4 * @plain.strengths[zone] > rate
    is_near_overfiring = before > 650 * 60 and F64(earlier.work[zone]) > 1.7 * F64(@plain.needed)
    expect fall <= rate or is_too_weak or is_near_overfiring
  }
}

fn Watcher.apply(edit self, event: Event) {
  match event {
    :wait => {}
    :cut => @cut()
    :element(zone, strength) => {
      @kiln.set_strength(zone, strength)
      @plain.strengths[Int(zone)] = strength
    }
    :restore => @restore()
    :try_lid => {
      var tried = copy @kiln
      is_hot = tried.chamber.temperatures.any(temperature => temperature > 50 * 60)
      if is_hot or tried.is_firing() { expect tried.open() fails :latched } else { tried.open() }
    }
  }
}

fn Watcher.cut(edit self) {
  if @kiln.has_power() {
    @is_cut_in_cooling = @plain.outcome is not none and not @plain.is_over
  }

  @kiln.cut_power()
}

// A load is resumed exactly when heating it again would mature it.
fn Watcher.restore(edit self) {
  was_cut_in_cooling = replace(edit @is_cut_in_cooling, false)
  answer = @kiln.restore_power()
  expect (answer == :cooling) == was_cut_in_cooling
  decision = answer else return
  if decision is :cooling { return }
  expect (decision is :resumed or decision is :finished)
    == (@plain.outcome_with_power() == "matured")
  expect (decision is :resumed) == @kiln.is_heating()
  if decision is :abandoned and @plain.outcome is none { @plain.end_heating("abandoned") }
}

// Few events end a cut, so this asks for one more decision, and leaves the night as it was.
fn Watcher.try_a_cut(self) {
  var tried = copy self
  tried.cut()
  tried.restore()
}

// With nothing more going wrong, the forecast comes true to the minute.
fn Watcher.finish(edit self) {
  expected = @kiln.forecast() else panic("there's a firing")
  warning = @warning()
  @restore()
  for minute in 0..expected.opens_in {
    expect @kiln.is_latched() and @kiln.is_firing() == (minute < expected.ends_in)
    @pass_minute()
  }

  expect not @kiln.is_latched() and @firing().ending == expected.ending
  expect warning == Zone.all.filter(zone => @at_risk[Int(zone)]).map(zone => "{zone.name}")
  expect @warning() == warning
}

// The zones that the status says are at risk.
fn Watcher.warning(self) -> List<Text> {
  shown = status.describe(@kiln, behind: 0)
  names = shown.cut_text(" crack_risk=").1 else return []
  names.cut(' ').0.split(',').map(name => "{name}")
}

test "no night harms the load or makes the controller lie" (
  load: Load,
  first_event_at: Span,
  events: [(Event, Span); 8],
) {
  set_time_limit(120s)
  var watcher = Watcher(load)
  for _ in 0..2 * first_event_at { watcher.pass_minute() }
  for (event, span) in events {
    watcher.apply(event)
    for _ in 0..span { watcher.pass_minute() }
    watcher.try_a_cut()
  }

  watcher.finish()
}

// Most of these events come near the peak or in the cooling, which can outlast a night's events.
test "no night harms a load that has cooling segments, or makes the controller lie" (
  load: Load,
  descents: [Descent; 3],
  lead: Span,
  events: [(Event, Span); 5],
  is_stopped: Bool,
) {
  set_time_limit(120s)
  var watcher = Watcher(load, descents)
  for _ in 0..watcher.firing().ideal.minutes - lead { watcher.pass_minute() }
  for (event, span) in events {
    watcher.apply(event)
    for _ in 0..span / 2 { watcher.pass_minute() }
    watcher.try_a_cut()
  }

  if is_stopped and watcher.kiln.is_firing() {
    watcher.kiln.stop()
    watcher.plain.stop()
  }

  watcher.finish()
}

type LowPeak = Int where 100 <= it <= 760
type Dip = Int where 1 <= it <= 39
type Sound = Int where 50 <= it <= 100

// Only the cooling that's near the peak does much work, so these segments stay close to it.
test "a low firing is refused just when its cooling would overfire it" (
  peak: LowPeak,
  final_hold: Hold,
  descents: [(Fall, Dip, Hold); 2],
  strengths: [Sound; 3],
) {
  var segments: List<(Int, Int, Int)> = [(100, peak, final_hold)]
  for (rate, dip, hold) in descents {
    segments.push((min(rate, 300), segments[segments.size - 1].1 - dip, hold))
  }

  var kiln = Kiln(), plain = PlainKiln(segments)
  kiln.add_piece(Piece { thickness: 5, moisture: :dry })
  for zone in Zone.all {
    kiln.set_strength(zone, strengths[Int(zone)])
    plain.strengths[Int(zone)] = strengths[Int(zone)]
  }

  if plain.will_overfire() {
    expect kiln.fire(program_of(segments)) fails :cannot_finish(:overfired)
  } else {
    _ = kiln.fire(program_of(segments))
  }
}

// The plain kiln's night goes on as it was, and the watcher judges the rest by the new limits.
fn Watcher.correct(edit self, thickness: Thickness, is_damp: Bool) {
  corrected = Load { ..@load, thickness, is_damp }
  if @plain.may_exceed(celsius => corrected.limit(celsius)) {
    expect @kiln.correct_piece(1, corrected.piece()) fails :too_fast(_)
  } else {
    @kiln.correct_piece(1, corrected.piece())
    @load = corrected
  }

  expect @kiln.pieces == [@load.piece()]
}

type Tenths = Int where 0 <= it <= 11

test "no night harms a piece that's corrected in it, or makes the controller lie" (
  load: Load,
  descents: [Descent; 2],
  tenths_heated: Tenths,
  events: [(Thickness, Bool, Event, Span); 5],
) {
  set_time_limit(120s)
  var watcher = Watcher(load, descents)
  for _ in 0..watcher.firing().ideal.minutes * tenths_heated / 10 { watcher.pass_minute() }
  for (thickness, is_damp, event, span) in events {
    watcher.correct(thickness, is_damp)
    watcher.apply(event)
    for _ in 0..span { watcher.pass_minute() }
  }

  watcher.finish()
}

test "the heating goes just as if the program stopped at its hottest segment" (
  load: Load,
  descents: [Descent; 3],
  events: [(Event, Span); 6],
) {
  set_time_limit(120s)
  var cooled = Watcher(load, descents), uncooled = Watcher(load)
  for (event, span) in events {
    cooled.apply(event)
    uncooled.apply(event)
    for _ in 0..span {
      if not uncooled.kiln.is_firing() { break }
      cooled.pass_minute()
      uncooled.pass_minute()
    }

    expect cooled.kiln.chamber == uncooled.kiln.chamber
    expect cooled.firing().ideal == uncooled.firing().ideal
    expect cooled.firing().work == uncooled.firing().work
    expect cooled.firing().ending == uncooled.firing().ending
    expect cooled.kiln.forecast()?.ending == uncooled.kiln.forecast()?.ending
    expect cooled.kiln.forecast()?.final_hold == uncooled.kiln.forecast()?.final_hold
  }
}

// Whether the thermometers show the segment's temperature, or none unless the firing has power.
fn Watcher.is_at_temperature(self) -> Bool? {
  if not (@kiln.is_firing() and @kiln.has_power()) { return none }
  celsius = @plain.segments[@plain.index].1
  zones = @kiln.chamber.temperatures
  zones.any(it => it >= celsius * 60) and zones.all(it => it >= (celsius - 15) * 60)
}

test "whatever disturbs a hold, it's shown and counted only with power and at temperature" (
  load: Load,
  events: [(Event, Span); 4],
) {
  set_time_limit(120s)
  var watcher = Watcher(Load { ..load, drying_hold: 30, final_hold: 30 })
  disturbed = each(0, 1, 2)
  while (watcher.plain.index, watcher.plain.held) < (disturbed, 1) { watcher.pass_minute() }

  for (event, span) in events {
    watcher.apply(event)
    for _ in 0..span {
      earlier = watcher.firing()
      counts = watcher.is_at_temperature() == true
      watcher.pass_minute()
      if watcher.firing().index == earlier.index {
        expect watcher.firing().held == earlier.held + if counts { 1 } else { 0 }
      }
    }

    shown = status.describe(watcher.kiln, behind: 0)
    expect shown.contains("state=holding") == (watcher.is_at_temperature() == true)
    expect shown.contains("state=ramping") == (watcher.is_at_temperature() == false)
  }
}

// Downtime has no limit, so a wait can't cost more than the minutes in which something happens.
test "after any night, a wait of ages ends at once and leaves the kiln as it settled" (
  load: Load,
  descents: [Descent; 2]?,
  events: [(Span, Event); 3],
) {
  set_time_limit(120s)
  var watcher = if descents is some(drawn) { Watcher(load, drawn) } else { Watcher(load) }
  for (span, event) in events {
    for _ in 0..span { watcher.pass_minute() }
    watcher.apply(event)
  }

  ages = 1_000_000_000_000
  var aged = copy watcher.kiln
  aged.advance(ages)
  expect aged.minute == watcher.kiln.minute + ages

  while (watcher.kiln.is_firing() and watcher.kiln.has_power())
      or watcher.plain.temperatures != [20 * 60; 3] {
    watcher.pass_minute()
  }

  watcher.pass_minute()
  expect aged.chamber == watcher.kiln.chamber and aged.firing == watcher.kiln.firing
  expect aged.at_risk == watcher.at_risk
}

test "a sound kiln matures its load after a half-hour cut at any point" {
  load = Load { thickness: 8, is_damp: true, peak: 1220, drying_hold: 30, final_hold: 20 }
  var watcher = Watcher(load)
  while watcher.kiln.is_firing() {
    var interrupted = copy watcher.kiln
    interrupted.cut_power()
    interrupted.advance(30)
    _ = interrupted.restore_power()
    interrupted.advance(1_000)
    expect interrupted.firing?.ending == :matured
    watcher.pass_minute()
  }
}

// Generated nights seldom lose power near the peak, where the decision is closest.
test "late cuts are decided as a plain kiln would, however long they are and whatever is weak" {
  set_time_limit(120s)
  load = Load { thickness: 8, is_damp: false, peak: 1220, drying_hold: 0, final_hold: 20 }
  var watcher = Watcher(load), outcomes = Set<Text>()
  while watcher.kiln.is_firing() {
    for strength in [100, 62, 58] {
      var night = copy watcher
      night.apply(:element(:top, strength))
      night.apply(:cut)
      for span in [0, 30, 180, 30] {
        for _ in 0..span { night.pass_minute() }
        night.try_a_cut()
        outcomes.add(night.plain.outcome_with_power())
      }
    }

    gap = if watcher.firing().is_on_final_segment() { 7 } else { 100 }
    for _ in 0..gap { watcher.pass_minute() }
  }

  // Nothing overfires, since a lead of 15 degrees is less than twice the heat work.
  expect outcomes == Set.of(["matured", "chilled", "stalled"])
}
