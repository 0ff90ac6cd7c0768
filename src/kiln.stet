// The whole kiln. Other modules can't write its fields, so these methods are all that can happen
// to it.
import server/store
import ./chamber { Chamber, Strength, Zone, elements_off }
import ./clay { Piece }
import ./crack_risk { AtRisk, no_risk }
import ./firing { Firing }
import ./forecast { Forecast }
import ./model { Model, is_gentle, is_risky, stays_gentle, stays_idle }
import ./program { Program, gentle_throughout }
import ./refusal { Refusal }
import ./units { Minutes, degree }

const max_pieces = 500

// Pieces are numbered in the order of entry.
pub type PieceNumber = Int where 1 <= it <= max_pieces

data Outage { since: Minutes, interrupted_firing: Bool, interrupted_cooling: Bool = false }

pub type Decision = resumed | finished | abandoned | cooling

// A power cut that interrupted a firing, and what the controller decided when it was over.
pub data Recovery { minutes: Minutes, decision: Decision }

pub type Kiln {
  pub readonly minute: Minutes = 0,  // the kiln's own clock
  pub readonly chamber: Chamber = Chamber {},
  pub readonly pieces: List<Piece> = [],
  pub readonly firing: Firing? = none,  // This is kept after it ends, until the load is taken out.
  pub readonly last_recovery: Recovery? = none,
  pub readonly at_risk: AtRisk = no_risk,  // the zones that have cooled too fast for this load
  outage: Outage? = none,
}
  // No load is ever left to heating that could still be too fast for one of its pieces.
  claim if @firing is some(firing) and firing.is_heating() {
    firing.program.heats_gently(@pieces, from: firing.coldest_start())
  }

  // A load is fired by a program that suits all of it, and only a correction can change that.
  claim every method except [correct_piece] {
    if (old self).is_suited() { @is_suited() }
  }

  // While the kiln is open for loading, no zone is above 50 degrees.
  claim if @firing is none {
    every temperature in @chamber.temperatures { temperature <= 50 * degree }
  }

  // A load that's being heated has never been chilled, since its peak never falls and an ending is
  // final.
  claim if @firing is some(firing) and firing.ending is none { firing.is_unchilled_in(@chamber) }

  // A firing never runs through a power cut without a decision being owed for it.
  claim if @outage is some(outage) and @firing is some(firing) and firing.is_running() {
    outage.interrupted_firing
  }

  // A cut that began during the cooling leaves no heating to decide about.
  claim if @outage is some(outage) and outage.interrupted_cooling and @firing is some(firing) {
    firing.ending is not none
  }

  // Until the load is taken out, nothing replaces its firing or sets it back.
  claim every method except [open] {
    if (old self).firing is some(earlier) { @firing is some(later) and later.follows(earlier) }
  }

  // Only time puts a zone at risk, and it stays so until the load is taken out.
  claim if @firing is none { @at_risk == no_risk }
  claim every method except [advance, open] { @at_risk == (old self).at_risk }

  // Only the passing of time changes a temperature or the clock.
  claim every method except [advance, pass_minute] {
    @chamber.temperatures == (old self).chamber.temperatures and @minute == (old self).minute
  }

  // These are the only methods that touch a firing, and each says just what it does to one.
  claim every method except [advance, pass_minute, fire, stop, restore_power, open] {
    @firing == (old self).firing
  }

  // The power comes and goes only when it's told to.
  claim every method except [cut_power, restore_power] { @outage == (old self).outage }

  // No piece is forgotten while it's in the kiln, and none is slipped in after a firing begins.
  claim every method except [correct_piece, open] {
    @pieces == (old self).pieces
      or ((old self).firing is none
        and @pieces.size == (old self).pieces.size + 1
        and @pieces[..(old self).pieces.size] == (old self).pieces)
  }

pub Kiln is store.Row

pub fn Kiln.new() -> Kiln { Kiln {} }

pub fn Kiln.is_firing(self) -> Bool { @firing is some(firing) and firing.is_running() }

pub fn Kiln.is_heating(self) -> Bool { @firing is some(firing) and firing.is_heating() }

pub fn Kiln.is_cooling(self) -> Bool { @firing is some(firing) and firing.is_cooling() }

pub spec fn Kiln.model(self) -> Model { model.of(@firing, @chamber) }

pub spec fn Kiln.is_suited(self) -> Bool {
  if @firing is some(firing) { firing.program.suits(@pieces) } else { true }
}

pub spec fn Kiln.is_heating_paused(self) -> Bool { @is_heating() and not @has_power() }

// During a power cut, this supposes that the power comes back now.
pub fn Kiln.forecast(self) -> Forecast? {
  claim (result is none) == (@firing is none)

  // It comes true to the minute. A load that's going to be abandoned is only forecast to cool.
  spec is_doomed = @is_heating_paused() and not @model().will_mature()
  spec start = if is_doomed { @model().ended_as(:abandoned) } else { @model() }
  claim if result is some(expected) { expected.comes_true_of(start, @pieces) }

  var restored = copy self
  _ = restored.restore_power()
  forecast.of(try restored.firing, restored.chamber, @pieces)
}

// ## The load

pub fn Kiln.add_piece(edit self, piece: Piece) {
  claim succeeds == (old @firing is none and old @pieces.size < 500)
  claim @pieces == if succeeds { old @pieces + [piece] } else { old @pieces }

  if @firing is not none { fail Refusal.in_use }
  if @pieces.size >= max_pieces { fail Refusal.full }
  @pieces.push(piece)
}

// Replaces all of a piece's details.
pub fn Kiln.correct_piece(edit self, number: PieceNumber, piece: Piece) {
  // It changes only the piece that it names, and never the number of pieces.
  claim @pieces.size == old @pieces.size
  claim every index in 0..@pieces.size {
    @pieces[index] == if succeeds and index + 1 == number { piece } else { (old @pieces)[index] }
  }

  claim identical(self, Kiln { ..old self, pieces: @pieces })
  claim (fails :no_piece) == (number > @pieces.size)

  // A piece that's there can always be corrected, unless it might then be heated too fast.
  claim succeeds == (number <= @pieces.size and not @model().may_rush(piece))
  claim if fails and number <= @pieces.size { fails :too_fast(_) }

  if number > @pieces.size { fail Refusal.no_piece }
  if @firing is some(firing) and firing.is_heating() {
    fault = firing.program.find_too_fast_heating([piece], from: firing.coldest_start())
    if fault is some(found) { fail Refusal.too_fast(found) }
  }

  @pieces[number - 1] = piece
}

// Says how the program would go, or fails if it may not be used on this load.
pub fn Kiln.check_program(self, program: Program) -> Forecast {
  // A loaded kiln says "too fast" to just the programs that are.
  claim if @firing is none and @pieces.size > 0 {
    (fails :too_fast(_)) == not program.suits(@pieces)
  }

  // No program is accepted that would overfire the load, at any temperature.
  claim if succeeds { not model.of(Firing(program), @chamber).will_overfire() }

  if @firing is not none { fail Refusal.in_use }
  if @pieces.is_empty() { fail Refusal.empty }
  if program.find_too_fast(@pieces) is some(fault) { fail Refusal.too_fast(fault) }
  firing = Firing(program)
  if forecast.bad_outcome(firing, @chamber) is some(outcome) { fail Refusal.cannot_finish(outcome) }
  forecast.of(firing, @chamber, @pieces)
}

pub fn Kiln.fire(edit self, program: Program) -> Forecast {
  // A waiting load is fired by just the programs that suit it and will mature it, and whose
  // cooling won't overfire it or have to be given up to prevent that.
  spec is_ready = old (@firing is none and @pieces.size > 0 and @has_power())
  spec start = model.of(Firing(program), old @chamber)
  spec will_finish = start.will_mature() and not start.will_withhold() and not start.will_overfire()
  claim succeeds == (is_ready and program.suits(@pieces) and will_finish)
  claim if succeeds {
    @model() == start and result.comes_true_of(start, @pieces)
  } else {
    identical(self, old self)
  }

  expected = @check_program(program)
  if not @has_power() { fail Refusal.no_power }
  @firing = Firing(program)
  expected
}

pub fn Kiln.stop(edit self) {
  claim succeeds == (old self).is_firing()
  claim @model() == if succeeds { (old self).model().stopped() } else { (old self).model() }

  edit firing = @firing else fail Refusal.not_firing
  if not firing.is_running() { fail Refusal.not_firing }
  firing.stop()
}

// ## The lid

pub fn Kiln.is_latched(self) -> Bool {
  claim result
    == (@is_firing() or any temperature in @chamber.temperatures { temperature > 50 * degree })

  @is_firing() or not @chamber.is_cool()
}

// Opens the lid, and takes everything out.
pub fn Kiln.open(edit self) {
  claim fails == (old self).is_latched()
  claim if fails { identical(self, old self) } else { @firing is none and @pieces.is_empty() }

  if @is_latched() { fail Refusal.latched }
  @firing = none
  @pieces = []
  @last_recovery = none
  @at_risk = no_risk
}

// ## Power

pub fn Kiln.has_power(self) -> Bool { @outage is none }

pub spec fn Kiln.is_cut_in_cooling(self) -> Bool {
  @outage is some(cut) and cut.interrupted_cooling
}

pub fn Kiln.cut_power(edit self) {
  claim not @has_power() and @model() == (old self).model()
  claim @is_cut_in_cooling()
    == if (old self).has_power() { @model().is_cooling() } else { (old self).is_cut_in_cooling() }

  if @has_power() {
    @outage = Outage {
      since: @minute,
      interrupted_firing: @is_firing(),
      interrupted_cooling: @is_cooling(),
    }
  }
}

// Returns the decision, if there was a firing to decide about.
pub fn Kiln.restore_power(edit self) -> Decision? {
  claim @has_power()

  // Heating that's waiting for power goes on exactly when it can still mature.
  spec before = (old self).model()
  spec was_paused = (old self).is_heating_paused()
  claim if was_paused and not before.will_mature() {
    result == :abandoned and @model() == before.ended_as(:abandoned)
  } else {
    @model() == before
  }

  // The decision tells the truth about the load.
  claim (result == :resumed) == (was_paused and before.will_mature())
  claim (result is not none)
    == ((old self).outage is some(cut) and cut.interrupted_firing and @firing is not none)
  claim if result is some(decision) {
    (decision is :cooling) == (old self).is_cut_in_cooling()
      and (decision is :finished) == (before.ending() == :matured and decision is not :cooling)
      and @last_recovery?.decision == decision
  }

  outage = try @outage.take()
  if not outage.interrupted_firing { return none }
  edit firing = @firing else return none
  if firing.is_heating() and forecast.of(firing, @chamber, @pieces).ending is not :matured {
    firing.abandon()
  }

  decision: Decision = match firing.ending {
    none => :resumed
    some(_) if outage.interrupted_cooling => :cooling
    some(:matured) => :finished
    some(:overfired | :stalled | :chilled | :abandoned | :stopped) => :abandoned
  }

  @last_recovery = Recovery { minutes: @minute - outage.since, decision }
  decision
}

// ## The simulation

pub fn Kiln.set_strength(edit self, zone: Zone, strength: Strength) {
  @chamber.strengths[Int(zone)] = strength
}

pub fn Kiln.advance(edit self, minutes: Minutes) {
  // It plays exactly the minutes that it adds to the clock.
  spec start = (old self).model()
  spec has_power = (old self).has_power()
  claim @model() == start.after(minutes, has_power)
  claim @minute == old @minute + minutes
  claim (@firing is none) == (old @firing is none)

  // In none of them is a piece heated faster than its limit.
  claim every minute in 0..minutes {
    is_gentle(
      @pieces,
      start.after(minute, has_power).chamber,
      start.after(minute + 1, has_power).chamber,
    )
  }

  // Without power, or once the heating has ended, nothing gets hotter.
  spec is_unheated = not (start.is_heating() and has_power)
  claim if is_unheated { @chamber.is_no_hotter_than(start.chamber) }

  // A zone is at risk if it already was, or if one of these minutes cooled it too fast.
  claim every zone: Zone {
    @at_risk[Int(zone)]
      == (old @at_risk[Int(zone)] or start.risks(@pieces, zone, minutes, has_power))
  }

  proof stays_gentle(start, has_power, @pieces, minutes)
  limit = clay.dry_limit(@pieces)
  for played in 0..minutes {
    invariant @model() == start.after(played, has_power)
    invariant every zone: Zone {
      @at_risk[Int(zone)]
        == (old @at_risk[Int(zone)] or start.risks(@pieces, zone, played, has_power))
    }

    invariant if is_unheated { not (@is_heating() and has_power) }

    before = @chamber
    @pass_minute()
    crack_risk.watch(edit @at_risk, limit, before, @chamber)

    // Nothing more can happen in a cold kiln that isn't being heated, even if a firing is waiting
    // for power. So a long wait costs no more than a firing.
    if not (@is_firing() and @has_power()) and @chamber.is_at_room_temperature() {
      proof stays_idle(start, has_power, @pieces, played + 1, minutes)
      break
    }
  }

  @minute += minutes
}

fn Kiln.pass_minute(edit self) {
  claim @model() == (old self).model().next((old self).has_power())

  // No piece is heated faster than its limit, whichever zone it's in.
  spec before = old @chamber.temperatures
  claim every zone in 0..3 {
    every piece in @pieces {
      @chamber.temperatures[zone] - before[zone] <= piece.limit_at(before[zone])
    }
  }

  // Without power, or once the heating has ended, nothing gets hotter.
  claim if not ((old self).is_heating() and @has_power()) {
    every zone in 0..3 { @chamber.temperatures[zone] <= before[zone] }
  }

  // While the cooling segments have power, no zone with a sound element is put at risk, unless a
  // correction has shown them to be too fast.
  spec is_cooled_gently =
    old (@is_cooling() and @firing is some(fired) and fired.program.cools_gently(@pieces))
  claim every zone: Zone {
    if is_cooled_gently and @has_power() and @chamber.strengths[Int(zone)] >= 80 {
      not is_risky(@pieces, zone, old @chamber, @chamber)
    }
  }

  if edit @firing is some(firing) and firing.is_heating() {
    if @outage is not none { return firing.coast(edit @chamber) }

    // Each zone climbs no faster than the program, which is within the limits wherever the zone is.
    proof {
      gentle_throughout(firing.program, @pieces, firing.coldest_start(), @chamber.temperatures[0])
      gentle_throughout(firing.program, @pieces, firing.coldest_start(), @chamber.temperatures[1])
      gentle_throughout(firing.program, @pieces, firing.coldest_start(), @chamber.temperatures[2])
    }

    firing.heat(edit @chamber)
  } else if @has_power() and edit @firing is some(firing) and firing.is_cooling() {
    _ = firing.cool(edit @chamber)
  } else {
    @chamber.pass_minute(elements_off)
  }
}
