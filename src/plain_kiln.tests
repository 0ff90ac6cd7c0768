// A plain kiln, for tests to compare the real one with. Unlike model.stet it runs, and has its own
// physics, heat work curve and target. Keep it from calling the program's code.

// Temperatures are in sixtieths of a degree. Each segment is a rate, a temperature and a hold.
pub data PlainKiln {
  segments: List<(Int, Int, Int)>,
  hottest_index: Int,
  needed: i128,
  temperatures: [Int; 3] = [20 * 60; 3],
  strengths: [Int; 3] = [100; 3],
  work: [i128; 3] = [0; 3],
  low_work: [i128; 3] = [0; 3],  // from slowed falls that end at 650 degrees or below
  index: Int = 0,
  held: Int = 0,
  minutes_stuck: Int = 0,
  has_fused: Bool = false,
  outcome: Text? = none,
  is_over: Bool = false,
  has_withheld: Bool = false,
}

fn work_at(temperature: Int) -> i128 {
  degrees = temperature / 60 - 20
  fraction = (1000.0 * F64(2).pow(F64(degrees % 20) / 20.0)).round().to_int() else panic("finite")
  (i128(fraction) << (degrees / 20)) - 1000
}

pub fn PlainKiln.new(segments: [(Int, Int, Int)]) -> PlainKiln {
  var needed: i128 = 0, from = 20 * 60
  hottest_index = segments.find_max_by(segment => segment.1) else panic("there are segments")
  for (rate, celsius, hold) in segments[..hottest_index + 1] {
    for minute in 1..=(celsius * 60 - from).ceil_div(rate) + hold {
      needed += work_at(min(from + minute * rate, celsius * 60))
    }

    from = celsius * 60
  }

  PlainKiln { segments, hottest_index, needed }
}

pub fn PlainKiln.pass_minute(edit self, has_power: Bool) {
  is_heating = @outcome is none
  if has_power and is_heating {
    @follow_program()
  } else if has_power and not @is_over {
    @cool()
  } else {
    for zone in 0..3 { @temperatures[zone] -= @loss(zone) }
  }

  if is_heating { @measure() }
}

pub fn PlainKiln.end_heating(edit self, outcome: Text) {
  @outcome = outcome
  @is_over = outcome == "stopped" or @hottest_index == @segments.size - 1
  if not @is_over { (@index, @held) = (@hottest_index + 1, 0) }
}

pub fn PlainKiln.stop(edit self) {
  if @outcome is none { @end_heating("stopped") } else { @is_over = true }
}

pub fn PlainKiln.outcome_with_power(self) -> Text {
  var continued = copy self
  loop {
    if continued.outcome is some(outcome) { return outcome }
    continued.pass_minute(has_power: true)
  }
}

// Whether the cooling would bring a zone to twice its heat work, at any temperature.
pub fn PlainKiln.will_overfire(self) -> Bool {
  var continued = copy self
  while not continued.is_over { continued.pass_minute(has_power: true) }
  continued.has_withheld or any zone in 0..3 {
    continued.work[zone] + continued.low_work[zone] >= 2 * @needed
  }
}

// Whether heating is still to come that could go over the limit for some whole degree.
pub fn PlainKiln.may_exceed(self, limit_at: fn(Int) -> Int) -> Bool {
  if @outcome is not none { return false }
  for celsius in (if @has_fused { 573 } else { 20 })..1300 {
    rate = @segments.first_where(segment => celsius < segment.1)?.0 else 0
    if rate > limit_at(celsius) { return true }
  }

  false
}

fn PlainKiln.loss(self, zone: Int) -> Int {
  (@temperatures[zone] - 20 * 60).ceil_div([280, 320, 300][zone])
}

fn PlainKiln.coldest(self) -> Int { @temperatures.min() else panic("there are zones") }

fn PlainKiln.is_at(self, celsius: Int) -> Bool {
  @temperatures.any(it => it >= celsius * 60) and @coldest() >= (celsius - 15) * 60
}

fn PlainKiln.follow_program(edit self) {
  (_, celsius, hold) = @segments[@index]
  is_final = @index == @hottest_index
  if @is_at(celsius) { @held += 1 }

  coldest = @coldest()
  var fell_short = false
  for zone in 0..3 {
    now = @temperatures[zone]
    rate = @segments.first_where(segment => now < segment.1 * 60)?.0 else 0
    wanted = min(now + rate, min(celsius * 60, coldest + 15 * 60))
    unheated = now - @loss(zone)
    @temperatures[zone] = wanted.clamp(unheated, unheated + 4 * @strengths[zone])
    if @temperatures[zone] < wanted { fell_short = true }
  }

  if fell_short and @coldest() <= coldest { @minutes_stuck += 1 }
  if not is_final and @held >= hold and @is_at(celsius) { (@index, @held) = (@index + 1, 0) }
}

fn PlainKiln.cool(edit self) {
  (rate, celsius, hold) = @segments[@index]
  if @temperatures.all(it => (celsius - 15) * 60 <= it <= celsius * 60) { @held += 1 }

  for zone in 0..3 {
    now = @temperatures[zone]
    allowed_fall = (now - celsius * 60).clamp(0, rate)
    var boost = (@loss(zone) - allowed_fall).clamp(0, 4 * @strengths[zone])
    slowed = now - @loss(zone) + boost
    if boost > 0 and slowed > 650 * 60 {
      if @work[zone] + work_at(slowed) < 2 * @needed {
        @work[zone] += work_at(slowed)
      } else {
        boost = 0
        @has_withheld = true
      }
    } else if boost > 0 {
      @low_work[zone] += work_at(slowed)
    }

    @temperatures[zone] += boost - @loss(zone)
  }

  if @temperatures.any(it => it > celsius * 60) { return }
  if @held < hold and @coldest() >= (celsius - 15) * 60 { return }
  if @index == @segments.size - 1 { @is_over = true } else { (@index, @held) = (@index + 1, 0) }
}

fn PlainKiln.measure(edit self) {
  for zone in 0..3 { @work[zone] += work_at(@temperatures[zone]) }
  if @temperatures.any(it => it >= 800 * 60) { @has_fused = true }

  if @work.any(work => work >= 2 * @needed) {
    @end_heating("overfired")
  } else if @work.all(work => work >= @needed) {
    @end_heating("matured")
  } else if @has_fused and @coldest() < 573 * 60 {
    @end_heating("chilled")
  } else if @minutes_stuck >= 12 * 60 {
    @end_heating("stalled")
  }
}
