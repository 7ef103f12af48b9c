// One attempt at a kitchen. All of the game's rules meet here, and no other file can change a Shift
// except by calling these methods.
import ./boiler { Ears, Jets, Pressure, calm, full }
import ./flight { Body, Crash, Facing }
import ./geometry { Point }
import ./kitchen { Kitchen, Mistake }

pub type Stance = standing | flying | crashed(Crash) | boiled_over | served

// What happened in a tick, for the page to show and sound.
pub type Event = nothing | bumped | landed | repaired(Mistake) | crashed | boiled_over | served

// A place to go back to. It doesn't record the mistakes, so going back can't undo a repair.
pub data Landing { spot: Point, facing: Facing, pressure: Pressure }

pub type Shift {
  pub readonly kitchen: Kitchen,
  pub readonly unfixed: List<Mistake>,
  pub readonly body: Body,
  pub readonly stance: Stance = :standing,
  pub readonly pressure: Pressure = 0,
  pub readonly jets: Jets = Jets {},
  pub readonly last_landing: Landing,
  pub readonly last_repair: Landing,
  pub readonly ticks: Int = 0,
  pub readonly retries: Int = 0,
}
  // Dinner is only ever served by a calm chef who has saved every dish.
  claim if @stance == :served { @unfixed.is_empty() and @pressure <= calm }
  claim @ticks >= 0 and @retries >= 0
  // These two also bind any method that's added later. Whatever happens to him costs one tick or
  // one retry, so there's no way to go back or get ahead for free.
  claim every pub method {
    identical(self, old self)
      or (@ticks == old @ticks + 1 and @retries == old @retries)
      or (@ticks == old @ticks and @retries == old @retries + 1)
  }
  claim every pub method { @continues(old self) }

// Whether this could be the same attempt as `earlier`, some time on. No mistake has come back, and
// neither count has gone down.
pub spec fn Shift.continues(self, earlier: Shift) -> Bool {
  identical(@kitchen, earlier.kitchen)
    and every mistake in @unfixed { earlier.unfixed.has(mistake) }
    and @ticks >= earlier.ticks
    and @retries >= earlier.retries
}

// Whether nothing has happened yet in this kitchen.
pub spec fn Shift.is_fresh(self, kitchen: Kitchen) -> Bool {
  identical(@kitchen, kitchen)
    and @unfixed == kitchen.mistakes
    and @is_back_at(Landing { spot: kitchen.start, facing: :right, pressure: 0 })
    and @last_repair == @last_landing
    and @ticks == 0
    and @retries == 0
}

// He starts with an empty boiler, so all the steam that he ever has comes from mistakes.
pub fn Shift.new(kitchen: Kitchen) -> Shift {
  claim result.pressure == 0 and result.last_landing.pressure == 0
  claim result.unfixed == kitchen.mistakes and result.stance == :standing
  claim result.is_fresh(kitchen)

  start = Landing { spot: kitchen.start, facing: :right, pressure: 0 }
  Shift {
    kitchen,
    unfixed: kitchen.mistakes,
    body: Body.standing_at(start.spot, start.facing),
    last_landing: start,
    last_repair: start,
  }
}

pub fn Shift.is_running(self) -> Bool { @stance is :standing | :flying }

pub fn Shift.in_sight(self) -> List<Mistake> {
  claim result == @unfixed.filter(mistake => @body.gaze().sees(mistake, @kitchen.blocks))

  gaze = @body.gaze()
  @unfixed.filter(mistake => gaze.sees(mistake, @kitchen.blocks))
}

pub fn Shift.anger(self) -> Int {
  claim result == @in_sight().sum(mistake => mistake.dish.severity.anger)

  @body.gaze().anger(@unfixed, @kitchen.blocks)
}

// Its claims are grouped under the names that README.md gives to the rules.
pub fn Shift.tick(edit self, ears: Ears) -> Event {
  spec jets = boiler.release(old @pressure, ears)
  spec is_aloft = old @stance == :flying or (old @stance == :standing and flight.lifts_off(jets))
  spec take_off = (old @last_landing).spot
  spec motion = (old @body).pushed_by(jets).coast((old @kitchen).blocks, take_off)
  spec has_arrived = is_aloft
    and (old @unfixed).is_empty()
    and motion.contact is :landing(spot)
    and flight.stands_on((old @kitchen).dining_room, spot)

  // Only an unfixed mistake in clear sight adds pressure.
  claim if old @is_running() {
    @jets == jets and @pressure == min(full, old @pressure - @jets.total() + @anger())
  }

  claim if @pressure > old @pressure {
    @unfixed.any(mistake => @body.gaze().sees(mistake, @kitchen.blocks))
  }

  // He flies on the steam from his ears, and an empty boiler gives no thrust.
  claim if is_aloft { identical(@body, motion.body) }
  claim if old @stance == :standing and not is_aloft {
    result == :nothing and @stance == :standing and identical(@body, (old @body).turned_by(ears))
  }

  claim if old @pressure == 0 and old @stance == :standing { @stance == :standing }
  claim if old @pressure == 0 and old @stance == :flying {
    identical(@body, (old @body).coast(@kitchen.blocks, take_off).body)
  }

  // Meeting a floor is a landing or a crash. The spot that he took off from is a floor too.
  claim if is_aloft and not has_arrived {
    match motion.contact {
      :clear | :bump => @stance == :flying
      :landing(spot) => @stance == :standing and @last_landing.spot == spot
      :crash(fault) => @stance == :crashed(fault)
    }
  }

  spec standing_y = F64(take_off.y) + flight.half_height
  claim if @stance == :flying and @body.feet().x == take_off.x and old @body.y >= standing_y {
    not (@body.y < standing_y)
  }

  // Each repair removes exactly one mistake for good.
  claim if is_aloft and @stance == :standing {
    (result is :repaired(_)) == (old @unfixed).any(it => it.mat().has(@last_landing.spot))
  }

  claim match result {
    :repaired(mistake) => is_without(@unfixed, old @unfixed, mistake)
      and mistake.mat().has(@last_landing.spot)
      and @stance == :standing
    else => @unfixed == old @unfixed
  }

  // He has to arrive calm, with every dish saved.
  claim (result == :served) == (has_arrived and boiler.psi(@pressure) <= 25)
  claim (result == :boiled_over) == (has_arrived and boiler.psi(@pressure) > 25)
  claim if old @is_running() {
    (@stance == :served) == (result == :served)
      and (@stance == :boiled_over) == (result == :boiled_over)
  }

  // The last landing can always be retried, so each is remembered, and no bad ending replaces it.
  claim if is_aloft and @stance == :standing {
    identical(@body, Body.standing_at(@last_landing.spot, @last_landing.facing))
      and @last_landing.pressure == old @pressure - @jets.total()
  }

  claim if @stance != :standing or result is not :landed | :repaired(_) {
    @last_landing == old @last_landing
  }

  claim @last_repair == if result is :repaired(_) { @last_landing } else { old @last_repair }

  // The clock runs until the flight is over, and then nothing changes.
  claim if old @is_running() { @ticks == old @ticks + 1 }
  claim if not old @is_running() { identical(self, old self) and result == :nothing }

  if not @is_running() { return :nothing }
  @ticks += 1
  @jets = boiler.release(@pressure, ears)
  @pressure -= @jets.total()
  if flight.lifts_off(@jets) { @stance = :flying }

  var event = Event.nothing
  if @stance == :flying { event = @fly() } else { @body = @body.turned_by(ears) }
  @pressure = min(full, @pressure + @anger())
  event
}

// Whether `after` is `before` with exactly one item taken out, which was `removed`.
spec fn is_without(after: [Mistake], before: [Mistake], removed: Mistake) -> Bool {
  any i in 0..before.size {
    before[i] == removed and after == before[..i] + before[i + 1..]
  }
}

fn Shift.fly(edit self) -> Event {
  motion = @body.pushed_by(@jets).coast(@kitchen.blocks, @last_landing.spot)
  @body = motion.body
  match motion.contact {
    :clear => :nothing
    :bump => :bumped
    :landing(spot) => @land(spot)
    :crash(fault) => {
      @stance = :crashed(fault)
      :crashed
    }
  }
}

fn Shift.land(edit self, spot: Point) -> Event {
  if @unfixed.is_empty() and flight.stands_on(@kitchen.dining_room, spot) { return @greet_guests() }
  @stance = :standing
  @last_landing = Landing { spot, facing: @body.facing, pressure: @pressure }
  index = @unfixed.find_where(mistake => mistake.mat().has(spot)) else return :landed
  @last_repair = @last_landing
  :repaired(@unfixed.remove(index))
}

fn Shift.greet_guests(edit self) -> Event {
  proved require @unfixed.is_empty()

  is_calm = @pressure <= calm
  @stance = if is_calm { :served } else { :boiled_over }
  if is_calm { :served } else { :boiled_over }
}

// This works whatever has happened, and however often it has been used.
pub fn Shift.retry_landing(edit self) {
  claim @is_back_at(old @last_landing) and @unfixed == old @unfixed
  claim @retries == old @retries + 1 and @ticks == old @ticks
  claim @last_repair == old @last_repair

  @stance = :standing
  @body = Body.standing_at(@last_landing.spot, @last_landing.facing)
  @pressure = @last_landing.pressure
  @jets = Jets {}
  @retries += 1
}

// A gentle landing can still leave him stuck, so he may also go back to where he last saved a dish.
pub fn Shift.return_to_repair(edit self) {
  claim @is_back_at(old @last_repair) and @unfixed == old @unfixed
  claim @retries == old @retries + 1 and @ticks == old @ticks
  claim @last_repair == old @last_repair

  @last_landing = @last_repair
  @retry_landing()
}

pub spec fn Shift.is_back_at(self, landing: Landing) -> Bool {
  @stance == :standing
    and identical(@body, Body.standing_at(landing.spot, landing.facing))
    and @pressure == landing.pressure
    and @last_landing == landing
}

// Less steam than this is only enough for a hop on the spot.
const useless_pressure = 3 * boiler.units_per_psi

pub fn Shift.is_stranded(self) -> Bool {
  @stance == :standing and @pressure < useless_pressure and not @could_refuel()
}

// Whether there's a mistake to see from where he is, if he turns the right way.
pub fn Shift.could_refuel(self) -> Bool {
  Facing.all.any(facing => Body { ..@body, facing }.gaze().anger(@unfixed, @kitchen.blocks) > 0)
}
