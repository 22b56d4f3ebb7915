// The pour that's being watched. Once it has begun, the plumbing can't be changed.
import ../paint/motion
import ../rules/last_pour { LastPour }
import ../rules/logbook { Standing }
import ../rules/pour { Ledger }
import ../rules/timing { ticks_per_second }

pub table Speed | label: Str | factor: F64 {
  slow          | "½×"       | 0.5
  normal        | "1×"       | 1.0
  fast          | "3×"       | 3.0
}

pub type Phase = dry | pouring | paused | over

pub var phase = Phase.dry
pub var speed = Speed.normal

// This is kept after the stairs are mopped, for its charts. It's large, so don't put its replay in
// a live value, which would compare each new one with the last.
pub var last_pour: LastPour? = none

// The guest whose soup is being followed. They're kept from one pour to the next.
pub var followed: Int? = none

tested claim @followed is none or @last_pour is not none

// How far it has been played, in ticks.
pub var time = 0.0

// The logbook knows from the start how a pour will end. So that the page doesn't give that away, it
// shows these standings until the pour first reaches its end, or is abandoned.
pub var standings_in_suspense: List<Standing>? = none

pub live tick = motion.tick_at(@time)
pub live last_tick = @last_pour?.replay.last_tick() else 0
pub live shown_tick = if @phase == :dry { 0 } else { @tick }
pub live ledger = @last_pour?.replay.at(@shown_tick).ledger() else Ledger {}
pub live has_finished = @last_pour is not none and @tick == @last_tick
pub live ends_well = @last_pour?.replay.is_served() == true
pub live is_served = @phase == :over and @ends_well

pub fn start(take pour: LastPour, standings_before: [Standing]) {
  @last_pour = pour
  @time = 0
  @phase = :pouring
  @standings_in_suspense = standings_before
}

pub fn pause() {
  if @phase == :pouring { @phase = :paused }
}

pub fn resume() {
  if @phase == :paused { @phase = :pouring }
}

pub fn mop_up() {
  @phase = :dry
  @standings_in_suspense = none
}

pub fn forget() {
  mop_up()
  @last_pour = none
  let_go()
}

pub fn follow(guest: Int) { @followed = guest }

pub fn let_go() { @followed = none }

pub fn set_speed(chosen: Speed) { @speed = chosen }

pub fn wind_to(goal: Int) {
  if @phase == :dry { return }
  @phase = :paused
  move_to(F64(goal))
}

fn move_to(goal: F64) {
  @time = goal.clamp(0, F64(@last_tick))
  if @tick == @last_tick {
    @phase = :over
    @standings_in_suspense = none
  }
}

task play {
  run while @phase == :pouring

  var last_frame = await Window.next_frame()
  loop {
    now = await Window.next_frame()

    // A hidden tab gets no frames, so a long gap counts as a short one.
    seconds = min(now - last_frame, 250.0) / 1000.0
    last_frame = now
    move_to(@time + seconds * @speed.factor * F64(ticks_per_second))
  }
}
