// The hall's two clocks. One measures out a flood, and the other times turns and breaks.
import shared_state
import tasks
import ./hall { SharedHall }
import ./stage_counter

// Each stage gets this much extra, since players are told of it a little after it begins.
// A turn has two, before and after its warning, and they have to fit in a second with `catch_up`.
const grace = 250ms

// The time that a tick takes comes out of the next wait, so that a flood can't stretch the seconds.
// Those that are missed in a longer stall aren't made up, since nobody could move in them.
fn next_due(due: MonotonicTime) -> MonotonicTime { max(due + 1s, Clock.monotonic()) }

fn run_flood_clock() {
  var due = Clock.monotonic() + 1s
  while tasks.sleep(due - Clock.monotonic()) is :woke {
    shared_state.change(SharedHall, (state, tx) => state.begin_second(edit tx))
    due = next_due(due)
  }
}

fn current_stage_number() -> Size { shared_state.read(SharedHall, state => state.stage_number()) }

// Lets the connections read what has arrived, so that the clock doesn't beat a line that was typed
// in time. They run during each sleep, so on a slow server this takes longer than one sleep would.
fn catch_up() {
  for _ in 0..30 { _ = tasks.sleep(1ms) }
}

// Gives the loom a tick for each whole second from now, until another stage begins.
fn time_stage() {
  stage_number = current_stage_number()
  var due = Clock.monotonic() + grace + 1s
  loop {
    is_over = stage_counter.stage_begun.wait_until(
      due - Clock.monotonic(),
      () => current_stage_number() != stage_number,
    )
    if is_over or tasks.is_canceled() { return }

    if shared_state.read(SharedHall, state => state.is_in_last_second()) { catch_up() }
    seed = hall.fresh_seed()
    shared_state.change(SharedHall, (state, tx) => state.count_down(edit tx, stage_number, seed))
    due = next_due(due)
  }
}

fn run_turn_clock() {
  while not tasks.is_canceled() { time_stage() }
}

pub fn run() { _ = tasks.all(run_flood_clock, run_turn_clock) }
