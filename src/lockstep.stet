// Keeps the cores' threads on the same tick.
import tasks
import ./ticks { Ticks }

const tick_ended = tasks.Notify.new()

pub locked port Lockstep = Barrier { arrive, now }

// `arrived` counts the cores that have finished the tick `tick`.
pub type Barrier { core_count: Size, arrived: Size = 0, tick: Ticks = 0 }

pub data Canceled {}

pub fn Barrier.new(core_count: Size) -> Barrier { Barrier { core_count } }

fn Barrier.now(self) -> Ticks { @tick }

fn Barrier.arrive(edit self) {
  @arrived += 1
  if @arrived < @core_count { return }
  @arrived = 0
  @tick += 1
  tick_ended.wake_all()
}

// Each core calls this once in each tick. It returns when all of them have.
pub fn finish_tick(tick: Ticks) {
  Lockstep.arrive()
  if not tick_ended.wait_until(() => Lockstep.now() > tick) { fail Canceled {} }
}
