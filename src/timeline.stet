// The simulated day's clock, which lets many tasks wait at once. A minute passes only when every
// task has finished or gone to sleep, so a run's outcome doesn't depend on the machine's speed.
import tasks
import ./day { Minute }

const alarms = tasks.Notify.new()
const all_asleep = tasks.Notify.new()

pub shared port Timeline = DayClock {
  now,
  is_quiet,
  has_no_tasks,
  add_task,
  end_task,
  set_alarm,
  tick,
}

pub type DayClock { minute: Minute, awake: Size = 0, sleepers: Map<Minute, Size> = Map() }

pub fn DayClock.new(minute: Minute) -> DayClock { DayClock { minute } }

fn DayClock.now(self) -> Minute { @minute }

fn DayClock.is_quiet(self) -> Bool { @awake == 0 }

fn DayClock.has_no_tasks(self) -> Bool { @awake == 0 and @sleepers.is_empty() }

// Call this before a task starts, so that the clock waits for it, and `end_task` when it's done.
fn DayClock.add_task(edit self) { @awake += 1 }

fn DayClock.end_task(edit self) {
  @awake -= 1
  if @awake == 0 { all_asleep.wake_all() }
}

fn DayClock.set_alarm(edit self, minute: Minute) {
  @sleepers.get_or_insert(minute, 0) += 1
  @end_task()
}

fn DayClock.tick(edit self) {
  @minute += 1
  @awake += @sleepers.swap_remove(@minute) else 0
  alarms.derive(@minute).wake_all()
}

// For a task that the clock knows of.
pub fn sleep_until(minute: Minute) {
  if minute <= Timeline.now() { return }
  Timeline.set_alarm(minute)
  woke = alarms.derive(minute).wait_until(() => Timeline.now() >= minute)
  if not woke { panic("nothing cancels a task during the day") }
}

// Moves on by one minute, and returns once the tasks have done all that they do in it.
pub fn next_minute() {
  wait_for_quiet()
  Timeline.tick()
  wait_for_quiet()
}

fn wait_for_quiet() {
  is_quiet = all_asleep.wait_until(() => Timeline.is_quiet())
  if not is_quiet { panic("nothing cancels a task during the day") }
}

test "tasks sleep side by side, and each wakes in its own minute" with Timeline = DayClock.new(0) {
  alarm_times = [3, 1, 3, 0]
  for _ in alarm_times { Timeline.add_task() }

  (_, woke_at) = simulate(
    only: [],
    () => tasks.all(
      () => for _ in 0..3 { next_minute() },
      () => tasks.map(alarm_times, minute => {
        sleep_until(minute)
        now = Timeline.now()
        Timeline.end_task()
        now
      }),
    ),
  )
  expect woke_at == [3, 1, 3, 0]
}
