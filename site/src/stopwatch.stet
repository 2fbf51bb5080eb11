// Times the line that's hidden in a run aloud.
import json { Json }
import storage
import tab
import time { Milliseconds }

data Reading { line: Int = 0, time: Milliseconds = 0s }
Reading is Json

// A reload loses no more than this.
const saving_interval = 250ms

// `line` is the first that he hasn't been shown, and the watch starts from nothing for each one.
// Its reading is saved apart from the passage, which is too large to save so often, and which
// another tab may be changing.
pub helper stopwatch(id: Str, line: Int, is_running: Bool) {
  live saved = storage.slot("stopwatch/{id}", Reading {})
  live earlier: Duration = if @saved.value.line == line { @saved.value.time } else { 0s }

  // While it runs, this is when it would have read nothing if it had never been paused.
  var origin: MonotonicTime? = none

  task keep_time {
    run while is_running and tab.visible
    restart on line

    (timed, start) = (line, Clock.monotonic() - @earlier)
    @origin = start
    on_exit(() => {
      save(timed, start)
      @origin = none
    })

    loop {
      await sleep(saving_interval)
      save(timed, start)
    }
  }

  fn save(timed: Int, start: MonotonicTime) {
    @saved.set(Reading { line: timed, time: Clock.monotonic() - start })
  }

  pub fn reading() -> Duration {
    if @origin is some(start) { Clock.monotonic() - start } else { @earlier }
  }

  pub fn reset() { @saved.set(Reading {}) }
}
