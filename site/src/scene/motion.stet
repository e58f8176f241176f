// How far the carousel has turned, and the deed that's being acted out on it.
import ../options
import ../organ
import ../rules/board { Event }
import ./layout { cosine }

// Your own move takes at least this long, since the same button may have another move on it next.
const double_click_time = 500ms

// `progress` runs from 0 to 1.
pub data Act { event: Event, progress: F64 }

pub var spin = 0.0
pub var act: Act? = none

pub fn rest_at(angle: F64) {
  @spin = angle
  @act = none
}

pub fn act_out(event: Event) {
  least = if event.rider == :you { double_click_time } else { 0s }
  time = max(options.paced(time_for(event)), least)
  organ.chime_for(event)
  if prefers_stillness() {
    @act = Act { event, progress: 1.0 }
    await sleep(time)
  } else {
    var progress = 0.0
    @act = Act { event, progress }
    start = await Window.next_frame()
    while progress < 1.0 {
      progress = await next_progress(start, time)
      @act = Act { event, progress }
    }
  }

  @act = none
}

pub fn turn_to(angle: F64) {
  from = @spin
  if from == angle { return }
  time = options.paced(850ms)
  organ.play_bar(time)
  if not prefers_stillness() {
    start = await Window.next_frame()
    var progress = 0.0
    while progress < 1.0 {
      @spin = from + (angle - from) * eased(progress)
      progress = await next_progress(start, time)
    }
  }

  @spin = angle
}

pub fn eased(progress: F64) -> F64 { (1.0 - cosine(180.0 * min(progress, 1.0))) / 2.0 }

fn next_progress(start: F64, time: Duration) -> F64 {
  now = await Window.next_frame()
  ((now - start) / F64(time.ms())).clamp(0.0, 1.0)
}

fn time_for(event: Event) -> Duration {
  if event.wins_prize() { return 2200ms }
  match event.deed {
    :swapped(_, _, _) => 1500ms
    :peeked | :stayed if event.rider == :you => 500ms
    :stayed => 700ms
    else => 1000ms
  }
}

fn prefers_stillness() -> Bool { Window.matches_media("(prefers-reduced-motion: reduce)") }
