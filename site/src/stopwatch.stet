// Times the page's own work. It's a port so that a page test can make the page late.
import browser
import ./rules/playback { Microseconds }

pub port Stopwatch {
  // The time since a refresh, which is given as `Window.next_frame` gave it.
  since(refresh: F64) -> Microseconds
}

pub data BrowserStopwatch {}

pub BrowserStopwatch is Stopwatch {
  fn since(self, refresh: F64) -> Microseconds { time_between(refresh, window.performance.now()) }
}

// The browser's times are in milliseconds.
pub fn time_between(earlier: F64, later: F64) -> Microseconds {
  ((later - earlier) * 1000.0).round().to_int_clamped(0, Int.max_value())
}
