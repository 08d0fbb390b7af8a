// The river's canvas, and the clock that moves the race on and paints it at each refresh.
import browser
import ../art/canvas { density }
import ../art/river { River }
import ../game
import ../stopwatch { Stopwatch, time_between }

// `field` is how many animals swim, as a word. A narrow screen opens either on them or on the line.
pub view RiverPicture(field: Str, opens_on_swimmers: Bool) {
  // This is none while the browser resets its graphics. That wait counts as one long gap.
  var picture: River? = none

  fn animate(element: HTMLCanvasElement) {
    @picture = new_river(element)
    element.on_contextlost(_ => @picture = none)
    element.on_contextrestored(_ => @picture = new_river(element))

    // The waves and the strokes go by their own time, which stops only for a pause.
    var previous: F64? = none, water_time = 0.0
    loop {
      now = await Window.next_frame()
      if @picture is some(picture) {
        if not game.is_paused { water_time += now - (previous else now) }
        show_refresh(picture, previous else now, now, water_time)
        previous = now
      }
    }
  }

  <canvas
    key={game.is_struggling}
    class.waiting={opens_on_swimmers and game.current.stage == :ready}
    role="img"
    aria-label="{field} animals swim from left to right, toward a red and white line."
    on.mount={await animate(element)}
  ></canvas>
}

fn new_river(element: HTMLCanvasElement) -> River {
  River(element, if game.is_struggling { 1.0 } else { density() })
}

// The race moves only here, just before it's painted, so every frame that passes is shown.
fn show_refresh(picture: River, previous: F64, now: F64, water_time: F64) {
  if game.is_swimming or game.is_paused { game.refresh(time_between(previous, now)) }
  picture.draw(game.current.packs, game.current.playback.frame, water_time * 60.0 / 1000.0)
  if game.is_swimming { game.time_paint(Stopwatch.since(now)) }
}
