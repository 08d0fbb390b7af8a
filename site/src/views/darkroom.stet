// One pack's photo finish, which develops a slice at a time and can then be wound back and forth.
import browser
import icons { Icon }
import ../art/photo { Photo }
import ../rules/film { Film }
import ../rules/order
import ../rules/pack { Pack }
import ../rules/swimmer { Frame, Swimmer }
import ../words { ordinal }

const slice_time = 35ms

// Places are out of `field`, which is everyone in the race or heat. Give this a `key`, so that it
// starts over for another pack.
pub view Darkroom(pack: Pack, field: [Swimmer]) {
  live strip = Film(pack)
  var now: Frame = Film(pack).first
  var picture: Photo? = none
  var is_playing = true

  task play {
    run while @is_playing

    while @now < @strip.last() {
      await sleep(slice_time)
      @now += 1
    }

    @is_playing = false
  }

  task paint {
    run while @picture is not none
    restart on @now

    if @picture is some(picture) { picture.draw(@now) }
  }

  // The browser wipes the print if it resets its graphics.
  fn develop(element: HTMLCanvasElement) {
    @picture = Photo(element, pack)
    element.on_contextlost(_ => @picture = none)
    element.on_contextrestored(_ => @picture = Photo(element, pack))
  }

  fn replay() {
    @now = @strip.first
    @is_playing = true
  }

  fn wind_to(frame: Frame) {
    @is_playing = false
    @now = frame
  }

  <div class="photo">
    <canvas role="img" aria-label="The photo finish" on.mount={develop(element)}></canvas>
    <Captions/>
    <Ruler strip={@strip} now={@now}/>
    <Labels pack={pack} field={field} now={@now}/>
    if @now == @strip.last() { <WindBackHint/> }
  </div>
  <div class="winder">
    <button class="small" on.click={replay()}><Icon name={icons.rotate_ccw}/>"Replay"</button>
    <input
      type="range"
      aria-label="Frame"
      min={@strip.first}
      max={@strip.last()}
      value={@now}
      on.input={wind_to(value)}
    />
    <span class="counter">"Frame {@now}"</span>
  </div>
}

view Captions() {
  <div class="captions">
    <span style.width="{100.0 * photo.line / photo.width}%">"Replay"</span>
    <span>"Film: one slice "<span class="wide-only">"of the line "</span>"for each frame"</span>
  </div>
}

// By the end of the film, everyone has swum out of the replay.
view WindBackHint() {
  <p class="hint" style.width="{100.0 * photo.line / photo.width}%">"Wind back to see swimmers"</p>
}

// A number travels with its slice. On a phone, one at the very start of the film wouldn't fit.
view Ruler(strip: Film, now: Frame) {
  <div class="ruler" aria-hidden="true">
    for frame in strip.first..=now {
      if not photo.is_numbered(strip, frame) { continue }
      <span
        class.wide-only={frame < strip.first + 4}
        style.left="{100.0 * photo.tick_position(frame, now) / photo.width}%"
      >
        "{frame}"
      </span>
    }
  </div>
}

// A swimmer's place appears on the frame of its touch, and then travels with its nose.
view Labels(pack: Pack, field: [Swimmer], now: Frame) {
  for row, swimmer in pack.swimmers {
    <div class="labels" style.top="{100.0 * photo.row_level(pack, row) / photo.height}%">
      <span class="entrant" class.gone={now > swimmer.finish + 24}>
        <b>{swimmer.animal.label}</b>" lane {swimmer.lane}"
      </span>
      if now >= swimmer.finish {
        <span
          class="touch"
          style.left="{100.0 * photo.slice_edge(swimmer.finish, now) / photo.width}%"
        >
          <b>{ordinal(order.place_of(swimmer, field))}</b>" "<small>"frame {swimmer.finish}"</small>
        </span>
      }
    </div>
  }
}
