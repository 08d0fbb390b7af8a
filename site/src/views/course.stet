// The river, and the controls for watching and calling a race or a heat on it.
import browser
import icons { Icon }
import ../art/canvas { density }
import ../art/river { River }
import ../art/scenery
import ../game
import ../rules/bias { Cue }
import ../rules/inquiry { heat_count }
import ../rules/lineup { rounds }
import ../rules/swimmer { Swimmer }
import ../stopwatch { Stopwatch, time_between }
import ../words { frames, ordinal }

// This is none unless it's an inquiry's heat that's on the river.
live heat_number = game.inquiry.map(held => held.handed_in() + 1)
live is_heat = @heat_number is not none
live is_swimming = game.current.stage == :swimming
live is_paused = game.current.stage == :paused

fn new_river(element: HTMLCanvasElement) -> River {
  River(element, if game.is_struggling { 1.0 } else { density() })
}

// The race moves only here, just before it's painted, so every frame that passes is shown.
fn show_refresh(picture: River, previous: F64, now: F64, water_time: F64) {
  if game.current.stage is :swimming | :paused { game.refresh(time_between(previous, now)) }
  picture.draw(game.current.packs, game.current.playback.frame, water_time * 60.0 / 1000.0)
  if @is_swimming { game.time_paint(Stopwatch.since(now)) }
}

pub view Course() {
  // This is none while the browser resets its graphics. That wait counts as one long gap.
  var picture: River? = none

  fn animate(element: HTMLCanvasElement) {
    @picture = new_river(element)
    element.on_contextlost(_ => @picture = none)
    element.on_contextrestored(_ => @picture = new_river(element))

    // The waves and the strokes go by their own time, which stops only for a pause.
    var previous: F64? = none, water_time = 0.0
    loop {
      now = await Window.next_frame()
      if @picture is some(picture) {
        if not @is_paused { water_time += now - (previous else now) }
        show_refresh(picture, previous else now, now, water_time)
        previous = now
      }
    }
  }

  // The judge may have scrolled away before the pack set off. After that they can't, but a new
  // window size or the browser itself can still move the river, so it's put back on every frame.
  task keep_in_view {
    run while @is_swimming

    root = document.document_element
    _ = root.class_list.toggle("has-scroll-bar", window.inner_width > F64(root.client_width))
    root.class_list.add("held-still")
    on_exit(() => root.class_list.remove("held-still"))

    loop {
      // If there isn't room for the prompt too, the river comes first.
      Window.scroll_into_view("course")
      Window.scroll_into_view("river")
      _ = await Window.next_frame()
    }
  }

  // A phone pans to the finish as a race starts, which would leave paused swimmers behind.
  task hold_pan {
    restart on @is_paused

    canvas = document.query_selector("#river canvas") else return
    for pan in canvas.get_animations() {
      if @is_paused { pan.pause() } else { pan.play() }
    }
  }

  <section id="course" class="course" aria-label="The race">
    <div id="river" class="river">
      <canvas
        key={game.is_struggling}
        class.waiting={game.current.stage == :ready and not @is_heat}
        role="img"
        aria-label="{if @is_heat { "Two" } else { "Twelve" }} animals swim from left to right, toward a red and white line."
        on.mount={await animate(element)}
      ></canvas>
      if @heat_number is some(number) { <p class="heat-count">"Heat {number} of {heat_count}"</p> }
      match game.current.stage {
        :ready => if game.inquiry is some(held) {
          <HeatBanner cue={held.cue}/>
        } else {
          <StartBanner/>
        }
        :spoiled => <RerunBanner/>
        :calling => for i, swimmer in game.current.pack().swimmers {
          <LaneButton swimmer={swimmer} index={i}/>
        }
        :swimming | :paused | :finished => {}
      }
    </div>
    <Prompt/>
  </section>
}

view StartBanner() {
  round = game.judged.next_round() else return

  <div class="banner">
    <p class="eyebrow">"Race {game.judged.scorecards.size + 1} of {rounds.size}"</p>
    <h2>{round.title}</h2>
    <p>
      "They come in packs of {round.pack_size}, with {frames(round.gap)} between noses."
      if round.has_ties { " Some may tie." }
    </p>
    <button class="primary" autofocus on.click={game.start()}>"Start the race"</button>
  </div>
}

view HeatBanner(cue: Cue) {
  number = @heat_number else return

  <div class="banner">
    <p class="eyebrow">"Heat {number} of {heat_count}"</p>
    <h2>{words.matchup(cue)}</h2>
    <button id="inquiry" class="primary" autofocus on.click={game.start()}>"Start the heat"</button>
  </div>
}

view RerunBanner() {
  lost = if @is_heat { "heat" } else { "race" }

  <div class="banner" role="alert">
    <p class="eyebrow">"No penalty"</p>
    if game.current.is_spoiled_by_pause() {
      <h2>"The finish was cut in two"</h2>
      <p>"You paused right at the finish, so this {lost} doesn't count."</p>
    } else {
      <h2>"A frame was dropped"</h2>
      <p>"The picture stalled right at the finish, so this {lost} doesn't count."</p>
    }
    <button class="primary" autofocus on.click={game.rerun()}>"Rerun the {lost}"</button>
  </div>
}

// This lies over an animal that's standing on the bank.
view LaneButton(swimmer: Swimmer, index: Int) {
  live place = game.current.place_of(swimmer.animal)

  <button
    class="plain lane"
    style.top="{100.0 * scenery.lane_level(swimmer.lane) / scenery.height}%"
    aria-label="Call {swimmer.animal.label}"
    aria-pressed={if @is_heat { @place == 1 } else { @place is not none }}
    autofocus={index == 0}
    on.click={game.change_call(
      if @is_heat { :pick_winner(swimmer.animal) } else { :pick(swimmer.animal) }
    )}
  >
    <span class="name">{swimmer.animal.label}</span>
    <span class="place">
      if @place is some(place) { "{place}" } else { "?" }
    </span>
  </button>
}

view Prompt() {
  live pack_count = game.current.packs.size
  live pack_number = game.current.calls.size + 1
  live is_complete = game.current.can_hand_in()
  live may_tie = game.judged.next_round()?.has_ties == true

  <div class="prompt">
    // This is at the other end from "Next pack", out of the way of a double click. It stays after
    // the finish, when it does nothing, so that nothing stirs to draw the judge's eye.
    if game.current.stage is :swimming | :paused { <PauseButton/> }
    <p role="status">
      match game.current.stage {
        :ready => "Watch the striped line. Only the nose counts."
        :swimming if @heat_number is some(number) => "Here comes heat {number}. Eyes on the line!"
        :swimming => "Here comes pack {@pack_number} of {@pack_count}. Eyes on the line!"
        :paused => "Paused"
        :calling if @is_complete and @is_heat => "Happy with that winner?"
        :calling if @is_complete and @may_tie => "Happy with that order? Mark any tie on your card."
        :calling if @is_complete => "Happy with that order?"
        :calling => "Whose nose touched {ordinal(game.current.called_count() + 1)}? Pick it on the bank."
        :spoiled
          if game.current.is_spoiled_by_pause() => "You can pause before a finish, and lose nothing."
        :spoiled => "If this keeps happening, try closing other tabs or programs."
        :finished => {}
      }
    </p>
    if game.current.stage == :calling {
      // The key gives it the focus again when a heat's pick is changed.
      <button
        key={if @is_heat { game.current.call.winner() } else { none }}
        class="primary"
        disabled={not @is_complete}
        autofocus={@is_complete}
        on.click={game.hand_in()}
      >
        match @heat_number {
          some(number) => if number < heat_count { "Next heat" } else { "Hear the finding" }
          none => if @pack_number < @pack_count { "Next pack" } else { "Develop the photo" }
        }
        <Icon name={icons.arrow_right}/>
      </button>
    }
  </div>
}

view PauseButton() {
  <button class="pause" aria-keyshortcuts="P" on.click={game.toggle_pause()}>
    if @is_paused { <Icon name={icons.play}/>"Carry on" } else { <Icon name={icons.pause}/>"Pause" }
  </button>
}
