// The river, and the controls for watching and calling a race or a heat on it.
import icons { Icon }
import ../art/scenery
import ../game
import ../rules/swimmer { Swimmer }
import ../words { ordinal }
import ./billing { Billing }
import ./in_view { KeepInView }
import ./river_picture { RiverPicture }

pub view Course(billing: Billing) {
  <section
    id="course"
    class="course for-{billing.noun}"
    class.lined-up={game.current.stage == :ready}
    aria-label="The race"
  >
    <div id="river" class="river">
      <RiverPicture field={billing.field} opens_on_swimmers={billing.opens_on_swimmers}/>
      if billing.keeps_count { <p class="heat-count">{billing.count}</p> }
      match game.current.stage {
        :ready => <StartBanner billing={billing}/>
        :spoiled => <RerunBanner noun={billing.noun}/>
        :calling => for i, swimmer in game.current.pack().swimmers {
          <LaneButton swimmer={swimmer} index={i} picks_winner={billing.needs_only_winner}/>
        }
        :swimming | :paused | :finished => {}
      }
    </div>
    <Prompt billing={billing}/>
  </section>
  <KeepInView/>
}

view StartBanner(billing: Billing) {
  <div class="banner">
    <p class="eyebrow">{billing.count}</p>
    <h2>{billing.title}</h2>
    if billing.detail is some(detail) { <p>{detail}</p> }
    <button id="start" class="primary" autofocus on.click={game.start()}>
      "Start the {billing.noun}"
    </button>
  </div>
}

view RerunBanner(noun: Str) {
  <div class="banner" role="alert">
    <p class="eyebrow">"No penalty"</p>
    if game.current.is_spoiled_by_pause() {
      <h2>"The finish was cut in two"</h2>
      <p>"You paused right at the finish, so this {noun} doesn't count."</p>
    } else {
      <h2>"A frame was dropped"</h2>
      <p>"The picture stalled right at the finish, so this {noun} doesn't count."</p>
    }
    <button class="primary" autofocus on.click={game.rerun()}>"Rerun the {noun}"</button>
  </div>
}

// This lies over an animal that's standing on the bank.
view LaneButton(swimmer: Swimmer, index: Int, picks_winner: Bool) {
  live place = game.current.place_of(swimmer.animal)

  <button
    class="plain lane"
    style.top="{100.0 * scenery.lane_level(swimmer.lane) / scenery.height}%"
    aria-label="Call {swimmer.animal.label}"
    aria-pressed={if picks_winner { @place == 1 } else { @place is not none }}
    autofocus={index == 0}
    on.click={game.change_call(
      if picks_winner { :pick_winner(swimmer.animal) } else { :pick(swimmer.animal) }
    )}
  >
    <span class="name">{swimmer.animal.label}</span>
    <span class="place">
      if @place is some(place) { "{place}" } else { "?" }
    </span>
  </button>
}

view Prompt(billing: Billing) {
  live is_complete = game.current.can_hand_in()

  <div class="prompt">
    // This is at the other end from "Next pack", out of the way of a double click. It stays after
    // the finish, when it does nothing, so that nothing stirs to draw the judge's eye.
    if game.is_swimming or game.is_paused { <PauseButton/> }
    <p role="status">
      match game.current.stage {
        :ready => "Watch the striped line. Only the nose counts."
        :swimming => "Here comes {billing.arrival}. Eyes on the line!"
        :paused => "Paused"
        :calling if @is_complete => "{billing.question}"
        :calling => "Whose nose touched {ordinal(game.current.called_count() + 1)}? Pick it on the bank."
        :spoiled
          if game.current.is_spoiled_by_pause() => "You can pause before a finish, and lose nothing."
        :spoiled => "If this keeps happening, try closing other tabs or programs."
        :finished => {}
      }
    </p>
    if game.current.stage == :calling {
      // The key gives it the focus again when the judge picks another winner.
      <button
        key={if billing.needs_only_winner { game.current.call.winner() } else { none }}
        class="primary"
        disabled={not @is_complete}
        autofocus={@is_complete}
        on.click={game.hand_in()}
      >
        {billing.hand_in}<Icon name={icons.arrow_right}/>
      </button>
    }
  </div>
}

view PauseButton() {
  <button class="pause" aria-keyshortcuts="P" on.click={game.toggle_pause()}>
    if game.is_paused {
      <Icon name={icons.play}/>"Carry on"
    } else {
      <Icon name={icons.pause}/>"Pause"
    }
  </button>
}
