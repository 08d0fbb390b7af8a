// The river, and the controls for watching and calling a race or a heat on it.
import icons { Icon }
import ../art/scenery
import ../game
import ../rules/bias { Cue }
import ../rules/inquiry { heat_count }
import ../rules/lineup { rounds }
import ../rules/swimmer { Swimmer }
import ../words { frames, ordinal }
import ./in_view { KeepInView }
import ./river_picture { RiverPicture }

// This is none unless it's an inquiry's heat that's on the river.
live heat_number = game.inquiry.map(held => held.handed_in() + 1)
live is_heat = @heat_number is not none

pub view Course() {
  <section id="course" class="course" aria-label="The race">
    <div id="river" class="river">
      <RiverPicture
        field={if @is_heat { "Two" } else { "Twelve" }}
        opens_on_swimmers={not @is_heat}
      />
      if @heat_number is some(number) { <p class="heat-count">"Heat {number} of {heat_count}"</p> }
      match game.current.stage {
        :ready => if game.inquiry is some(held) {
          <HeatBanner cue={held.cue}/>
        } else {
          <StartBanner/>
        }
        :spoiled => <RerunBanner/>
        :calling => for i, swimmer in game.current.pack().swimmers {
          <LaneButton swimmer={swimmer} index={i}/>
        }
        :swimming | :paused | :finished => {}
      }
    </div>
    <Prompt/>
  </section>
  <KeepInView/>
}

view StartBanner() {
  round = game.judged.next_round() else return

  <div class="banner">
    <p class="eyebrow">"Race {game.judged.scorecards.size + 1} of {rounds.size}"</p>
    <h2>{round.title}</h2>
    <p>
      "They come in packs of {round.pack_size}, with {frames(round.gap)} between noses."
      if round.has_ties { " Some may tie." }
    </p>
    <button class="primary" autofocus on.click={game.start()}>"Start the race"</button>
  </div>
}

view HeatBanner(cue: Cue) {
  number = @heat_number else return

  <div class="banner">
    <p class="eyebrow">"Heat {number} of {heat_count}"</p>
    <h2>{words.matchup(cue)}</h2>
    <button id="inquiry" class="primary" autofocus on.click={game.start()}>"Start the heat"</button>
  </div>
}

view RerunBanner() {
  lost = if @is_heat { "heat" } else { "race" }

  <div class="banner" role="alert">
    <p class="eyebrow">"No penalty"</p>
    if game.current.is_spoiled_by_pause() {
      <h2>"The finish was cut in two"</h2>
      <p>"You paused right at the finish, so this {lost} doesn't count."</p>
    } else {
      <h2>"A frame was dropped"</h2>
      <p>"The picture stalled right at the finish, so this {lost} doesn't count."</p>
    }
    <button class="primary" autofocus on.click={game.rerun()}>"Rerun the {lost}"</button>
  </div>
}

// This lies over an animal that's standing on the bank.
view LaneButton(swimmer: Swimmer, index: Int) {
  live place = game.current.place_of(swimmer.animal)

  <button
    class="plain lane"
    style.top="{100.0 * scenery.lane_level(swimmer.lane) / scenery.height}%"
    aria-label="Call {swimmer.animal.label}"
    aria-pressed={if @is_heat { @place == 1 } else { @place is not none }}
    autofocus={index == 0}
    on.click={game.change_call(
      if @is_heat { :pick_winner(swimmer.animal) } else { :pick(swimmer.animal) }
    )}
  >
    <span class="name">{swimmer.animal.label}</span>
    <span class="place">
      if @place is some(place) { "{place}" } else { "?" }
    </span>
  </button>
}

view Prompt() {
  live pack_count = game.current.packs.size
  live pack_number = game.current.calls.size + 1
  live is_complete = game.current.can_hand_in()
  live may_tie = game.judged.next_round()?.has_ties == true

  <div class="prompt">
    // This is at the other end from "Next pack", out of the way of a double click. It stays after
    // the finish, when it does nothing, so that nothing stirs to draw the judge's eye.
    if game.current.stage is :swimming | :paused { <PauseButton/> }
    <p role="status">
      match game.current.stage {
        :ready => "Watch the striped line. Only the nose counts."
        :swimming if @heat_number is some(number) => "Here comes heat {number}. Eyes on the line!"
        :swimming => "Here comes pack {@pack_number} of {@pack_count}. Eyes on the line!"
        :paused => "Paused"
        :calling if @is_complete and @is_heat => "Happy with that winner?"
        :calling if @is_complete and @may_tie => "Happy with that order? Mark any tie on your card."
        :calling if @is_complete => "Happy with that order?"
        :calling => "Whose nose touched {ordinal(game.current.called_count() + 1)}? Pick it on the bank."
        :spoiled
          if game.current.is_spoiled_by_pause() => "You can pause before a finish, and lose nothing."
        :spoiled => "If this keeps happening, try closing other tabs or programs."
        :finished => {}
      }
    </p>
    if game.current.stage == :calling {
      // The key gives it the focus again when a heat's pick is changed.
      <button
        key={if @is_heat { game.current.call.winner() } else { none }}
        class="primary"
        disabled={not @is_complete}
        autofocus={@is_complete}
        on.click={game.hand_in()}
      >
        match @heat_number {
          some(number) => if number < heat_count { "Next heat" } else { "Hear the finding" }
          none => if @pack_number < @pack_count { "Next pack" } else { "Develop the photo" }
        }
        <Icon name={icons.arrow_right}/>
      </button>
    }
  </div>
}

view PauseButton() {
  <button class="pause" aria-keyshortcuts="P" on.click={game.toggle_pause()}>
    if game.is_paused {
      <Icon name={icons.play}/>"Carry on"
    } else {
      <Icon name={icons.pause}/>"Pause"
    }
  </button>
}
