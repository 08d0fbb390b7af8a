// What a pause can cost the judge, from stopping to carrying on. None of this runs.
import ../playback { Microseconds }
import ../race { Race, is_before_finish }

// The judge pauses, is away for a while, and carries on. Then the screen refreshes.
pub proof fn a_pause_costs_only_a_finish(race: Race, away: Microseconds, gap: Microseconds) {
  require race.stage == :swimming and race.can_toggle_pause()

  spec frame = race.playback.frame
  spec later = after_pause(race, away, gap)

  // The judge misses no frame, and loses no call.
  claim frame <= later.playback.frame <= frame + 1
  claim later.packs == race.packs and later.calls == race.calls

  // A pause before a finish never costs them the race.
  spec is_before = is_before_finish(race.pack(), frame)
  claim if is_before { later.stage == :swimming }

  // Nobody is marked on a finish that they stopped to look at.
  claim if away >= 50_000 and not is_before { later.is_spoiled_by_pause() }
}

// Only the claims above call this. It isn't a spec function, since one can't assume that a refresh
// returns.
fn after_pause(race: Race, away: Microseconds, gap: Microseconds) -> Race {
  var later = race
  later.toggle_pause()
  later.refresh(away)
  later.toggle_pause()
  later.refresh(gap)
  later
}
