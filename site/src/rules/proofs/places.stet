// The places on the judge's card, from one pack to the next. None of this runs.
import ../call { Call }
import ../pack { Pack }
import ../race { Race, keeps_to, places_everyone }
import ../swimmer { Swimmer }

// The place that's shown for an animal is its place in its pack, after all of the earlier packs.
pub proof fn places_carry_on(race: Race, i: Size, swimmer: Swimmer) {
  require has_no_repeats(race.packs)
  require i < race.calls.size and race.packs[i].swimmers.has(swimmer)
  claim race.calls[i].place_of(swimmer.animal) is some(place)
    and race.place_of(swimmer.animal) == some(race.packs[..i].sum(it => it.swimmers.size) + place)

  prove every j in 0..i { race.calls[j].entries.size == race.packs[j].swimmers.size } by {
    call_fits_pack(race.calls[j], race.packs[j])
  }
}

// No animal swims twice.
pub spec fn has_no_repeats(packs: [Pack]) -> Bool {
  every i, pack in packs {
    pack.swimmers.all_distinct(it => it.animal) and every j in 0..i {
      every a in packs[j].swimmers {
        every b in pack.swimmers { a.animal != b.animal }
      }
    }
  }
}

proof fn call_fits_pack(call: Call, pack: Pack) {
  require places_everyone(call, pack) and keeps_to(call, pack)
  require pack.swimmers.all_distinct(it => it.animal)
  claim call.entries.size == pack.swimmers.size

  pigeonhole(call.entries, it => it.animal, pack.swimmers.map(it => it.animal))
  pigeonhole(pack.swimmers, it => it.animal, call.entries.map(it => it.animal))
}
