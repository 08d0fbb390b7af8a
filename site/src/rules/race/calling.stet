// Calling a pack that has landed, and handing the call in.
part of race

pub type Change = pick(Animal) | pick_winner(Animal) | toggle_tie(Animal) | move(Animal, Size)

// Picking an animal that's already been called takes it back.
pub fn Race.change_call(edit self, change: Change) {
  claim identical(self, Race { ..old self, call: @call })
  claim if change is :pick(animal) and @stage == :calling and not (old @call).has(animal) {
    is_in_pack = @pack().swimmers.any(it => it.animal == animal)
    @call.entries == old @call.entries + if is_in_pack { [Entry { animal }] } else { [] }
  }

  claim if change is :pick_winner(animal) and @stage == :calling {
    if old @call.winner() == animal {
      @call.winner() is none
    } else if @pack().swimmers.any(it => it.animal == animal) {
      @call.winner() == animal and @can_hand_in()
    }
  }

  if @stage != :calling { return }
  match change {
    :pick(animal) if @call.has(animal) => @call.remove(animal)
    :pick(animal) => if @pack().swimmers.any(it => it.animal == animal) { @call.add(animal) }
    :pick_winner(animal) if @call.winner() == animal => @call = Call()
    :pick_winner(animal) => if led_by(animal, @pack()) is some(call) { @call = call }
    :toggle_tie(animal) => @call.toggle_tie(animal)
    :move(animal, index) => @call.move(animal, index)
  }
}

// A heat has only two, so its winner is the whole call. Returns none if it isn't in the pack.
fn led_by(winner: Animal, pack: Pack) -> Call? {
  if not pack.swimmers.any(it => it.animal == winner) { return none }
  var call = Call()
  call.add(winner)
  for swimmer in pack.swimmers { call.add(swimmer.animal) }
  call
}

pub fn Race.called_count(self) -> Int { @calls.sum(call => call.entries.size) + @call.entries.size }

// The place that the judge has given an animal so far, out of the twelve.
pub fn Race.place_of(self, animal: Animal) -> Int? {
  claim every i, call in @calls + [@call] {
    if call.place_of(animal) is some(place) and @calls[..i].all(it => not it.has(animal)) {
      result == some(@calls[..i].sum(it => it.entries.size) + place)
    }
  }

  var ahead = 0
  for call in @calls {
    if call.place_of(animal) is some(place) { return ahead + place }
    ahead += call.entries.size
  }

  ahead + (try @call.place_of(animal))
}

pub fn Race.can_hand_in(self) -> Bool { @stage == :calling and places_everyone(@call, @pack()) }

pub fn Race.hand_in(edit self) {
  claim if old @stage != :calling { identical(self, old self) }
  claim if old @can_hand_in() {
    @calls == old @calls + [old @call] and @call.entries.is_empty()
  } else {
    identical(self, old self)
  }

  if not @can_hand_in() { return }
  @calls.push(replace(edit @call, Call()))
  @stage = if @calls.size == @packs.size { :finished } else { :swimming }
}

pub fn places_everyone(call: Call, pack: Pack) -> Bool {
  pack.swimmers.all(swimmer => call.has(swimmer.animal))
}

pub spec fn keeps_to(call: Call, pack: Pack) -> Bool {
  every entry in call.entries {
    any swimmer in pack.swimmers { swimmer.animal == entry.animal }
  }
}
