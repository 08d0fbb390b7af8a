// The judge's call of one pack: an order, in which neighbors may be tied.
import ./animals { Animal }

// `is_tied` joins an animal to the one above it.
pub data Entry { key animal: Animal, is_tied: Bool = false }

pub type Call { pub readonly entries: List<Entry> = [] }
  // No animal is called twice.
  claim every later in 0..@entries.size {
    every earlier in 0..later { @entries[earlier].animal != @entries[later].animal }
  }
  // The first has nobody above it to tie with.
  claim @entries.is_empty() or not @entries[0].is_tied

pub fn Call.new() -> Call { Call {} }

pub fn Call.has(self, animal: Animal) -> Bool { @entries.any(entry => entry.animal == animal) }

pub fn Call.winner(self) -> Animal? { @entries.first()?.animal }

// The animal's place within its pack, counted as the true places are: 1, 2, 2, 4.
pub fn Call.place_of(self, animal: Animal) -> Int? {
  claim (result is not none) == @has(animal)
  claim every i, entry in @entries {
    if entry.animal == animal { result == place_at(@entries, i) }
  }

  var index = try @index_of(animal)
  while @entries[index].is_tied { index -= 1 }
  index + 1
}

spec fn place_at(entries: [Entry], i: Int) -> Int {
  if 0 < i < entries.size and entries[i].is_tied { place_at(entries, i - 1) } else { i + 1 }
}

pub fn Call.add(edit self, animal: Animal) {
  claim if old @has(animal) {
    identical(self, old self)
  } else {
    @entries == old @entries + [Entry { animal }]
  }

  if not @has(animal) { @entries.push(Entry { animal }) }
}

pub fn Call.remove(edit self, animal: Animal) {
  claim not @has(animal)

  index = @index_of(animal) else return
  removed = @entries.remove(index)

  // The one below mustn't be left tied with an animal that the judge put ahead of it.
  if index < @entries.size and not removed.is_tied { @entries[index].is_tied = false }
}

// The animal leaves any tie that it was in, and parts any tie that it lands inside.
pub fn Call.move(edit self, animal: Animal, index: Size) {
  if not @has(animal) { return }
  @remove(animal)
  if index < @entries.size { @entries[index].is_tied = false }
  @entries.insert(min(index, @entries.size), Entry { animal })
}

pub fn Call.toggle_tie(edit self, animal: Animal) {
  index = @index_of(animal) else return
  if index > 0 { @entries[index].is_tied = not @entries[index].is_tied }
}

fn Call.index_of(self, animal: Animal) -> Size? {
  @entries.find_where(entry => entry.animal == animal)
}
