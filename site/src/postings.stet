// The postings that a history is checked against. They're kept in the browser between visits.
import json { Json }
import storage
import ./rules/requirement { Requirement }

data Saved { postings: List<Requirement> } where postings.size > 0
Saved is Json

const samples: List<Requirement> = [
  Requirement { months: 36, specialties: [:icu] },
  Requirement { months: 12, specialties: [:med_surg, :telemetry] },
  Requirement { months: 24, specialties: [:emergency] },
]

live store = storage.slot("postings", Saved { postings: samples })
var chosen = 0

pub live all = @store.value.postings

// Another tab may have removed the one that was chosen.
pub live selected = min(@chosen, @all.size - 1)
pub live current = @all[@selected]

pub fn select(index: Int) { @chosen = index }

pub fn replace_current(requirement: Requirement) {
  index = @selected
  @store.change(saved => if index < saved.postings.size {
    saved.postings[index] = copy requirement
  })
}

pub fn add(requirement: Requirement) {
  @chosen = @store.change(saved => {
    saved.postings.push(copy requirement)
    saved.postings.size - 1
  })
}

// The last posting stays.
pub fn remove_current() {
  index = @selected
  @store.change(saved => if 1 < saved.postings.size and index < saved.postings.size {
    saved.postings.remove(index)
  })
}
