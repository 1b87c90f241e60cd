// How far the player has got with each breed.
import ../rules/breed { Breed }
import ../rules/breeds
import ../rules/strays
import ../rules/study { Study }
import ./store

pub fn study_of(breed: Breed) -> Study { store.study_of(breed.id) }

pub fn is_home(breed: Breed) -> Bool { study_of(breed).journey.has_come_home }

// The next breed in the guide whose flock is still out, going back to the top if need be.
pub fn next_breed(current: Breed) -> Breed? {
  later = breeds.all()[(breeds.all().find(current) else 0)..]
  later.first_where(it => not is_home(it)) else breeds.all().first_where(it => not is_home(it))
}

pub fn strays_met() -> List<strays.Number> {
  store.saved_ids().filter_map(id => strays.number_in(id))
}
