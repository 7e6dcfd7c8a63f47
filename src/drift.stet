// Tells when a link still works, but no longer reaches the wording that it led to. A heading or a
// title that was kept isn't enough here, since other writing often takes it over.
import ./tree { Place }
import ./wording { Percent }

// The portions of the old wording that a place needs, for that to have moved or remained there.
pub const moved_portion = 80
const remaining_portion = 20

// How much of an earlier page's or section's wording is in a current place. `own` leaves out the
// section's subsections, unless it has nothing else.
pub data Sighting {
  place: Place,
  own: Percent,
  whole: Percent,
  is_version: Bool,  // it has the same heading, or is mostly that wording
  may_be_home: Bool = true,
}

// Where the wording of an earlier page or section is now.
pub type Trail {
  pub readonly new_homes: List<Place> = [],  // each has nearly all of it
  keepers: Set<Place> = Set(),               // each has enough of it for a link to stay there
  versions: List<Place> = [],                // the keepers that didn't just take it in
  lives_on: Bool,                            // there's some other sign of it than its wording
}

// A link leads both to the text right under its heading and to the whole section, so either counts.
// But if the two moved together, an opening that's like the old one doesn't make up for the rest.
pub fn follow(sightings: [Sighting], lives_on: Bool) -> Trail {
  is_intact = sightings.any(each => each.may_be_home and min(each.own, each.whole) >= moved_portion)
  var trail = Trail { lives_on }
  for each in sightings {
    portion = if is_intact { each.whole } else { max(each.own, each.whole) }
    if portion < remaining_portion { continue }
    trail.keepers.add(each.place)
    if each.is_version { trail.versions.push(each.place) }
    if portion >= moved_portion and each.may_be_home { trail.new_homes.push(each.place) }
  }

  trail
}

pub fn Trail.has_left(self, here: Place) -> Bool {
  not @new_homes.is_empty() and not @keepers.has(here)
}

pub fn Trail.is_gone(self) -> Bool { @keepers.is_empty() and not @lives_on }

// Returns the place that's clearly this page or section now, given the one with the best score.
pub fn Trail.successor(self, winner: Place?) -> Place? {
  if winner is some(place) and @versions.has(place) { return place }
  if @new_homes is [home] and @versions.has(home) { home } else { none }
}
