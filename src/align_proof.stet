// Why no note is matched twice in one pass. Each reading follows from its parent by a fair
// transition, the trail leads back along such transitions, and only a repeat or a leap makes a note
// playable again.
part of align

// Whether giving the next press this role is a fair way to get from one place to the other.
spec fn follows(score: Score, upcoming: [Press], from: Place, role: Role, to: Place) -> Bool {
  :note(note) = role else return to == from
  press = upcoming.first() else return false
  chord = score.chord_of.get(note) else return false
  may_stand_for(score, press, note)
    and 0 <= to.chord - chord <= 3
    and not to.awaits(score, note)
    and ((from.awaits(score, note) and from.includes(score, to))
      or (place.just_before(chord).includes(score, to)
        and (place.has_repeat(score, from.chord, chord)
          or landmarks.opens_passage(score, chord, upcoming))))
}

spec fn all_follow(
  score: Score,
  upcoming: [Press],
  parents: [Reading],
  readings: [Reading],
) -> Bool {
  readings.size <= beam_width and every reading in readings {
    reading.parent < parents.size
      and reading.place.is_in(score)
      and follows(score, upcoming, parents[reading.parent].place, reading.role, reading.place)
  }
}

spec fn is_recorded(trail: [(Role, Size)], round: Int, readings: [Reading]) -> Bool {
  every rank, reading in readings {
    trail.get(round * beam_width + rank) == (reading.role, reading.parent)
  }
}

// Whether each press in `first..end` follows from the place before it.
spec fn is_route(
  score: Score,
  presses: [Press],
  roles: [Role],
  places: [Place],
  first: Int,
  end: Int,
) -> Bool {
  roles.size == presses.size
    and places.size == presses.size + 1
    and 0 <= first
    and end <= presses.size
    and every at in first..end {
      follows(score, presses[at..], places[at], roles[at], places[at + 1])
    }
}

proof fn route_is_fair(score: Score, presses: [Press], roles: [Role], places: [Place]) {
  require is_route(score, presses, roles, places, 0, presses.size), places[0].chord == -1
  claim every at, role in roles {
    if role is :note(note) { may_stand_for(score, presses[at], note) }
  }

  claim every later in 0..roles.size {
    every earlier in 0..later {
      if roles[earlier] is :note(note) and roles[earlier] == roles[later] {
        any at in earlier + 1..=later { goes_back_for(score, presses, roles, at, note) }
      }
    }
  } by {
    if roles[earlier] is :note(note) {
      stays_played(score, presses, roles, places, note, earlier, later)
      goes_on_or_goes_back(score, presses, roles, places, note, later)
    }
  }
}

proof fn stays_played(
  score: Score,
  presses: [Press],
  roles: [Role],
  places: [Place],
  note: Size,
  matched: Int,
  later: Int,
) {
  require is_route(score, presses, roles, places, 0, presses.size), places[0].chord == -1
  require 0 <= matched < later <= roles.size, roles[matched] == :note(note)
  decreases later
  claim not places[later].awaits(score, note)
    or any at in matched + 1..later { goes_back_for(score, presses, roles, at, note) }

  if later > matched + 1 {
    stays_played(score, presses, roles, places, note, matched, later - 1)
    goes_on_or_goes_back(score, presses, roles, places, note, later - 1)
  }
}

proof fn goes_on_or_goes_back(
  score: Score,
  presses: [Press],
  roles: [Role],
  places: [Place],
  note: Size,
  at: Int,
) {
  require is_route(score, presses, roles, places, 0, presses.size), places[0].chord == -1
  require 0 <= at < roles.size
  claim if roles[at] == :note(note) or places[at + 1].awaits(score, note) {
    places[at].awaits(score, note) or goes_back_for(score, presses, roles, at, note)
  }

  is_near_last_match(score, presses, roles, places, at)
}

proof fn is_near_last_match(
  score: Score,
  presses: [Press],
  roles: [Role],
  places: [Place],
  at: Int,
) {
  require is_route(score, presses, roles, places, 0, presses.size), places[0].chord == -1
  require 0 <= at <= roles.size
  decreases at
  claim if last_matched_chord(score, roles, at) is some(last) {
    0 <= places[at].chord - last <= 3
  } else {
    places[at].chord == -1
  }

  if at > 0 { is_near_last_match(score, presses, roles, places, at - 1) }
}
