// Follows a take that may play only some of the score's voices, as if the others weren't written.
import ./align
import ./performance { Event, Press, presses_of }
import ./role { Role }
import ./score { Score, voice_count }
import ./scout

// A file has to name the voices, so they aren't left out for the sake of a missed note or two.
const min_saving = 7.0

// A whole passage may happen to fit voices that aren't played.
const chance_matches = 6

// If it has `voices`, its roles name the notes of a score of just those.
pub data Following { voices: List<u8>?, roles: List<Role> }

pub fn follow(score: Score, presses: [Press]) -> Following {
  // The roles are the aligner's, so all that it claims holds of them.
  claim if result.voices is some(voices) {
    voices.size < voice_count and result.roles == align.align(score.only(voices), presses).roles
  } else {
    result.roles == align.align(score, presses).roles
  }

  whole = align.align(score, presses)
  matched = right_keys(score, presses, whole.roles)
  if not covers_every_voice(score, matched)
      and scout.voices_played(score, presses) is some(voices) {
    played = score.only(voices)
    alone = align.align(played, presses)

    // The other hand may join in for a while, so it's only given up if as much is gained.
    kept = voices.sum(voice => matched[voice])
    gained = right_keys(played, presses, alone.roles).sum() - kept
    given_up = matched.sum() - kept
    if alone.cost + min_saving < whole.cost and given_up <= max(gained, chance_matches) {
      return Following { voices, roles: alone.roles }
    }
  }

  Following { voices: none, roles: whole.roles }
}

// Follows the presses as if the moves weren't there, and gives a role for each event. A move
// matches no note, so it has an extra's.
pub fn follow_events(score: Score, events: [Event]) -> Following {
  spec dry = follow(score, presses_of(events))
  claim result.voices == dry.voices and result.roles.size == events.size
  claim every at, role in result.roles { role == role_at(events, dry.roles, at) }

  following = follow(score, presses_of(events))
  var roles = List<Role>(), pressed = 0
  for at, event in events {
    invariant roles.size == at and pressed == presses_of(events[..at]).size
    invariant every done, role in roles { role == role_at(events, following.roles, done) }

    if event is :press(_) {
      roles.push(following.roles[pressed])
      pressed += 1
    } else {
      roles.push(:extra)
    }
  }

  Following { voices: following.voices, roles }
}

// The role of an event, given those of just the presses.
spec fn role_at(events: [Event], roles: [Role], at: Int) -> Role? {
  if (try events.get(at)) is :press(_) {
    roles.get(presses_of(events[..at]).size)
  } else {
    Role.extra
  }
}

// For each voice, how many presses are matched to one of its notes on their own key.
fn right_keys(score: Score, presses: [Press], roles: [Role]) -> [Int; voice_count] {
  var counts = [0; voice_count]
  for at, role in roles {
    :note(note) = role else continue
    written = score.notes[note]
    if written.key == presses[at].key { counts[written.voice] += 1 }
  }

  counts
}

// Whether each voice has a match for most of its notes, so that there's no need to scout.
fn covers_every_voice(score: Score, matched: [Int; voice_count]) -> Bool {
  var written = [0; voice_count]
  for at, note in score.notes {
    if not score.is_doubling(at) { written[note.voice] += 1 }
  }

  every voice in 0..voice_count { 2 * matched[voice] >= written[voice] }
}

// Its roles, as notes of the whole score. Where voices share a note, the first press is given to
// the lowest-numbered of them all, as it is when none is left out.
pub fn Following.roles_in(self, score: Score) -> List<Role> {
  played = score.only(@voices else return @roles)
  @roles.map(role => {
    :note(note) = role else return Role.extra
    written = played.notes[note]
    Role.note(score.first_like(written) + note - played.first_like(written))
  })
}
