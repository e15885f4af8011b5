// The model is never shown an event. It works each one out by asking these questions, each with the
// chance of a yes. The encoder answers from the event and stores its answers, and the decoder
// answers from the file, so both run the same model on the same knowledge.
//
// To prove that they stay in step, each function that asks questions has a `replay`: a spec
// function that takes the answers from a tape. It claims to do just what its replay does, for any
// file that its witness's answers agree with. That holds for the encoder and the decoder alike.
// A change to the questions has to be made in both. Keep each replay's claim about its result,
// however obvious, since the prover needs one to use a replay that calls ordinary code.
import ./performance { Event, Pedal, Time }
import ./place
import ./range_coder { Chance, Tape }
import ./role { Role }

pub type Question =
  | is_move
  | is_extra
  | note_among(place.NoteSet)
  | key_is(Int)
  | pedal_is(Pedal)
  | depth_is(Int)
  | at_least(Quantity, Int)

// A number that an event may have. One that it lacks, such as an extra's note, counts as -1.
pub type Quantity = note | key | delay_after(Time) | strength | hold | depth

pub fn Quantity.value(self, event: Event, role: Role) -> Int {
  match self {
    :note => if role is :note(note) { note } else { -1 }
    :key => if event is :press(press) { press.key } else { -1 }
    :delay_after(time) => event.time() - time
    :strength => if event is :press(press) { press.strength } else { -1 }
    :hold => if event is :press(press) { press.hold() } else { -1 }
    :depth => if event is :move(move) { move.depth } else { -1 }
  }
}

pub fn Question.answer(self, event: Event, role: Role) -> Bool {
  match self {
    :is_move => event is :move(_)
    :is_extra => role is :extra
    :note_among(notes) => role is :note(note) and notes.contains(note)
    :key_is(key) => event is :press(press) and press.key == key
    :pedal_is(pedal) => event is :move(move) and move.pedal == pedal
    :depth_is(depth) => event is :move(move) and move.depth == depth
    :at_least(quantity, least) => quantity.value(event, role) >= least
  }
}

// Whoever answers the model's questions.
pub trait Witness {
  ask(edit self, question: Question, chance: Chance) -> Bool
    claim @seen() == (old self).seen()
    claim if @seen() is some((event, role)) { result == question.answer(event, role) }
    claim every file: [u8] {
      if @tape(file) is some(rest) {
        (old self).tape(file) is some(tape) and identical((result, rest), tape.answer(chance))
      }
    }

  // The event that it answers truly about, if it has one.
  spec seen(self) -> (Event, Role)? { none }

  // How far its answers have got in `file`, or none if they aren't that file's.
  spec tape(self, _file: [u8]) -> Tape? { none }
}

// Answers from an event, and stores the answers.
pub data Writer { encoder: range_coder.Encoder, event: Event, role: Role }

pub Writer is Witness {
  fn ask(edit self, question: Question, chance: Chance) -> Bool {
    answer = question.answer(@event, @role)
    @encoder.put(chance, answer)
    answer
  }

  spec fn seen(self) -> (Event, Role)? { (@event, @role) }
  spec fn tape(self, file: [u8]) -> Tape? { @encoder.tape(file) }
}

// Gives the answers that were stored.
pub data Reader { decoder: range_coder.Decoder }

pub Reader is Witness {
  fn ask(edit self, _question: Question, chance: Chance) -> Bool { @decoder.get(chance) }

  spec fn tape(self, file: [u8]) -> Tape? { @decoder.tape(file) }
}
