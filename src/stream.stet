// The coded file. It's cut into blocks, so that each can be checked and played as soon as it
// arrives. An event is a press or a pedal move, and numbers are little-endian.
//
//   4 bytes   "RUB" and the format's version, which is 1 or 2 for a take with no moves, or 3 or 4
//   16 bytes  the score's fingerprint
//   and in versions 2 and 4, which are for a take that leaves out some voices:
//     1 byte    v
//     v bytes   the voices that are played. The model is given a score of just these.
//   and for each block:
//     4 bytes   how many events it has, in the low 11 bits, and n in the rest
//     n bytes   the range-coded answers to the model's questions about them
//     4 bytes   a CRC-32 of all that came before, apart from checksums, and of the decoded events
//
// A block that isn't full is the last, and may be empty. The model carries on from block to block.
import crc
import ./model { Model }
import ./performance { Event, is_in_time_order }
import ./question { Reader, Writer }
import ./range_coder { Tape }
import ./role { Role }
import ./score { Score, fingerprint_size, voice_count }
import ./voices { follow_events }

part stream_format

const magic = "RUB"
const fingerprint_end = 4 + fingerprint_size

table Version        | number: u8 | has_moves: Bool | names_voices: Bool {
  presses            | 1          | false           | false
  presses_and_voices | 2          | false           | true
  moves              | 3          | true            | false
  moves_and_voices   | 4          | true            | true
}

// A take is written in the earliest version that can hold it, so that earlier builds can read it.
fn version_for(has_moves: Bool, names_voices: Bool) -> Version {
  Version.all.first_where(row => row.has_moves == has_moves and row.names_voices == names_voices)
    else panic("there's a version for each kind of take")
}

fn version_numbered(number: u8) -> Version? { Version.all.first_where(row => row.number == number) }

// In a checksum, the pedals are numbered after the keys.
const first_pedal_code = 128

// The first block is short so that playback starts early, and the rest are long to save space.
const first_block_events = 64
const block_events = 1024

// This leaves a block 2 KB for each event, and the wildest one takes a few hundred questions.
const count_bits = 11

pub table Refusal | message: Str {
  not_coded       | "this isn't a coded performance"
  other_version   | "this was coded in another version of the format"
  different_score | "this was coded against a different score"
  damaged         | "the coded performance is damaged"
  cut_short       | "the coded performance is cut short"
  trailing_bytes  | "there's more data after the end of the coded performance"
}

// Aligns and codes a performance.
pub fn encode(score: Score, events: [Event]) -> List<u8> {
  require is_in_time_order(events)
  claim reads_back(score, result, events)
  claim events_in(score, result) == events
  claim names_score(result, score)
  claim has_moves_in(result) == not are_presses(events)

  following = follow_events(score, events)
  coded = write_file(score, following.voices, events, following.roles)

  // The proof doesn't rest on this. But the original may be thrown away on the strength of this
  // file, and a proof can't rule out a fault in the machine.
  if not reads_back(score, coded, events) { panic("the coded performance doesn't read back") }
  coded
}

fn reads_back(score: Score, coded: [u8], events: [Event]) -> Bool {
  decoded = decode(score, coded) catch _ { return false }
  decoded == events
}

spec fn names_score(coded: [u8], score: Score) -> Bool {
  coded.size >= 20 and coded[4..20] == score.fingerprint[..]
}

// Every event comes back exactly, whichever voices and notes the presses are said to play.
fn write_file(score: Score, voices: List<u8>?, events: [Event], roles: [Role]) -> List<u8> {
  proved require if voices is some(played) {
    played.size < voice_count and can_be_coded(score.only(played), 0, events, roles)
  } else {
    can_be_coded(score, 0, events, roles)
  }

  claim events_in(score, result) == events
  claim if decode(score, result) returns decoded { decoded == events }
  claim names_score(result, score)
  claim has_moves_in(result) == not are_presses(events)

  has_moves = events.any(event => event is :move(_))
  version = version_for(has_moves, voices is not none)
  var header = concat([magic.bytes, [version.number], score.fingerprint])
  played = voices else return write_blocks(header, score, has_moves, events, roles)
  header.push(u8(played.size))
  header.extend(played)
  write_blocks(header, score.only(played), has_moves, events, roles)
}

// Returns the header with the blocks after it.
fn write_blocks(
  header: [u8],
  score: Score,
  has_moves: Bool,
  events: [Event],
  roles: [Role],
) -> List<u8> {
  proved require can_be_coded(score, 0, events, roles) and (has_moves or are_presses(events))
  claim header.is_prefix_of(result)
    and events_after_header(score, has_moves, header.size, result) == events

  var coded = copy header
  var model = Model(score, has_moves), checksum = crc.crc32(0, coded)
  var first = 0, capacity = first_block_events
  loop {
    invariant model.has_moves == has_moves
    invariant first == events.size or model.now <= events[first].time()

    // Any file that goes on to hold the remaining events holds them all.
    invariant every file: [u8] {
      if coded.is_prefix_of(file)
          and events_in_blocks(score, model, checksum, capacity, file[coded.size..])
            == events[first..] {
        events_after_header(score, has_moves, header.size, file) == events
      }
    }

    end = min(first + capacity, events.size)
    spec (model_before, checksum_before) = (model, checksum)
    block = write_block(edit model, edit checksum, score, events[first..end], roles[first..end])
    coded.extend(block)
    prove every file: [u8] {
      if coded.is_prefix_of(file)
          and events_after(score, model, checksum, end - first < capacity, file[coded.size..])
            == events[end..] {
        events_after_header(score, has_moves, header.size, file) == events
      }
    } by {
      block_comes_first(score, model_before, checksum_before, capacity, block, file[coded.size..])
    }

    if end - first < capacity { return coded }
    first = end
    capacity = block_events
  }
}

// The events are in order from `now` on, and each has a role that the score allows.
spec fn can_be_coded(score: Score, now: Int, events: [Event], roles: [Role]) -> Bool {
  roles.size == events.size and every at, event in events {
    roles[at].is_in(score) and event.time() >= if at == 0 { now } else { events[at - 1].time() }
  }
}

spec fn are_presses(events: [Event]) -> Bool {
  every event in events { event is :press(_) }
}

fn write_block(
  edit model: Model,
  edit checksum: u32,
  score: Score,
  events: [Event],
  roles: [Role],
) -> List<u8> {
  proved require model.is_for(score) and can_be_coded(score, model.now, events, roles)
  proved require model.has_moves or are_presses(events)
  proved require events.size <= block_events
  claim model.is_for(score) and model.has_moves == old model.has_moves
  claim if events.last() is some(last) { model.now == last.time() }
  claim block_sizes(result) == (events.size, result.size)
  claim identical(
    replay_block(score, old model, old checksum, events.size, result),
    some((model, checksum, events)),
  )

  answers = write_answers(edit model, score, events, roles)
  var block = List<u8>()
  block.put_le32(u32(answers.size * (1 << count_bits) + events.size))
  block.extend(answers)
  checksum = checksum_after(checksum, block, events)
  block.put_le32(checksum)
  block
}

fn write_answers(edit model: Model, score: Score, events: [Event], roles: [Role]) -> List<u8> {
  proved require model.is_for(score) and can_be_coded(score, model.now, events, roles)
  proved require model.has_moves or are_presses(events)
  claim model.is_for(score) and model.has_moves == old model.has_moves
  claim if events.last() is some(last) { model.now == last.time() }
  claim identical(
    model,
    replay_events(score, old model, events.size, range_coder.tape_of(result)).0,
  )
  claim events == replay_events(score, old model, events.size, range_coder.tape_of(result)).1

  var encoder = range_coder.Encoder()
  for at, event in events {
    invariant model.now == if at == 0 { old model.now } else { events[at - 1].time() }
    invariant every file: [u8] {
      if encoder.tape(file) is some(rest) {
        identical(
          (model, events[..at], rest),
          replay_events(score, old model, at, range_coder.tape_of(file)),
        )
      }
    }

    var writer = Writer { encoder, event, role: roles[at] }
    _ = model.next(score, edit writer)
    encoder = take writer.encoder
  }

  encoder.finish()
}

// It covers the events too, so a decoder whose model has somehow drifted can't play wrong notes.
fn checksum_after(checksum: u32, block: [u8], events: [Event]) -> u32 {
  claim result == checksum_of(checksum, block, events)

  var fields = List<u8>()
  for at, event in events {
    invariant fields == events[..at].flat_map(fields_of)

    put_fields(edit fields, event)
  }

  crc.crc32(crc.crc32(checksum, block), fields)
}

fn put_fields(edit fields: List<u8>, event: Event) {
  claim fields == old fields + fields_of(event)

  match event {
    :press(press) => {
      fields.put_le64(u64(press.time))
      fields.push(u8(press.key))
      fields.put_le16(u16(press.strength))
      fields.put_le64(u64(press.release))
    }
    :move(move) => {
      fields.put_le64(u64(move.time))
      fields.push(u8(first_pedal_code + Int(move.pedal)))
      fields.push(u8(move.depth))
    }
  }
}

pub fn decode(score: Score, coded: [u8]) -> List<Event> fails Refusal {
  claim if succeeds { events_in(score, coded) == result } else { events_in(score, coded) is none }

  var decoder = Decoder(score), events = List<Event>()
  decoder.add(coded)
  while decoder.next_block() is some(block) {
    invariant events_in(score, coded) == followed_by(events, decoder.events_to_come([]))

    events.extend(block)
  }

  decoder.finish()
  events
}

type Stage = header | first_block | later_block | done

// Decodes a file as its bytes arrive.
pub type Decoder {
  score: read Score,
  played: Score? = none,  // just the voices that the header names, if it names any
  model: Model,
  stage: Stage = :header,
  checksum: u32 = 0,
  input: List<u8> = [],
  used: Size = 0,  // bytes of `input`
}
  claim @used <= @input.size and (@stage is not :header or @used == 0)
  claim @model.is_for(@played else @score)
  claim if @stage is :header { @played is none and identical(@model, Model(@score, false)) }

pub fn Decoder.new(score: Score) -> Decoder {
  claim every file: [u8] { result.events_to_come(file) == events_in(score, file) }

  Decoder { score, model: Model(score, false) }
}

// What it has yet to give out, if `more` is all the bytes that it's yet to be given.
pub spec fn Decoder.events_to_come(self, more: [u8]) -> [Event]? {
  rest = @input[@used..] + more
  score = @played else @score
  match @stage {
    :header => events_in(@score, rest)
    :first_block => events_in_blocks(score, @model, @checksum, first_block_events, rest)
    :later_block => events_in_blocks(score, @model, @checksum, block_events, rest)
    :done => if rest.is_empty() { some([]) } else { none }
  }
}

pub spec fn followed_by(events: [Event], rest: [Event]?) -> [Event]? { events + (try rest) }

pub fn Decoder.add(edit self, bytes: [u8]) {
  claim every more: [u8] {
    @events_to_come(more) == (old self).events_to_come(bytes + more)
  }

  @input.remove_range(0, @used)
  @used = 0
  @input.extend(bytes)
}

// Returns the events of the next block, or none if the bytes so far don't complete another.
pub fn Decoder.next_block(edit self) -> List<Event>? fails Refusal {
  // No bytes can crash it or hang it. `get` counts the bytes that it has passed, and that count
  // isn't proved to stay below 2^63.
  claim never panics except [range_coder.Decoder.get]
  claim terminates

  // Against a different score, it never gets past the header.
  claim if old @stage is :header and not names_score(old @input, @score) {
    @stage is :header and (fails or result is none)
  }

  // Events are only given out if the checksum that ends their block is right for them.
  claim if succeeds and result is some(events) {
    is_first = old @stage is :header
    start = if is_first { header_size(old @input) } else { old @used }
    before = if is_first { crc.crc32_of(0, @input.first_items(start)) } else { old @checksum }
    @input == old @input
      and start + 8 <= @used <= @input.size
      and @checksum == checksum_of(before, @input[start..@used - 4], events)
      and @input.le32(@used - 4) == @checksum
  }

  // If it says that the file has no moves, it gives out none.
  claim if succeeds and result is some(events) { @has_moves() or are_presses(events) }

  // It never holds back a block that has arrived, so playback needn't wait for the rest.
  claim if succeeds and result is none and @stage is not :done {
    rest = @input[@used..]
    if @stage is :header {
      rest.size < header_size(rest)
    } else {
      not (block_sizes(rest) is some((_, size)) and size <= rest.size)
    }
  }

  // It gives out what the file holds, and refuses only a file that no more bytes could make sound.
  claim every more: [u8] {
    if succeeds {
      (old self).events_to_come(more) == followed_by(result else [], @events_to_come(more))
    } else {
      (old self).events_to_come(more) is none
    }
  }

  claim if succeeds and result is none {
    @events_to_come([]) == if @stage is :done { some([]) } else { none }
  }

  if @stage is :header { @read_header() }
  match @stage {
    :header => none
    :first_block => @read_block(first_block_events)
    :later_block => @read_block(block_events)
    :done => if @used < @input.size { fail :trailing_bytes } else { none }
  }
}

// Whether the file has any pedal moves. It's known by the time that a block has been given out.
pub fn Decoder.has_moves(self) -> Bool { @model.has_moves }

// Whether the last block has been given out.
pub fn Decoder.is_done(self) -> Bool { @stage is :done }

// Call this once the input has ended and `next_block` has returned none.
pub fn Decoder.finish(self) fails Refusal {
  claim succeeds == (@stage is :done)

  if @stage is not :done { fail :cut_short }
}

fn Decoder.read_header(edit self) fails Refusal {
  proved require @stage is :header
  claim every more: [u8] {
    (old self).events_to_come(more) == if succeeds { @events_to_come(more) } else { none }
  }

  if not magic.bytes.starts_with(@input.first_items(magic.size)) { fail :not_coded }
  start = @input.slice(0, fingerprint_end) else return
  version = version_numbered(start[magic.size]) else fail :other_version
  if start[magic.size + 1..] != @score.fingerprint { fail :different_score }

  var size = fingerprint_end
  if version.names_voices {
    size += 1 + Int(@input.get(fingerprint_end) else return)
    played = @score.only(@input.slice(fingerprint_end + 1, size) else return)
    @model = Model(played, version.has_moves)
    @played = played
  } else if version.has_moves {
    @model = Model(@score, version.has_moves)
  }

  @checksum = crc.crc32(0, @input[..size])
  @used = size
  @stage = :first_block
}

fn Decoder.read_block(edit self, capacity: Size) -> List<Event>? fails Refusal {
  proved require (@stage is :first_block and capacity == first_block_events)
    or (@stage is :later_block and capacity == block_events)
  claim every more: [u8] {
    if succeeds {
      (old self).events_to_come(more) == followed_by(result else [], @events_to_come(more))
    } else {
      (old self).events_to_come(more) is none
    }
  }

  rest = @input[@used..]
  sizes = Int(try rest.le32(0))
  count = sizes % (1 << count_bits)
  if count > capacity { fail :damaged }
  end = 4 + (sizes >> count_bits)
  stored_checksum = try rest.le32(end)

  events = read_answers(edit @model, @played else @score, rest[4..end], count)
  @checksum = checksum_after(@checksum, rest[..end], events)
  if @checksum != stored_checksum { fail :damaged }
  @used += end + 4
  @stage = if count < capacity { :done } else { :later_block }
  events
}

fn read_answers(edit model: Model, score: Score, answers: [u8], count: Size) -> List<Event> {
  proved require model.is_for(score)
  claim model.is_for(score)
  claim model.has_moves or are_presses(result)
  spec tape = range_coder.tape_of(answers)
  claim identical(model, replay_events(score, old model, count, tape).0)
  claim result == replay_events(score, old model, count, tape).1

  var reader = Reader { decoder: range_coder.Decoder(answers) }, events = List<Event>()
  for done in 0..count {
    invariant model.has_moves or are_presses(events)
    invariant reader.tape(answers) is some(rest)
      and identical((model, events[..], rest), replay_events(score, old model, done, tape))

    (event, _) = model.next(score, edit reader)
    events.push(event)
  }

  events
}
