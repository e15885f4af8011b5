// The coded file. It's cut into blocks, so that each can be checked and played as soon as it
// arrives. Numbers are little-endian.
//
//   4 bytes   "RUB" and the format's version
//   16 bytes  the score's fingerprint
//   and in version 2, which is for a take that leaves out some voices:
//     1 byte    v
//     v bytes   the voices that are played. The model is given a score of just these.
//   and for each block:
//     4 bytes   how many presses it has, in the low 11 bits, and n in the rest
//     n bytes   the range-coded answers to the model's questions about them
//     4 bytes   a CRC-32 of all that came before, apart from checksums, and of the decoded presses
//
// A block that isn't full is the last, and may be empty. The model carries on from block to block.
import crc
import ./align { Role }
import ./model { Model }
import ./performance { Press, is_in_time_order }
import ./question { Reader, Writer }
import ./range_coder { Tape }
import ./score { Score, fingerprint_size, voice_count }
import ./voices { follow }

part stream_format

const magic = "RUB"
const whole_version: u8 = 1
const voices_version: u8 = 2
const fingerprint_end = 4 + fingerprint_size

// The first block is short so that playback starts early, and the rest are long to save space.
const first_block_presses = 64
const block_presses = 1024

// This leaves a block 2 KB for each press, and the wildest one takes a few hundred questions.
const count_bits = 11

pub table Refusal | message: Str {
  not_coded       | "this isn't a coded performance"
  other_version   | "this was coded in another version of the format"
  different_score | "this was coded against a different score"
  damaged         | "the coded performance is damaged"
  cut_short       | "the coded performance is cut short"
  trailing_bytes  | "there's more data after the end of the coded performance"
}

// Aligns and codes a performance.
pub fn encode(score: Score, presses: [Press]) -> List<u8> {
  require is_in_time_order(presses)
  claim reads_back(score, result, presses)
  claim presses_in(score, result) == presses
  claim names_score(result, score)

  following = follow(score, presses)
  coded = write_file(score, following.voices, presses, following.roles)

  // The proof doesn't rest on this. But the original may be thrown away on the strength of this
  // file, and a proof can't rule out a fault in the machine.
  if not reads_back(score, coded, presses) { panic("the coded performance doesn't read back") }
  coded
}

fn reads_back(score: Score, coded: [u8], presses: [Press]) -> Bool {
  decoded = decode(score, coded) catch _ { return false }
  decoded == presses
}

spec fn names_score(coded: [u8], score: Score) -> Bool {
  coded.size >= 20 and coded[4..20] == score.fingerprint[..]
}

// Every press comes back exactly, whichever voices and notes the presses are said to play.
fn write_file(score: Score, voices: List<u8>?, presses: [Press], roles: [Role]) -> List<u8> {
  proved require if voices is some(played) {
    played.size < voice_count and can_be_coded(score.only(played), 0, presses, roles)
  } else {
    can_be_coded(score, 0, presses, roles)
  }

  claim presses_in(score, result) == presses
  claim if decode(score, result) returns decoded { decoded == presses }
  claim names_score(result, score)

  if voices is some(played) {
    header = concat([magic.bytes, [voices_version], score.fingerprint, [u8(played.size)], played])
    write_blocks(header, score.only(played), presses, roles)
  } else {
    write_blocks(concat([magic.bytes, [whole_version], score.fingerprint]), score, presses, roles)
  }
}

// Returns the header with the blocks after it.
fn write_blocks(header: [u8], score: Score, presses: [Press], roles: [Role]) -> List<u8> {
  proved require can_be_coded(score, 0, presses, roles)
  claim header.is_prefix_of(result) and presses_after_header(score, header.size, result) == presses

  var coded = copy header
  var model = Model(score), checksum = crc.crc32(0, coded)
  var first = 0, capacity = first_block_presses
  loop {
    invariant first == presses.size or model.now <= presses[first].time

    // Any file that goes on to hold the remaining presses holds them all.
    invariant every file: [u8] {
      if coded.is_prefix_of(file)
          and presses_in_blocks(score, model, checksum, capacity, file[coded.size..])
            == presses[first..] {
        presses_after_header(score, header.size, file) == presses
      }
    }

    end = min(first + capacity, presses.size)
    spec (model_before, checksum_before) = (model, checksum)
    block = write_block(edit model, edit checksum, score, presses[first..end], roles[first..end])
    coded.extend(block)
    prove every file: [u8] {
      if coded.is_prefix_of(file)
          and presses_after(score, model, checksum, end - first < capacity, file[coded.size..])
            == presses[end..] {
        presses_after_header(score, header.size, file) == presses
      }
    } by {
      block_comes_first(score, model_before, checksum_before, capacity, block, file[coded.size..])
    }

    if end - first < capacity { return coded }
    first = end
    capacity = block_presses
  }
}

// The presses are in order from `now` on, and each has a role that the score allows.
spec fn can_be_coded(score: Score, now: Int, presses: [Press], roles: [Role]) -> Bool {
  roles.size == presses.size and every at, press in presses {
    roles[at].is_in(score) and press.time >= if at == 0 { now } else { presses[at - 1].time }
  }
}

fn write_block(
  edit model: Model,
  edit checksum: u32,
  score: Score,
  presses: [Press],
  roles: [Role],
) -> List<u8> {
  proved require model.is_for(score) and can_be_coded(score, model.now, presses, roles)
  proved require presses.size <= block_presses
  claim model.is_for(score)
  claim if presses.last() is some(last) { model.now == last.time }
  claim block_sizes(result) == (presses.size, result.size)
  claim identical(
    replay_block(score, old model, old checksum, presses.size, result),
    some((model, checksum, presses)),
  )

  answers = write_answers(edit model, score, presses, roles)
  var block = List<u8>()
  block.put_le32(u32(answers.size * (1 << count_bits) + presses.size))
  block.extend(answers)
  checksum = checksum_after(checksum, block, presses)
  block.put_le32(checksum)
  block
}

fn write_answers(edit model: Model, score: Score, presses: [Press], roles: [Role]) -> List<u8> {
  proved require model.is_for(score) and can_be_coded(score, model.now, presses, roles)
  claim model.is_for(score)
  claim if presses.last() is some(last) { model.now == last.time }
  claim identical(
    model,
    replay_presses(score, old model, presses.size, range_coder.tape_of(result)).0,
  )
  claim presses == replay_presses(score, old model, presses.size, range_coder.tape_of(result)).1

  var encoder = range_coder.Encoder()
  for at, press in presses {
    invariant model.now == if at == 0 { old model.now } else { presses[at - 1].time }
    invariant every file: [u8] {
      if encoder.tape(file) is some(rest) {
        identical(
          (model, presses[..at], rest),
          replay_presses(score, old model, at, range_coder.tape_of(file)),
        )
      }
    }

    var writer = Writer { encoder, event: :press(press), role: roles[at] }
    _ = model.next(score, edit writer)
    encoder = take writer.encoder
  }

  encoder.finish()
}

// It covers the presses too, so a decoder whose model has somehow drifted can't play wrong notes.
fn checksum_after(checksum: u32, block: [u8], presses: [Press]) -> u32 {
  claim result == checksum_of(checksum, block, presses)

  var fields = List<u8>()
  for at, press in presses {
    invariant fields == presses[..at].flat_map(fields_of)

    fields.put_le64(u64(press.time))
    fields.push(u8(press.key))
    fields.put_le16(u16(press.strength))
    fields.put_le64(u64(press.release))
  }

  crc.crc32(crc.crc32(checksum, block), fields)
}

pub fn decode(score: Score, coded: [u8]) -> List<Press> fails Refusal {
  claim if succeeds { presses_in(score, coded) == result } else { presses_in(score, coded) is none }

  var decoder = Decoder(score), presses = List<Press>()
  decoder.add(coded)
  while decoder.next_block() is some(block) {
    invariant presses_in(score, coded) == followed_by(presses, decoder.presses_to_come([]))

    presses.extend(block)
  }

  decoder.finish()
  presses
}

type Stage = header | first_block | later_block | done

// Decodes a file as its bytes arrive.
pub type Decoder {
  score: read Score,
  played: Score? = none,  // just the voices that the header names, if it names any
  model: Model,
  stage: Stage = :header,
  checksum: u32 = 0,
  input: List<u8> = [],
  used: Size = 0,  // bytes of `input`
}
  claim @used <= @input.size and (@stage is not :header or @used == 0)
  claim @model.is_for(@played else @score)
  claim if @stage is :header { @played is none and identical(@model, Model(@score)) }

pub fn Decoder.new(score: Score) -> Decoder {
  claim every file: [u8] { result.presses_to_come(file) == presses_in(score, file) }

  Decoder { score, model: Model(score) }
}

// What it has yet to give out, if `more` is all the bytes that it's yet to be given.
pub spec fn Decoder.presses_to_come(self, more: [u8]) -> [Press]? {
  rest = @input[@used..] + more
  score = @played else @score
  match @stage {
    :header => presses_in(@score, rest)
    :first_block => presses_in_blocks(score, @model, @checksum, first_block_presses, rest)
    :later_block => presses_in_blocks(score, @model, @checksum, block_presses, rest)
    :done => if rest.is_empty() { some([]) } else { none }
  }
}

pub spec fn followed_by(presses: [Press], rest: [Press]?) -> [Press]? { presses + (try rest) }

pub fn Decoder.add(edit self, bytes: [u8]) {
  claim every more: [u8] {
    @presses_to_come(more) == (old self).presses_to_come(bytes + more)
  }

  @input.remove_range(0, @used)
  @used = 0
  @input.extend(bytes)
}

// Returns the presses of the next block, or none if the bytes so far don't complete another.
pub fn Decoder.next_block(edit self) -> List<Press>? fails Refusal {
  // No bytes can crash it or hang it. `get` counts the bytes that it has passed, and that count
  // isn't proved to stay below 2^63.
  claim never panics except [range_coder.Decoder.get]
  claim terminates

  // Against a different score, it never gets past the header.
  claim if old @stage is :header and not names_score(old @input, @score) {
    @stage is :header and (fails or result is none)
  }

  // Presses are only given out if the checksum that ends their block is right for them.
  claim if succeeds and result is some(presses) {
    is_first = old @stage is :header
    start = if is_first { header_size(old @input) } else { old @used }
    before = if is_first { crc.crc32_of(0, @input.first_items(start)) } else { old @checksum }
    @input == old @input
      and start + 8 <= @used <= @input.size
      and @checksum == checksum_of(before, @input[start..@used - 4], presses)
      and @input.le32(@used - 4) == @checksum
  }

  // It never holds back a block that has arrived, so playback needn't wait for the rest.
  claim if succeeds and result is none and @stage is not :done {
    rest = @input[@used..]
    if @stage is :header {
      rest.size < header_size(rest)
    } else {
      not (block_sizes(rest) is some((_, size)) and size <= rest.size)
    }
  }

  // It gives out what the file holds, and refuses only a file that no more bytes could make sound.
  claim every more: [u8] {
    if succeeds {
      (old self).presses_to_come(more) == followed_by(result else [], @presses_to_come(more))
    } else {
      (old self).presses_to_come(more) is none
    }
  }

  claim if succeeds and result is none {
    @presses_to_come([]) == if @stage is :done { some([]) } else { none }
  }

  if @stage is :header { @read_header() }
  match @stage {
    :header => none
    :first_block => @read_block(first_block_presses)
    :later_block => @read_block(block_presses)
    :done => if @used < @input.size { fail :trailing_bytes } else { none }
  }
}

// Call this once the input has ended and `next_block` has returned none.
pub fn Decoder.finish(self) fails Refusal {
  claim succeeds == (@stage is :done)

  if @stage is not :done { fail :cut_short }
}

fn Decoder.read_header(edit self) fails Refusal {
  proved require @stage is :header
  claim every more: [u8] {
    (old self).presses_to_come(more) == if succeeds { @presses_to_come(more) } else { none }
  }

  if not magic.bytes.starts_with(@input.first_items(magic.size)) { fail :not_coded }
  start = @input.slice(0, fingerprint_end) else return
  version = start[magic.size]
  if version != whole_version and version != voices_version { fail :other_version }
  if start[magic.size + 1..] != @score.fingerprint { fail :different_score }

  var size = fingerprint_end
  if version == voices_version {
    size += 1 + Int(@input.get(fingerprint_end) else return)
    played = @score.only(@input.slice(fingerprint_end + 1, size) else return)
    @model = Model(played)
    @played = played
  }

  @checksum = crc.crc32(0, @input[..size])
  @used = size
  @stage = :first_block
}

fn Decoder.read_block(edit self, capacity: Size) -> List<Press>? fails Refusal {
  proved require (@stage is :first_block and capacity == first_block_presses)
    or (@stage is :later_block and capacity == block_presses)
  claim every more: [u8] {
    if succeeds {
      (old self).presses_to_come(more) == followed_by(result else [], @presses_to_come(more))
    } else {
      (old self).presses_to_come(more) is none
    }
  }

  rest = @input[@used..]
  sizes = Int(try rest.le32(0))
  count = sizes % (1 << count_bits)
  if count > capacity { fail :damaged }
  end = 4 + (sizes >> count_bits)
  stored_checksum = try rest.le32(end)

  presses = read_answers(edit @model, @played else @score, rest[4..end], count)
  @checksum = checksum_after(@checksum, rest[..end], presses)
  if @checksum != stored_checksum { fail :damaged }
  @used += end + 4
  @stage = if count < capacity { :done } else { :later_block }
  presses
}

fn read_answers(edit model: Model, score: Score, answers: [u8], count: Size) -> List<Press> {
  proved require model.is_for(score)
  claim model.is_for(score)
  spec tape = range_coder.tape_of(answers)
  claim identical(model, replay_presses(score, old model, count, tape).0)
  claim result == replay_presses(score, old model, count, tape).1

  var reader = Reader { decoder: range_coder.Decoder(answers) }, presses = List<Press>()
  for done in 0..count {
    invariant reader.tape(answers) is some(rest)
      and identical((model, presses[..], rest), replay_presses(score, old model, done, tape))

    (press, _) = model.next(score, edit reader)
    presses.push(press)
  }

  presses
}
