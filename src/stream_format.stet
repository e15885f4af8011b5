// What a coded file means. The claims of the encoder and of the decoder are both stated in these
// terms, and none of this is built.
part of stream

// The events that a file holds for a score, or none if it isn't a whole, sound file for that
// score.
pub spec fn events_in(score: Score, file: [u8]) -> [Event]? {
  played = try score_played(score, file)
  events_after_header(played, has_moves_in(file), header_size(file), file)
}

// The score that a file's blocks are coded against, or none unless its header is whole and is for
// `score`.
spec fn score_played(score: Score, file: [u8]) -> Score? {
  size = header_size(file)
  if file.size < size or file[..3] != ['R', 'U', 'B'] or not names_score(file, score) {
    return none
  }

  match file[3] {
    1 | 3 => score
    2 | 4 => score.only(file[21..size])
    else => none
  }
}

spec fn has_moves_in(file: [u8]) -> Bool { file.get(3) == 3 or file.get(3) == 4 }

// How long a file's header is, as far as its first bytes tell.
spec fn header_size(file: [u8]) -> Int {
  if file.get(3) == 2 or file.get(3) == 4 { 21 + Int(file.get(20) else 0) } else { 20 }
}

spec fn events_after_header(score: Score, has_moves: Bool, size: Int, file: [u8]) -> [Event]? {
  checksum = crc.crc32_of(0, try file.slice(0, size))
  events_in_blocks(score, Model(score, has_moves), checksum, first_block_events, file[size..])
}

// The events in the rest of a file, whose next block has room for `capacity`.
spec fn events_in_blocks(
  score: Score,
  model: Model,
  checksum: u32,
  capacity: Int,
  rest: [u8],
) -> [Event]? {
  opaque

  decreases rest.size

  (count, size) = try block_sizes(rest)
  if count > capacity or size > rest.size { return none }
  (after, next_checksum, events) = try replay_block(score, model, checksum, count, rest[..size])
  if count < capacity {
    return if size == rest.size { events } else { none }
  }

  events + (try events_in_blocks(score, after, next_checksum, block_events, rest[size..]))
}

// How many events and bytes the first block says that it has.
spec fn block_sizes(rest: [u8]) -> (Int, Int)? {
  sizes = try rest.le32(0)
  (sizes % (1 << count_bits), 8 + sizes / (1 << count_bits))
}

// The model and the checksum after a block, and its events, or none if its checksum is wrong.
spec fn replay_block(
  score: Score,
  model: Model,
  before: u32,
  count: Int,
  block: [u8],
) -> (Model, u32, [Event])? {
  opaque

  require block.size >= 8

  end = block.size - 4
  (after, events, _) = replay_events(score, model, count, range_coder.tape_of(block[4..end]))
  checksum = checksum_of(before, block[..end], events)
  if block.le32(end) == checksum { (after, checksum, events) } else { none }
}

spec fn replay_events(
  score: Score,
  model: Model,
  count: Int,
  tape: Tape,
) -> (Model, [Event], Tape) {
  decreases count

  if count <= 0 { return (model, [], tape) }
  (before, events, at_last) = replay_events(score, model, count - 1, tape)
  (after, (event, _), rest) = before.replay(score, at_last)
  (after, events + [event], rest)
}

// The checksum that ends a block, given the one before it.
spec fn checksum_of(before: u32, block: [u8], events: [Event]) -> u32 {
  opaque

  crc.crc32_of(crc.crc32_of(before, block), events.flat_map(fields_of))
}

spec fn fields_of(event: Event) -> [u8] {
  match event {
    :press(press) => low_bytes(press.time, 8)
      + low_bytes(press.key, 1)
      + low_bytes(press.strength, 2)
      + low_bytes(press.release, 8)
    :move(move) =>
      low_bytes(move.time, 8) + low_bytes(128 + Int(move.pedal), 1) + low_bytes(move.depth, 1)
  }
}

spec fn low_bytes(number: Int, count: Int) -> [u8] {
  range_list(0, count).map(at => u8.wrap(number >> (8 * at)))
}

// The events in what follows a block. Nothing may follow the last one.
spec fn events_after(
  score: Score,
  model: Model,
  checksum: u32,
  is_last: Bool,
  rest: [u8],
) -> [Event]? {
  if not is_last {
    return events_in_blocks(score, model, checksum, block_events, rest)
  }

  if rest.is_empty() { some([]) } else { none }
}

// A block means the same whatever follows it.
proof fn block_comes_first(
  score: Score,
  model: Model,
  checksum: u32,
  capacity: Int,
  block: [u8],
  rest: [u8],
) {
  require model.is_for(score)
  claim if block_sizes(block) is some((count, size)) and count <= capacity and size == block.size {
    if replay_block(score, model, checksum, count, block) is some((after, next_checksum, events)) {
      events_in_blocks(score, model, checksum, capacity, block + rest)
        == followed_by(events, events_after(score, after, next_checksum, count < capacity, rest))
    }
  }
}

// Wherever a sound file is cut, what's left isn't sound, so it can't pass for a shorter
// performance.
pub proof fn no_part_is_whole(score: Score, file: [u8], cut: Int) {
  require 0 <= cut < file.size
  claim events_in(score, file) is none or events_in(score, file[..cut]) is none

  size = header_size(file)
  if cut >= size and score_played(score, file) is some(played) {
    checksum = crc.crc32_of(0, file[..size])
    no_blocks_are_whole(
      played,
      Model(played, has_moves_in(file)),
      checksum,
      first_block_events,
      file[size..],
      cut - size,
    )
  }
}

proof fn no_blocks_are_whole(
  score: Score,
  model: Model,
  checksum: u32,
  capacity: Int,
  rest: [u8],
  cut: Int,
) {
  require 0 <= cut < rest.size
  decreases rest.size
  claim events_in_blocks(score, model, checksum, capacity, rest) is none
    or events_in_blocks(score, model, checksum, capacity, rest[..cut]) is none

  if block_sizes(rest) is some((count, size)) and size <= cut {
    if replay_block(score, model, checksum, count, rest[..size])
        is some((after, next_checksum, _)) {
      no_blocks_are_whole(score, after, next_checksum, block_events, rest[size..], cut - size)
    }
  }
}
