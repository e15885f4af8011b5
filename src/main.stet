// The rubato command. This is the only module that reads or writes anything.
import cli
import io
import system
import ./excerpt { Excerpt, Start }
import ./performance { Event }
import ./role { Role }
import ./rows
import ./score { Score }
import ./sounding { Sounding }
import ./stream
import ./voices

// Stores a keyboard performance, exactly, as its departures from the written score.
type Command =
  // code a list of key presses and pedal moves
  | encode(score: cli.File, performance: cli.FileOrDash, Output)
  // print the presses and moves as they're decoded
  | decode(score: cli.File, coded: cli.FileOrDash, Playback)
  // show the note that each press matches
  | align(score: cli.File, performance: cli.FileOrDash)

data Output {
  out: cli.File,  // where to save the coded performance
}

data Playback {
  sounding: Bool,         // print just the presses, each released when its note stops sounding
  start: Start = :at(0),  // start at this time, with the pedals where the player had them
}

Command is cli.Cli
Playback is cli.Cli { start as "--from TIME" }
Output is cli.Cli { out as "-o --out CODED" }

// A mistake in one of the two text files.
data BadInput { name: Text, mistake: rows.BadLine }

type OutputIsInput {}

// It's most likely that the program which was to pipe them in has failed.
type NoPresses {}

fn read_score(file: cli.File) -> Score {
  text = io.read(file.path())
  score.parse(text) catch mistake { fail BadInput { name: "score", mistake } }
}

// `out` is a file that's about to be replaced, and so mustn't be the one that's read.
fn read_performance(file: cli.FileOrDash, out: Path? = none) -> List<Event> {
  text = if file.path() is some(path) {
    check_not_output(io.stat(path), out)
    io.read(path)
  } else if io.open_stdin() is some(redirected) {
    check_not_output(redirected.stat(), out)
    redirected.read_all()
  } else {
    // It may still be a file, which is partly read or open for writing too.
    if out is not none and io.stat("/dev/stdin") is some(source) and source.kind is :file {
      check_not_output(source, out)
    }

    io.read_stdin()
  }

  performance.parse(text) catch mistake { fail BadInput { name: "performance", mistake } }
}

fn check_not_output(input: system.Stat?, out: Path?) {
  if input is some(source) and out is some(path) and io.stat(path) is some(target) {
    if source.is_same_file(target) { fail OutputIsInput {} }
  }
}

fn encode(score_file: cli.File, performance_file: cli.FileOrDash, out: Path) {
  // What's saved is the coding of the score and the events that were read, and nothing else.
  claim before stream.encode(written, events) {
    (last score.parse returned parsed and identical(parsed, written))
      and (last performance.parse returned listed and listed == events)
  }

  claim before save(path, bytes) {
    path == out and last stream.encode returned coded and coded == bytes
  }

  // Silence never takes the place of a file, and once a save has begun, only it can fail.
  claim before save(_, _) {
    last performance.parse returned listed and any event in listed { event is :press(_) }
  }

  claim if fails { save never called or save failed _ }

  claim if succeeds { save returned _ }
  claim never uses files except [files.read, save]

  check_not_output(io.stat(score_file.path()), out)
  piece = read_score(score_file)
  played = read_performance(performance_file, out)
  if not played.any(event => event is :press(_)) { fail NoPresses {} }
  save(out, stream.encode(piece, played))
}

fn save(out: Path, coded: [u8]) {
  claim before io.save_or_print(path, _) { path == out }
  claim if succeeds { io.save_or_print returned _ }
  claim never uses files except [io.save_or_print]

  io.save_or_print(out, add => add(coded))
}

fn decode(score_file: cli.File, coded_file: cli.FileOrDash, is_sounding: Bool, start: Start) {
  // The file is checked against the score that was read.
  claim before stream.Decoder.new(expected) {
    last score.parse returned parsed and identical(parsed, expected)
  }

  // It prints only the excerpt or the sounding presses of what the decoder gives out, from `start`
  // on, and succeeds only once the file has ended properly.
  claim before io.write_stdout(text) {
    if is_sounding and last stream.Decoder.has_moves returned true {
      last Sounding.hear returned presses
        and text == performance.format(performance.events_of(presses)).bytes
    } else {
      last Excerpt.select returned events and text == performance.format(events).bytes
    }
  }

  claim before Excerpt.select(selector, offered) {
    selector.start == start
      and (last stream.Decoder.next_block returned some(events) and events == offered)
  }

  claim before Sounding.hear(listener, heard, is_last) {
    listener.start == start
      and (last stream.Decoder.next_block returned some(events) and events == heard)
      and (last stream.Decoder.is_done returned is_done and is_done == is_last)
  }

  claim never uses Stdout except [io.write_stdout]
  claim if succeeds {
    stream.Decoder.finish returned _ and stream.Decoder.next_block never failed
  }

  written = read_score(score_file)
  var decoder = stream.Decoder(written), input = io.reader_or_stdin(coded_file.path())
  var piano = Sounding(start), excerpt = Excerpt(start)
  while input.next() is some(bytes) {
    decoder.add(bytes)

    while decoder.next_block() is some(events) {
      // With no moves to come, each note ends at its release, so no press has to wait.
      text = if is_sounding and decoder.has_moves() {
        performance.format(performance.events_of(piano.hear(events, decoder.is_done())))
      } else {
        performance.format(excerpt.select(events))
      }

      // This write isn't buffered, so a player gets each block before the next is decoded.
      io.write_stdout(text)
    }
  }

  decoder.finish()
}

// The report is itself a performance, with each line's role as a comment.
fn show_alignment(score_file: cli.File, performance_file: cli.FileOrDash) {
  written = read_score(score_file)
  events = read_performance(performance_file)
  io.with_stdout(add => {
    for at, role in voices.follow_events(written, events).roles_in(written) {
      add("{events[at]}  # {describe(written, events[at], role)}\n")
    }
  })
}

fn describe(written: Score, event: Event, role: Role) -> Text {
  :press(press) = event else return "pedal"
  :note(index) = role else return "extra"
  note = written.notes[index]
  kind = if note.key == press.key { "note" } else { "wrong key for" }
  "{kind} {note.start} {note.length} {note.key} {note.voice}"
}

fn run(command: Command) {
  match command {
    :encode(written, played, output) => encode(written, played, output.out.path())
    :decode(written, coded, playback) => decode(written, coded, playback.sounding, playback.start)
    :align(written, played) => show_alignment(written, played)
  }
}

fn report(exit_code: u8, message: Str) -> u8 {
  io.report(exit_code, "rubato: {system.unquoted_line(message)}")
}

fn main() -> u8 {
  command = cli.read<Command>("rubato") catch e { return cli.report(e) }
  run(command) catch failure {
    return match failure {
      BadInput(bad) => report(1, "line {bad.mistake.line} of the {bad.name}: {bad.mistake.problem}")
      stream.Refusal(refusal) => report(1, refusal.message)
      NoPresses(_) => report(1, "the performance has no presses")
      OutputIsInput(_) => report(2, "--out names an input")

      // A player that stops early isn't worth a message.
      io.Error(e) => if e.reason is :closed { 141 } else { report(2, "{e}") }
    }
  }

  0
}
