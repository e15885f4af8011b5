// These tests run the real main on a simulated machine. So do following.tests, for which notes the
// presses get, and playback.tests, for `--sounding` and `--from`.
import server/scenarios {
  CommandResult, becomes_true, check_all_or_nothing, check_concurrent, read_file, read_file_bytes,
  run_command, start_command, write_file,
}

pub const scale = "0 1 C4 1\n1 1 D4 1\n2 1 E4 1\n3 1 F4 1\n4 1 G4 1\n"

const played =
  "0 60 70 480\n500 62 72 990\n1010 64 75 1400\n1020 90 9 1030\n1500 66 71 1900\n2000 67 60 2900\n"

pub const tune = "0 1 C4 1\n1 1 E4 1\n2 1 G4 1\n3 1 G4 1\n"

pub const pedalled_tune = """
  1000 60 70 1200
  1500 64 72 1700
  1000 sustain 127  # after the press at 1000
  2000 sustain 0    # before the press at 2000
  2200 sustain 64
  2200 sustain 64
  2800 sustain 63
  2000 67 74 2200
  2500 67 60 2900
  3400 soft 0
  900 soft 127

  """

// Runs a scene on a machine that has the files `score` and `take`, and `coded`, which `encode` has
// just made from them.
pub fn with_take(score_text: Str, take_text: Str, scene: fn()) {
  scenarios.run(main, autostart: false, files: [("score", score_text), ("take", take_text)], () => {
    expect run_command("encode score take -o coded") == CommandResult {}
    scene()
  })
}

pub fn coded_bytes() -> List<u8> { read_file_bytes("coded") else panic("`with_take` saves it") }

// The lines of a take that fills the first block, which holds 64, and goes on into a second.
pub fn hundred_presses(hold: Int = 90) -> List<Text> {
  List.filled_by(100, i => "{100 * i} {60 + i % 8} 64 {100 * i + hold}\n")
}

pub fn failure(exit_code: Int, message: Str) -> CommandResult {
  CommandResult { exit_code, stderr: "rubato: {message}\n" }
}

// What `encode` is given comes back.

test "decode prints what encode was given" with scenarios {
  with_take(scale, played, () => {
    expect run_command("decode score coded") == CommandResult { stdout: played }
  })
}

test "decode prints every move among the presses" with scenarios {
  stdout = """
    900 soft 127
    1000 60 70 1200
    1000 sustain 127
    1500 64 72 1700
    2000 sustain 0
    2000 67 74 2200
    2200 sustain 64
    2200 sustain 64
    2500 67 60 2900
    2800 sustain 63
    3400 soft 0

    """
  with_take(tune, pedalled_tune, () => {
    expect run_command("decode score coded") == CommandResult { stdout }
  })
}

test "no press is lost, however the lines end" with scenarios {
  text = "# c\n0 60 64 10\n5 61 64 20\n".replace("\n", each("\n", "\r\n", "\r"))
  with_take(scale, played, () => {
    expect run_command("encode score - -o piped", input: text) == CommandResult {}
    expect run_command("decode score piped") == CommandResult { stdout: "0 60 64 10\n5 61 64 20\n" }
  })
}

test "the largest numbers come back from untidy text, against a retyped score" with scenarios {
  most = "9223372036854775807"
  rough = "# take 3\r{most} 127 65535 {most}\r\n\n500\t66  70 900 # late\r500 soft 1\n"
    + "0 60 0 0\n500 0 1 {most}"
  stdout = "0 60 0 0\n500 66 70 900\n500 soft 1\n500 0 1 {most}\n{most} 127 65535 {most}\n"
  with_take("0 2 C4 1\n2 2 F#4 1\nrepeat 0 4\n", rough, () => {
    write_file("retyped", "# the same piece\r\nrepeat 0 4\r\n2  2 Gb4 1\r\n\r\n0\t2 60 1\r\n")
    expect run_command("encode score take -o ./score") == failure(2, "--out names an input")
    expect run_command("decode retyped coded") == CommandResult { stdout }
    expect run_command("decode score take") == failure(1, "this isn't a coded performance")
  })
}

test "an empty score is allowed" with scenarios {
  with_take("", played, () => {
    expect run_command("decode score coded") == CommandResult { stdout: played }
  })
}

// What `align` prints.

test "align gives each press one note, or calls it an extra" with scenarios {
  with_take(scale, played, () => {
    expect run_command("align score -", input: played).stdout == """
      0 60 70 480  # note 0 1 60 1
      500 62 72 990  # note 1 1 62 1
      1010 64 75 1400  # note 2 1 64 1
      1020 90 9 1030  # extra
      1500 66 71 1900  # wrong key for 3 1 65 1
      2000 67 60 2900  # note 4 1 67 1

      """
  })
}

test "align prints each move in its place" with scenarios {
  stdout = """
    900 soft 127  # pedal
    1000 60 70 1200  # note 0 1 60 1
    1000 sustain 127  # pedal
    1500 64 72 1700  # note 1 1 64 1
    2000 sustain 0  # pedal
    2000 67 74 2200  # note 2 1 67 1
    2200 sustain 64  # pedal
    2200 sustain 64  # pedal
    2500 67 60 2900  # note 3 1 67 1
    2800 sustain 63  # pedal
    3400 soft 0  # pedal

    """
  with_take(tune, pedalled_tune, () => {
    expect run_command("align score take") == CommandResult { stdout }
  })
}

test "align accepts moves with no presses" with scenarios {
  with_take(tune, pedalled_tune, () => {
    expect run_command("align score -", input: "5 soft 9")
      == CommandResult { stdout: "5 soft 9  # pedal\n" }
  })
}

test "against a score with no notes, align calls every press an extra" with scenarios {
  stdout = "10 sustain 127  # pedal\n10 60 64 15  # extra\n20 62 64 30  # extra\n"
  with_take(scale, played, () => {
    write_file("blank", "# nothing is written yet\n")
    expect run_command("align blank -", input: "20 62 64 30\n10 sustain 127\n10 60 64 15\n")
      == CommandResult { stdout }
  })
}

// Inputs that are refused.

test "a mistake is reported, and leaves the files alone" with scenarios {
  with_take(scale, played, () => {
    write_file("bad", "\n1 2 3\n")
    expect run_command("encode bad take -o coded")
      == failure(1, "line 2 of the score: expected START LENGTH KEY VOICE")
    expect run_command("encode score bad -o coded")
      == failure(1, "line 2 of the performance: expected TIME KEY STRENGTH RELEASE")
    expect run_command("encode score take -o ./take") == failure(2, "--out names an input")
    expect run_command("encode score take -o score") == failure(2, "--out names an input")
    expect run_command("decode score take") == failure(1, "this isn't a coded performance")
    expect run_command("decode score x") == failure(2, "\"x\": no such file or folder")
    expect run_command("encode score take").exit_code == 2
    expect read_file("take") == played and run_command("decode score coded").stdout == played
  })
}

test "a line's number counts the comments and blank lines before it" with scenarios {
  with_take(scale, played, () => {
    write_file("bad", "# a first ending at the repeat's end\n0 1 C4 1\n\nrepeat 0 4 4\n")
    expect run_command("align bad -", input: "0 60 64 400\n")
      == failure(1, "line 4 of the score: a first ending must begin inside its repeat")
  })
}

test "a bad move is refused, and so are moves with no presses" with scenarios {
  (input, message) = each(
    (
      "1000 60 70 1200\n1100 sustain 127\n1300 sustain 128\n",
      "line 3 of the performance: the depth must be a whole number from 0 to 127",
    ),
    ("1100 sustain 127\n1300 sustain 0\n", "the performance has no presses"),
  )

  out = each("new", "coded")
  with_take(tune, pedalled_tune, () => {
    before = read_file_bytes(out)
    expect run_command("encode score - -o {out}", input: input) == failure(1, message)
    expect read_file_bytes(out) == before
  })
}

test "a good file outlasts a program that pipes in nothing" with scenarios {
  presses = "0 60 64 450\n500 62 66 950\n1000 64 70 1900\n"
  with_take("0 1 C4 1\n1 1 D4 1\n2 2 E4 1\n", presses, () => {
    expect run_command("encode score - -o coded", input: "")
      == failure(1, "the performance has no presses")
    expect run_command("decode score coded") == CommandResult { stdout: presses }
  })
}

table SilentLine | content: Str {
  empty          | ""
  blank          | " \t"
  comment        | "# 0 60 64 450"
  form_feed      | "# take 2\u{c}0 60 64 450"  // which doesn't end the comment
}

test "text with no presses is refused by encode alone, and --out is left as it was" (
  lines: List<SilentLine>,
  is_piped: Bool,
  is_new_file: Bool,
) with scenarios {
  text = lines.map(line => "{line.content}\n").join("")
  source = if is_piped { "-" } else { "silence" }
  out = if is_new_file { "new" } else { "coded" }
  with_take(scale, played, () => {
    write_file("silence", text)
    before = read_file_bytes(out)
    expect run_command("encode score {source} -o {out}", input: text)
      == failure(1, "the performance has no presses")
    expect read_file_bytes(out) == before
    expect run_command("align score {source}", input: text) == CommandResult {}
  })
}

test "a different score is refused, and nothing is printed" with scenarios {
  with_take(scale, played, () => {
    write_file("other", scale.replace("F4", "F#4"))
    expect run_command("decode other coded")
      == failure(1, "this was coded against a different score")
  })
}

// `decode` plays a block at a time.

test "presses are printed while the rest of the file is still to come" with scenarios {
  lines = hundred_presses()
  with_take(scale, lines.join(""), () => {
    coded = coded_bytes()
    process = start_command("decode score -")
    process.type_bytes(coded[..coded.size - 5])
    expect becomes_true(1s, () => process.stdout() == lines[..64].join(""))

    process.close_input()
    expect process.wait_for_exit(1s) == 1
    expect process.stderr() == "rubato: the coded performance is cut short\n"
  })
}

test "the blocks before a damaged one are printed, and nothing after" with scenarios {
  lines = hundred_presses()
  with_take(scale, lines.join(""), () => {
    var coded = coded_bytes()
    coded[coded.size - each(1, 8)] ^= 1
    write_file("coded", coded)
    expect run_command("decode score coded") == CommandResult {
      ..failure(1, "the coded performance is damaged"),
      stdout: lines[..64].join(""),
    }
  })
}

test "a player that goes away ends the tool quietly" with scenarios {
  with_take(scale, played, () => {
    process = start_command("decode score coded")
    process.close_output()
    expect process.wait_for_exit(1m) == 141 and process.stderr() == ""
  })
}

// Saving is all or nothing.

test "whatever fails, the coded file is the old one or the new one" with scenarios {
  with_take(scale, played, () => {
    write_file("short", "5 60 70 9\n")
    check_all_or_nothing("encode score short -o coded", reads: ["decode score coded"])
  })
}

table Concurrent | arguments: Str {
  replace        | "encode score short -o coded"
  restore        | "encode score take -o coded"
  play           | "decode score coded"
}

test "two commands at once act as if one ran after the other" (
  first: Concurrent,
  second: Concurrent,
) with scenarios {
  with_take(scale, played, () => {
    write_file("short", "5 60 70 9\n")
    check_concurrent(first.arguments, second.arguments)
  })
}
