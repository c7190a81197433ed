// These tests run the real main on a simulated machine.
import server/scenarios { CommandResult, run_command, start_command, write_file }
import ./plain_reader { is_enough, rows_in }
import ./rows { file_of }
import ./samples { oak }
import ./trunks { every_step }

const tube = "0 30 6\n60 30 6\n120 30 6\n180 30 6\n240 30 6\n300 30 6\n"

fn with_tool(scene: fn()) {
  scenarios.run(main, autostart: false, files: [("tube", tube)], scene)
}

fn refused(reason: Str) -> CommandResult {
  CommandResult { exit_code: 1, stderr: "trunk: refused: {reason}\n" }
}

test "it reports on a file or on standard input" with scenarios {
  with_tool(() => {
    from_file = run_command("tube")
    expect from_file.exit_code == 0 and from_file.stderr == ""
    expect from_file.stdout.starts_with("Strength lost      41.0% in the weakest direction\n")
    expect run_command("-", input: tube) == from_file
  })
}

test "a refusal gives its reason and no figure" with scenarios {
  with_tool(() => {
    expect run_command("-", input: "") == refused("there are no readings")
    expect run_command("-", input: tube + "30 30 31") == refused(
      "line 7: the sound wood is thicker than the radius (if it reaches the center, give the radius)"
    )
    expect run_command("-", input: tube + "60 open")
      == refused("lines 2 and 7 are at the same angle, or within 0.01° of it: keep one")
    expect run_command("-", input: tube.replace("300", "290")) == refused(
      "too sparse: nothing was measured in the 70° from 290° to 0°: readings must be at most 60° apart"
    )
    expect run_command("-", input: every_step(60, _ => "open"))
      == refused("every reading is an open wound, so there's no sound wood to assess")
    expect run_command("-", input: every_step(60, angle => if angle < 90 {
      "open"
    } else {
      "30 6"
    }))
      == refused(
        "too sparse: no radius was given in the 180° from 300° to 120°: add one to a wound, so that radii are at most 120° apart"
      )
  })
}

test "two wounds with no radius can leave too much of the outline unknown" with scenarios {
  input = every_step(45, angle => if angle <= 45 { "open" } else { "30 5" })
  with_tool(() => {
    expect run_command("-", input: input) == refused(
      "too sparse: no radius was given in the 135° from 315° to 90°: add one to a wound, so that radii are at most 120° apart"
    )
  })
}

test "two trees in one file are refused at the second header" with scenarios {
  shell = every_step(60, _ => "30 3")
  solid = "30 32 32\n90 32 32\n150 32 32\n210 32 32\n270 32 32\n330 32 32\n"
  input = "angle radius thickness\n{shell}# the next tree\nAngle, Radius, Thickness\n{solid}"
  with_tool(() => {
    expect run_command("-", input: input)
      == refused("line 9: this is a second header: give each tree a file of its own")
  })
}

test "a slipped decimal point is refused, with both radii and their lines" with scenarios {
  trunk = "0 41 14\n60 43 8\n120 39 open\n180 42 13\n240 44 20\n300 42 24\n"
  (input, radii) = each(
    (trunk.replace("39", "3.9"), "44 on line 5 is more than 4 times the 3.9 on line 3"),
    (trunk.replace("43", "430"), "430 on line 2 is more than 4 times the 39 on line 3"),
  )

  with_tool(() => {
    expect run_command("-", input: input)
      == refused("the radius of {radii}: check both for a slipped decimal point")
  })
}

test "bytes that aren't UTF-8 are allowed only in a comment" with scenarios {
  with_tool(() => {
    write_file("comment", concat([tube, "# 30", [0xb0]]))
    expect run_command("comment") == run_command("tube")
    write_file("angle", concat([tube, "30", [0xb0], " open"]))
    expect run_command("angle") == refused("line 7: the angle must be a number from 0 to 360")
  })
}

test "a missing file, a missing operand and help" with scenarios {
  with_tool(() => {
    expect run_command("x")
      == CommandResult { exit_code: 2, stderr: "trunk: \"x\": no such file or folder\n" }
    expect run_command("").exit_code == 2
    expect run_command("--limit 20") == run_command("")
    expect run_command("--help").stdout.contains("ANGLE RADIUS THICKNESS")
    expect run_command("--help").stdout.contains("--limit PERCENT")
    expect run_command("--help").stdout.contains("--tolerance LENGTH")
    expect run_command("--help").stdout.contains("--bark LENGTH")
    expect run_command("--help").stdout.contains("only for numbers that include the bark")
  })
}

test "a limit adds one paragraph after the first, and every verdict exits with 0" with scenarios {
  (options, limit, cautious, verdict) = each(
    ("--limit 0.1", "0.1%, with a tolerance of 0", "41.0", "at or over the limit"),
    ("--limit 100.00", "100%, with a tolerance of 0", "41.0", "under the limit"),
    ("--limit 70 --tolerance 3.0", "70%, with a tolerance of 3", "65.6", "under the limit"),
    ("--tolerance 3 --limit 50.50", "50.5%, with a tolerance of 3", "65.6", "undecided"),
    (
      "--limit 50 --tolerance 0.0000005",
      "50%, with a tolerance of 0.000001",
      "41.0",
      "under the limit",
    ),
    ("--limit 50 --tolerance 1000000", "50%, with a tolerance of 1000000", "100.0", "undecided"),
  )

  var added = "Limit              {limit}\n"
  added.add("Cautious loss      {cautious}%, against 41.0% as measured\n")
  added.add("Verdict            {verdict}\n")
  if verdict == "undecided" { added.add("Drill next         no gap stands out\n") }
  with_tool(() => {
    stdout = run_command("tube").stdout.replace("\nReadings", "\n{added}\nReadings")
    expect run_command("{options} tube") == CommandResult { exit_code: 0, stdout }
  })
}

// The file is missing, so any attempt to read it would give another reason.
fn expect_wrong_option(options: Str, reason: Str) {
  with_tool(() => {
    expect run_command("{options} missing")
      == CommandResult { exit_code: 2, stderr: "trunk: {reason} (see --help)\n" }
  })
}

test "a wrong limit is named, before the file is read" with scenarios {
  expect_wrong_option(
    "--limit={each("0", "0.09", "-5", "20.55", "20.0000001", "100.1", "20%", "2,5", "nan", "1e99", "")}",
    "--limit: must be a number from 0.1 to 100, in whole tenths",
  )
}

test "so is a wrong tolerance" with scenarios {
  expect_wrong_option(
    "--limit 20 --tolerance={each("-0.000001", "1000000.000001", "1cm", "inf", "1e99", "")}",
    "--tolerance: must be a number from 0 to 1000000",
  )
}

test "so is a wrong bark" with scenarios {
  expect_wrong_option(
    "--bark {each("-1", "-0.000001", "1000000.000001", "2cm", "1,5", "nan", "inf", "1e99")}",
    "--bark: must be a number from 0 to 1000000",
  )
}

test "so is an option that's alone, repeated or without its value" with scenarios {
  (options, reason) = each(
    ("--tolerance 1", "--tolerance needs --limit"),
    ("--tolerance 0", "--tolerance needs --limit"),
    ("--limit 20 --limit 90", "--limit was given twice"),
    ("--limit", "--limit: must be a number from 0.1 to 100, in whole tenths"),
    ("--limit 20 --tolerance", "--tolerance: must be a number from 0 to 1000000"),
    ("--bark 2 --tolerance 1", "--tolerance needs --limit"),
    ("--bark 2 --limit 20 --bark 2", "--bark was given twice"),
    ("--bark", "--bark: must be a number from 0 to 1000000"),
    ("--bark=", "--bark: must be a number from 0 to 1000000"),
  )

  expect_wrong_option(options, reason)
}

test "a file's name in place of the limit is a wrong limit" with scenarios {
  with_tool(() => {
    stderr = "trunk: --limit: must be a number from 0.1 to 100, in whole tenths (see --help)\n"
    expect run_command("--limit tube") == CommandResult { exit_code: 2, stderr }
  })
}

test "a limit doesn't change a refusal" with scenarios {
  with_tool(() => {
    input = every_step(90, _ => "30 30")
    result = run_command("--limit 33 -", input: input)
    expect result.exit_code == 1 and result == run_command("-", input: input)
  })
}

test "a bark adds one line at the end of the first paragraph" with scenarios {
  wide_tube = every_step(60, _ => "30 9")
  half_solid = "0 30 30\n60 32 32\n120 31 9\n180  open\n240 29 7\n300 30 30\n"
  (input, others, length, line) = each(
    (wide_tube, "", "2", "31.6%, with 2"),
    (wide_tube, "", "0", "24.0%, with 0"),
    (wide_tube, "", "0.0000005", "24.0%, with 0.000001"),
    (half_solid, "", "1.50", "56.7%, with 1.5"),
    (oak, "", "0", "56.5%, with 0"),
    (oak, "", "2", "66.3%, with 2"),
    (oak, "", "4", "79.6%, with 4"),
    (oak, "", "1", "61.1%, with 1"),
    (oak, "--limit 65 --tolerance 0.5", "0", "56.5%, with 0"),
  )

  with_tool(() => {
    (first, some(rest)) =
      run_command("{others} -", input: input).stdout.cut_text("\n\n") else panic("there's a report")
    stdout = "{first}\nUnder the bark     greatest loss {line} taken off\n\n{rest}"
    expect run_command("{others} --bark {length} -", input: input)
      == CommandResult { exit_code: 0, stdout }
    expect run_command("--bark {length} {others} -", input: input).stdout == stdout
  })
}

test "a trunk isn't under the limit if its loss under the bark reaches it" with scenarios {
  with_tool(() => {
    expect run_command("--limit 50 tube").stdout.contains("under the limit")
    expect run_command("--limit 50 --bark 3 tube").stdout.contains(
      "Under the bark     greatest loss 62.4%, with 3 taken off\n\n"
        + "Limit              50%, with a tolerance of 0\n"
        + "Cautious loss      62.4%, against 62.4% as measured\n"
        + "Verdict            at or over the limit\n\n"
    )
  })
}

test "the verdict doesn't count bark as wood" with scenarios {
  (input, options, losses, verdict) = each(
    (
      oak,
      "--bark 2 --limit 70",
      "76.8%, against 66.3%",
      "undecided\nDrill next         at 175.0°, 222.5°, 20.0°",
    ),
    (
      oak,
      "--limit 65 --tolerance 0.5 --bark 1",
      "74.5%, against 61.1%",
      "undecided\nDrill next         at 175.0°, 222.5°, 20.0°",
    ),
    (Text(tube), "--bark 3 --limit 50", "62.4%, against 62.4%", "at or over the limit"),
    (
      Text("0 24 2\n60 38 38\n120 27 27\n180 28 26\n240 28 28\n300 38 38\n"),
      "--bark 2 --tolerance 2 --limit 65",
      "71.6%, against 41.1%",
      "undecided\nDrill next         at 30.0°, 330.0°, 210.0°",
    ),
  )

  with_tool(() => {
    expect run_command("{options} -", input: input).stdout
      .contains("Cautious loss      {losses} as measured\nVerdict            {verdict}\n\n")
  })
}

test "a trunk that's refused only under the bark gets no report" with scenarios {
  lopsided = every_step(60, angle => if angle == 180 { "11 8" } else { "40 20" })
  (input, length, reason) = each(
    (
      every_step(60, _ => "40 12"),
      "12",
      "every reading is an open wound, so there's no sound wood to assess",
    ),
    (
      lopsided,
      "2",
      "the radius of 38 on line 1 is more than 4 times the 9 on line 4: check both for a slipped decimal point",
    ),
    (lopsided, "11", "nothing is left of the radius of 11 on line 4"),
    (lopsided, "1000000", "nothing is left of the radius of 40 on line 1"),
    (
      Text("0 40 20\n300 12 open\n60 11 9\n120 40 20\n180 40 20\n240 40 20\n"),
      "12",
      "nothing is left of the radius of 12 on line 2",
    ),
  )

  with_tool(() => {
    expect run_command("--bark {length} -", input: input)
      == refused("under the bark, with {length} taken off, {reason}")
  })
}

test "a file's own refusal comes before any under the bark" with scenarios {
  input = tube + each("30 30 31", "60 open", "30 121 6")
  with_tool(() => {
    result = run_command("--bark {each(1, 6, 30)} -", input: input)
    expect result.exit_code == 1 and result == run_command("-", input: input)
  })
}

test "a reader that goes away ends the tool with 141" with scenarios {
  with_tool(() => {
    process = start_command("tube")
    process.close_output()
    expect process.wait_for_exit(1m) == 141
  })
}

test "a damaged file is refused, or gets the report for all the readings that are left" (
  position: u16,
  new_byte: u8?,
) with scenarios {
  set_time_limit(120s)
  var input = copy "angle,radius,thickness\n30 open # scar\n90, 32.5, open\n{tube}".bytes
  index = Int(position) % input.size
  if new_byte is some(byte) { input[index] = byte } else { input.truncate(index) }
  with_tool(() => {
    write_file("damaged", input)
    result = run_command("damaged")
    rows = rows_in(input) catch unreadable {
      expect result.exit_code == 1 and result.stdout == ""
      expect result.stderr.starts_with("trunk: refused: line {unreadable.line}: ")
      return
    }

    if is_enough(rows) {
      expect result.exit_code == 0 and result.stderr == ""
      expect result.stdout.starts_with("Strength lost")
      expect result.stdout.contains("\nReadings           {rows.size}, ")
      expect result.stdout.contains("\nOpen wounds        none")
        == rows.all(row => row.thickness > 0)
      expect result == run_command("-", input: file_of(rows))
    } else {
      expect result.exit_code == 1 and result.stdout == ""
      expect result.stderr.starts_with("trunk: refused: ")
    }
  })
}

const readme: [u8] = embed "../README.md"

// The indented block of README.md that starts with these words, without its indentation.
fn readme_block(start: Str) -> Text {
  lines = readme.utf8_lossy().lines().map(line => Text(line))
  top = lines.find_where(line => line.starts_with("    {start}")) else panic("README.md has it")
  var block = ""
  for line in lines[top..] {
    if not line.is_empty() and not line.starts_with("    ") { break }
    block.add("{line.trim_prefix("    ")}\n")
  }

  block
}

test "the report on the oak begins as README.md shows" with scenarios {
  with_tool(() => {
    expect readme_block("tmp/main") == "tmp/main examples/oak.txt\n\n"
    write_file("oak.txt", oak)
    result = run_command("oak.txt")
    expect result.exit_code == 0 and result.stderr == ""
    expect result.stdout.cut_text("Bending toward").0 == readme_block("Strength lost")
  })
}

test "the sample file in README.md gets a report, with its wound" with scenarios {
  with_tool(() => {
    result = run_command("-", input: readme_block("angle  radius"))
    expect result.exit_code == 0 and result.stderr == ""
    expect result.stdout.contains(
      "\nReadings           6, with a radius of 39 to 44\nOpen wounds        90.0° to 150.0°\n"
    )
  })
}

test "the oak is judged as README.md shows" with scenarios {
  with_tool(() => {
    options = "--limit 60 --tolerance 0.5"
    expect readme.contains("With `{options}`, the oak's report")
    write_file("oak.txt", oak)
    expect run_command("{options} oak.txt").stdout.contains("\n\n{readme_block("Limit")}Readings")
  })
}

test "the oak's loss under the bark is as README.md shows" with scenarios {
  with_tool(() => {
    expect readme.contains("With `--bark 2`, the oak's first paragraph")
    write_file("oak.txt", oak)
    expect run_command("--bark 2 oak.txt").stdout.contains("\n{readme_block("Under the")}Readings")
  })
}
