// Saving the replay, with the real main on a simulated machine. test/saving.sh has links, devices
// and huge files.
import file_details
import server/scenarios { CommandResult, read_file, run_command, write_file }
import ./main { ann, with_tool }
import ./replay

const yesterdays_replay = "<svg><title>The Cowlick That Stayed: Wisp and Sage</title></svg>"

fn not_a_replay(name: Str) -> CommandResult {
  problem = "it isn't a replay, so it won't be replaced: choose another --out"
  CommandResult { exit_code: 2, stderr: "cowlick: {name}: {problem}\n" }
}

// Where the replay goes.

test "the replay is of the closest match, and goes where it's told" with scenarios {
  with_tool(() => {
    expect run_command("chase echo --seed 2 -o day.svg").stdout.ends_with("is in day.svg.\n")
    expect (read_file("day.svg") else "").contains(": Chase and Echo</title>")
    expect read_file("cowlick.svg") is none
  })
}

test "a replay that can't be saved is an error" with scenarios {
  with_tool(() => {
    result = run_command("chase echo --out nowhere/day.svg")
    expect result.exit_code == 1 and result.stdout == ""
    expect result.stderr.contains("no such file or folder")
  })
}

test "two runs may save to one path at once" with scenarios {
  with_tool(() => {
    runs = [scenarios.start_command("chase echo"), scenarios.start_command("wisp mary")]
    for run in runs { expect run.wait_for_exit(10s) == 0 }
    saved = read_file("cowlick.svg") else ""
    expect replay.is_replay(saved) and saved.ends_with("</svg>\n")
  })
}

// What it may replace.

test "the replay replaces an empty file or another replay, whatever its name" with scenarios {
  with_tool(() => {
    (options, name) = each(("", "cowlick.svg"), ("--out day.txt", "day.txt"))
    write_file(name, each("", yesterdays_replay))
    expect run_command("chase echo {options}").exit_code == 0
    saved = read_file(name) else ""
    expect saved.starts_with("<svg ") and saved.ends_with("</svg>\n")
  })
}

test "the results are printed in full when the replay takes an empty file's place" with scenarios {
  with_tool(() => {
    write_file("empty.txt", "")
    expect run_command("--seed 2261 --out empty.txt sage esther") == CommandResult {
      stdout: """
        Minutes smooth, west-east. A star marks the winner.
        West \\ East  Sage      Esther
        Sage         -         270-395*
        Esther       175-480*  -

        Standings after 2 matches
           Keeper   Smooth  Won  Lost  Habit
        1  Sage    12h 30m    1     1  thinks of three strokes, and makes the best
        2  Esther   9h 30m    1     1  always brushes east

        The closest match was Sage (west) against Esther (east).
        Esther won by 125 minutes, after 32 passes of the cowlick.
        Its replay is in empty.txt.

        """,
    }
  })
}

test "a file counts as a replay only if the title ends within 1,000 bytes" with scenarios {
  with_tool(() => {
    (title_end, exit_code) = each((1000, 0), (1001, 2))
    write_file("cowlick.svg", "<svg{"<title>The Cowlick That Stayed".pad_start(title_end - 4)}: Bo")
    expect run_command("chase echo").exit_code == exit_code
  })
}

// What it must leave alone.

test "neither --out in place of --guests nor the default name destroys a file" with scenarios {
  with_tool(() => {
    drawing = "<svg xmlns='http://www.w3.org/2000/svg'><title>My own drawing</title></svg>\n"
    (options, name, contents) =
      each(("--out guests.txt", "guests.txt", ann), ("", "cowlick.svg", drawing))

    write_file(name, contents)
    expect run_command("{options} echo mary") == not_a_replay(name)
    expect read_file(name) == contents
  })
}

test "a file that can't be read to tell is left alone, though it could be written" with scenarios {
  with_tool(() => {
    contents = each(ann, yesterdays_replay)
    write_file("cowlick.svg", contents)
    scenarios.main_host().run_function(() => file_details.chmod("cowlick.svg", 0o200))
    expect run_command("chase echo")
      == CommandResult { exit_code: 1, stderr: "cowlick: \"cowlick.svg\": access is denied\n" }
    expect read_file("cowlick.svg") == contents
  })
}

test "the replay isn't saved over the guests' file" with scenarios {
  with_tool(() => {
    (file, options) = each(
      ("guests.txt", "--out guests.txt"),
      ("guests.txt", "--out ./guests.txt"),
      ("./guests.txt", "-o guests.txt"),
      ("cowlick.svg", ""),
    )

    write_file(file.trim_prefix("./"), ann)
    problem = "the replay would be saved over the guests' file, so choose another --out"
    expect run_command("--guests {file} {options} ann sage")
      == CommandResult { exit_code: 2, stderr: "cowlick: {file}: {problem}\n" }
    expect read_file(file.trim_prefix("./")) == ann
  })
}

test "a copy of the guests' file is kept like any other" with scenarios {
  with_tool(() => {
    write_file("guests.txt", ann)
    write_file("copy.txt", ann)
    expect run_command("--guests guests.txt --out copy.txt ann echo") == not_a_replay("copy.txt")
    expect read_file("copy.txt") == ann and read_file("guests.txt") == ann
  })
}

// Which refusal comes first.

test "a guests' file that can't be read comes before a mistake in the names or in --out"
    with scenarios {
  with_tool(() => {
    write_file("letter.txt", "Dear Bo,\n")
    expect run_command("--guests missing.txt --out letter.txt nobody") == CommandResult {
      exit_code: 1,
      stderr: "cowlick: \"missing.txt\": no such file or folder\n",
    }

    expect read_file("letter.txt") == "Dear Bo,\n"
  })
}

test "a mistake in the file or the names comes before one in --out" with scenarios {
  with_tool(() => {
    (file, names, message) = each(
      ("", "ann sage", "guests.txt:1: the file has no guests"),
      (ann, "ann", "name at least two different keepers (see --help)"),
    )

    write_file("guests.txt", file)
    write_file("letter.txt", "Dear Bo,")
    expect run_command("--guests guests.txt --out {each("guests.txt", "letter.txt")} {names}")
      == CommandResult { exit_code: 2, stderr: "cowlick: {message}\n" }
    expect read_file("guests.txt") == file and read_file("letter.txt") == "Dear Bo,"
  })
}
