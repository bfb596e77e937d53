// Reading the guests' file, with the real main on a simulated machine. guest_file.tests has each
// kind of mistake.
import server/scenarios { CommandResult, read_file, run_command, write_file }
import ./main { ann, with_tool }

test "a file may be written with tabs and CR LF, and a habit keeps its spaces" with scenarios {
  with_tool(() => {
    write_file(
      "guests.txt",
      "# Written with tabs and CR LF.\r\n"
        + "keeper\tUna:\tcombs  up, then across\r\n"
        + "\t# She rests while she leads.\r\n"
        + "\tahead\tsmooth:\tlight 0 0 to 0 0\r\n"
        + "\tagainst\tDOODLE behind :\tlike\tSage\r\n"
        + "\talways:\tfirm\t0 -70 to 0 70 ,firm -50 0 to 50 0\tat tuft\r\n",
    )

    expect run_command("--guests guests.txt --seed 11 una doodle chase") == CommandResult {
      stdout: """
        Minutes smooth, west-east. A star marks the winner.
        West \\ East  Chase     Una       Doodle
        Chase        -         245-280*  *275-220
        Una          *260-245  -         270-270*
        Doodle       110-415*  220-360*  -

        Standings after 6 matches
           Keeper   Smooth  Won  Lost  Habit
        1  Chase   19h 40m    2     2  chases the nearest tuft
        2  Una     19h 30m    3     1  combs  up, then across
        3  Doodle  13h 40m    1     3  draws curls wherever she likes

        The closest match was Una (west) against Doodle (east).
        They tied on 4h 30m, and Doodle won for being smooth last, after 16 passes of the cowlick.
        Its replay is in cowlick.svg.

        """,
    }
  })
}

test "a file of guests that can't be read is an error" with scenarios {
  with_tool(() => {
    latin_1: List<u8> = ['#', 0xe9]
    write_file("latin.txt", latin_1)
    name = each("missing.txt", "latin.txt")
    result = run_command("--guests {name} echo mary")
    expect result.exit_code == 1 and result.stdout == "" and result.stderr.contains(name)
    expect read_file("cowlick.svg") is none
  })
}

// Files that are refused.

test "a file with a mistake is refused whole, whoever is entered" with scenarios {
  with_tool(() => {
    (rest, message) = each(
      (
        "\n# Bo isn't entered.\nkeeper Bo: overreaches\n  always: like echo, firm 0 0 to 101 0\n",
        "6: `101` isn't a whole number from -100 to 100",
      ),
      (
        "keeper Bo: has no last rule\n  smooth: like echo\n  tufted: like sage\n",
        "3: Bo needs a last rule, `always`",
      ),
      (
        "\nkeeper SAGE: is an impostor\n  always: like wisp\n",
        "4: the name SAGE is taken by another keeper",
      ),
    )

    write_file("guests.txt", "keeper Ann: is fine\n  always: like chase\n{rest}")
    expect run_command("--guests guests.txt {each("", "ann sage", "echo mary", "bo")}")
      == CommandResult { exit_code: 2, stderr: "cowlick: guests.txt:{message}\n" }
    expect read_file("cowlick.svg") is none
  })
}

test "a tab inside a habit is refused" with scenarios {
  with_tool(() => {
    write_file(
      "guests.txt",
      """
        keeper Ann: combs north
          always: firm 0 -60 to 0 60
        keeper Bo: combs\teast
          always: firm -60 0 to 60 0
        """,
    )

    problem = "a habit can't have a control character, U+FFFE or U+FFFF"
    expect run_command("--guests guests.txt")
      == CommandResult { exit_code: 2, stderr: "cowlick: guests.txt:3: {problem}\n" }
  })
}

test "a faulty `against` is refused like any other mistake" with scenarios {
  with_tool(() => {
    (file, message) = each(
      (
        """
          keeper Ann: combs north
            always: firm 0 -60 to 0 60
          keeper Bo: watches Ann
            against ann: like echo
            always: like sage, like mary
          """,
        "4: `against` takes one of the seven, and not `ann`",
      ),
      (
        """
          keeper Ann: forgets who
            against wisp: like chase
            tufted against: like echo
            always: firm 0 -60 to 0 60
          """,
        "3: `against` needs the name of one of the seven",
      ),
      (
        """
          # Ann's plans
          keeper Ann: only has eyes for Sage
            against echo: like mary
            always against sage: like esther
            always: like wisp
          """,
        "4: `always` has to stand alone",
      ),
    )

    write_file("guests.txt", file)
    expect run_command("--guests guests.txt")
      == CommandResult { exit_code: 2, stderr: "cowlick: guests.txt:{message}\n" }
    expect read_file("cowlick.svg") is none
  })
}

test "a second guest who begins with `Keeper` is shown what to write" with scenarios {
  with_tool(() => {
    write_file("guests.txt", "{ann}Keeper Bo: copies\n  always: like echo\n")
    problem = "`always` has to be a guest's last rule, so only `keeper NAME: HABIT` can follow it"
    expect run_command("--guests guests.txt")
      == CommandResult { exit_code: 2, stderr: "cowlick: guests.txt:3: {problem}\n" }
  })
}

// Which of two mistakes is reported.

test "a missing `always` is reported before a faulty move" with scenarios {
  with_tool(() => {
    write_file(
      "guests.txt",
      """
        # No last rule, and a faulty move.
        keeper Bo: is in a hurry
          behind: like echo
          ahead: firm 0 0 to 200 0
        keeper Ann: combs north
          always: firm 0 -60 to 0 60
        """,
    )

    problem = "Bo needs a last rule, `always`"
    expect run_command("--guests guests.txt")
      == CommandResult { exit_code: 2, stderr: "cowlick: guests.txt:2: {problem}\n" }
  })
}

test "a faulty move is reported before a misspelled `always` below it" with scenarios {
  with_tool(() => {
    write_file(
      "guests.txt",
      """
        # A faulty move, and then a misspelled last rule.
        keeper Bo: is in a hurry
          behind: like echo
          ahead: firm 0 0 to 200 0
          alwys: like sage
        """,
    )

    problem = "`200` isn't a whole number from -100 to 100"
    expect run_command("--guests guests.txt")
      == CommandResult { exit_code: 2, stderr: "cowlick: guests.txt:4: {problem}\n" }
  })
}
