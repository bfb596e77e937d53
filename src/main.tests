// These tests run the real main on a simulated machine.
import server/scenarios { CommandResult, read_file, run_command, write_file }

pub const ann = "keeper Ann: combs north\n  always: firm 0 -60 to 0 60\n"

pub fn with_tool(scene: fn()) { scenarios.run(main, autostart: false, scene) }

test "two keepers play from both sides, and the standings are printed" with scenarios {
  with_tool(() => {
    expect run_command("echo chase --seed 2") == CommandResult {
      stdout: """
        Minutes smooth, west-east. A star marks the winner.
        West \\ East  Chase     Echo
        Chase        -         320-345*
        Echo         255-390*  -

        Standings after 2 matches
           Keeper   Smooth  Won  Lost  Habit
        1  Chase   11h 50m    1     1  chases the nearest tuft
        2  Echo    10h 00m    1     1  copies the last stroke

        The closest match was Chase (west) against Echo (east).
        Echo won by 25 minutes, after 32 passes of the cowlick.
        Its replay is in cowlick.svg.

        """,
    }
  })
}

// The standings were added up from the grid by hand.
test "time outranks wins, either side can win, and names can come in any order" with scenarios {
  with_tool(() => {
    keepers = each("chase wisp mary", "mary wisp mary chase")
    expect run_command("{keepers} --seed 5") == CommandResult {
      stdout: """
        Minutes smooth, west-east. A star marks the winner.
        West \\ East  Chase     Mary     Wisp
        Chase        -         90-330*  *505-85
        Mary         *225-205  -        *265-265
        Wisp         0-600*    75-455*  -

        Standings after 6 matches
           Keeper   Smooth  Won  Lost  Habit
        1  Chase   23h 20m    2     2  chases the nearest tuft
        2  Mary    21h 15m    4     0  combs the last stroke backward
        3  Wisp     7h 05m    0     4  barely touches a hair

        The closest match was Mary (west) against Wisp (east).
        They tied on 4h 25m, and Mary won for being smooth last, after 15 passes of the cowlick.
        Its replay is in cowlick.svg.

        """,
    }
  })
}

test "Doodle scores as ever on the morning when she doesn't curl around the cowlick"
    with scenarios {
  with_tool(() => {
    expect run_command("--seed 2137 doodle echo") == CommandResult {
      stdout: """
        Minutes smooth, west-east. A star marks the winner.
        West \\ East  Echo      Doodle
        Echo         -         *325-245
        Doodle       *300-275  -

        Standings after 2 matches
           Keeper   Smooth  Won  Lost  Habit
        1  Echo    10h 00m    1     1  copies the last stroke
        2  Doodle   9h 05m    1     1  draws curls wherever she likes

        The closest match was Doodle (west) against Echo (east).
        Doodle won by 25 minutes, after 24 passes of the cowlick.
        Its replay is in cowlick.svg.

        """,
    }
  })
}

test "a keeper can't play alone, and a stranger can't play" with scenarios {
  with_tool(() => {
    alone = "cowlick: name at least two different keepers (see --help)\n"
    expect run_command("echo") == CommandResult { exit_code: 2, stderr: alone }
    expect run_command("echo echo") == CommandResult { exit_code: 2, stderr: alone }
    expect run_command("echo bob").exit_code == 2
    expect run_command("--seed soon").exit_code == 2
  })
}

test "a guest who's always like Sage scores as Sage does, and comes after her" with scenarios {
  with_tool(() => {
    write_file(
      "guests.txt",
      """
        keeper Twin: does whatever Sage would
          always: like sage
        """,
    )

    expect run_command("--guests guests.txt --seed 3 twin Sage esther") == CommandResult {
      stdout: """
        Minutes smooth, west-east. A star marks the winner.
        West \\ East  Sage      Twin      Esther
        Sage         -         230-420*  *330-290
        Twin         230-420*  -         *330-290
        Esther       265-355*  265-355*  -

        Standings after 6 matches
           Keeper   Smooth  Won  Lost  Habit
        1  Sage    22h 15m    3     1  thinks of three strokes, and makes the best
        2  Twin    22h 15m    3     1  does whatever Sage would
        3  Esther  18h 30m    0     4  always brushes east

        The closest match was Sage (west) against Esther (east).
        Sage won by 40 minutes, after 29 passes of the cowlick.
        Its replay is in cowlick.svg.

        """,
    }
  })
}

test "the ticket's Nora plays Echo and Mary" with scenarios {
  with_tool(() => {
    write_file(
      "guests.txt",
      """
        # Blank lines, and lines that start with #, are skipped.
        keeper Nora: mows, unless she's winning
          tufted behind: firm -40 0 to 40 0 at tuft
          ahead: like echo
          always: firm -60 30 to 60 30, light 60 -30 to -60 -30
        """,
    )

    expect run_command("--guests guests.txt nora echo mary") == CommandResult {
      stdout: """
        Minutes smooth, west-east. A star marks the winner.
        West \\ East  Mary      Nora      Echo
        Mary         -         *340-305  *330-305
        Nora         *290-285  -         310-355*
        Echo         245-400*  295-415*  -

        Standings after 6 matches
           Keeper   Smooth  Won  Lost  Habit
        1  Mary    22h 35m    3     1  combs the last stroke backward
        2  Nora    22h 00m    2     2  mows, unless she's winning
        3  Echo    20h 00m    1     3  copies the last stroke

        The closest match was Nora (west) against Mary (east).
        Nora won by 5 minutes, after 20 passes of the cowlick.
        Its replay is in cowlick.svg.

        """,
    }
  })
}

test "guests who are level go in their file's order, and only those who are named play"
    with scenarios {
  with_tool(() => {
    write_file(
      "guests.txt",
      """
        keeper Zed: combs <corner> & corner: #1
        always: firm -100 -100 to 100 100

        keeper Unused: stays at home
        always: light 0 0 to 0 0

        keeper annaBELLE:   is Zed's double
            always:   firm  -100 -100  to  100 100
        """,
    )

    expect run_command("--guests guests.txt --seed 7 ANNABELLE zed chase") == CommandResult {
      stdout: """
        Minutes smooth, west-east. A star marks the winner.
        West \\ East  Zed       annaBELLE  Chase
        Zed          -         295-405*   *410-115
        annaBELLE    295-405*  -          *410-115
        Chase        105-460*  105-460*   -

        Standings after 6 matches
           Keeper      Smooth  Won  Lost  Habit
        1  Zed        26h 10m    3     1  combs <corner> & corner: #1
        2  annaBELLE  26h 10m    3     1  is Zed's double
        3  Chase       7h 20m    0     4  chases the nearest tuft

        The closest match was Zed (west) against annaBELLE (east).
        annaBELLE won by 110 minutes, after 30 passes of the cowlick.
        Its replay is in cowlick.svg.

        """,
    }
  })
}

test "a guest counts all of their strokes, whichever rules made them" with scenarios {
  with_tool(() => {
    write_file(
      "guests.txt",
      """
        keeper Otto: has a plan for everything
          smooth ahead: firm 0 -60 to 0 60, like Wisp, firm -30 20 to 10 -50 at tuft
          behind: like SAGE, firm 50 0 to -50 0
          tufted: firm 20 -45 to -20 45 at tuft
          always: like doodle, like mary
        """,
    )

    expect run_command("--guests guests.txt --seed 2 otto doodle esther") == CommandResult {
      stdout: """
        Minutes smooth, west-east. A star marks the winner.
        West \\ East  Esther    Otto      Doodle
        Esther       -         *305-305  *475-150
        Otto         *350-295  -         *320-295
        Doodle       60-490*   200-360*  -

        Standings after 6 matches
           Keeper   Smooth  Won  Lost  Habit
        1  Esther  26h 05m    3     1  always brushes east
        2  Otto    22h 15m    3     1  has a plan for everything
        3  Doodle  11h 45m    0     4  draws curls wherever she likes

        The closest match was Esther (west) against Otto (east).
        They tied on 5h 05m, and Esther won for being smooth last, after 19 passes of the cowlick.
        Its replay is in cowlick.svg.

        """,
    }
  })
}

test "a guest keeps a trick for Echo" with scenarios {
  with_tool(() => {
    write_file(
      "guests.txt",
      """
        keeper Nora: has a plan for Echo
          against echo: like mary
          always: firm -80 -60 to 60 60
        """,
    )

    expect run_command("--guests guests.txt nora echo sage") == CommandResult {
      stdout: """
        Minutes smooth, west-east. A star marks the winner.
        West \\ East  Nora      Sage      Echo
        Nora         -         310-320*  *330-305
        Sage         240-405*  -         *415-255
        Echo         245-400*  220-440*  -

        Standings after 6 matches
           Keeper   Smooth  Won  Lost  Habit
        1  Nora    24h 05m    3     1  has a plan for Echo
        2  Sage    23h 35m    3     1  thinks of three strokes, and makes the best
        3  Echo    17h 05m    0     4  copies the last stroke

        The closest match was Nora (west) against Sage (east).
        Sage won by 10 minutes, after 24 passes of the cowlick.
        Its replay is in cowlick.svg.

        """,
    }
  })
}

test "`against` goes with other words, and moves still go round by all strokes" with scenarios {
  with_tool(() => {
    write_file(
      "guests.txt",
      """
        keeper Ida: saves her best for Sage
          behind against SAGE: firm 0 -60 to 0 60, like chase
          against   Sage smooth : light -40 0 to 40 0 at tuft, firm -60 0 to 60 0, like sage
          tufted: firm -70 40 to 70 40
          against esther: like doodle
          always: like wisp, like esther
        """,
    )

    expect run_command("--guests guests.txt --seed 5 ida sage esther") == CommandResult {
      stdout: """
        Minutes smooth, west-east. A star marks the winner.
        West \\ East  Sage      Ida       Esther
        Sage         -         *370-330  320-355*
        Ida          255-380*  -         235-385*
        Esther       165-460*  205-395*  -

        Standings after 6 matches
           Keeper   Smooth  Won  Lost  Habit
        1  Sage    25h 30m    3     1  thinks of three strokes, and makes the best
        2  Ida     20h 15m    1     3  saves her best for Sage
        3  Esther  18h 30m    2     2  always brushes east

        The closest match was Sage (west) against Esther (east).
        Esther won by 35 minutes, after 25 passes of the cowlick.
        Its replay is in cowlick.svg.

        """,
    }
  })
}

test "a rule against someone who's absent, or against two, is never followed" with scenarios {
  with_tool(() => {
    write_file(
      "guests.txt",
      """
        keeper Otto: waits for rivals who never come
          against doodle: firm 0 0 to 0 0
          against chase against mary: like wisp
          against mary against Mary: firm -80 -60 to 60 60
          always: firm 0 -60 to 0 60

        keeper Bea: keeps an eye on Chase
          ahead against chase: light 0 0 to 50 0
          against chase: firm -60 0 to 60 0
          always: firm 50 50 to -50 -20, firm -30 60 to 10 -60
        """,
    )

    expect run_command("--guests guests.txt --seed 2 otto bea chase mary") == CommandResult {
      stdout: """
        Minutes smooth, west-east. A star marks the winner.
        West \\ East  Otto      Bea       Mary      Chase
        Otto         -         305-345*  *400-260  *515-125
        Bea          305-330*  -         *460-190  305-305*
        Mary         195-475*  70-610*   -         *320-160
        Chase        95-510*   *290-290  80-355*   -

        Standings after 12 matches
           Keeper   Smooth  Won  Lost  Habit
        1  Otto    42h 15m    5     1  waits for rivals who never come
        2  Bea     38h 35m    3     3  keeps an eye on Chase
        3  Mary    23h 10m    2     4  combs the last stroke backward
        4  Chase   17h 35m    2     4  chases the nearest tuft

        The closest match was Bea (west) against Chase (east).
        They tied on 5h 05m, and Chase won for being smooth last, after 12 passes of the cowlick.
        Its replay is in cowlick.svg.

        """,
    }
  })
}

test "a twin scores as Sage does, even where a guest has a plan for Sage" with scenarios {
  with_tool(() => {
    write_file(
      "guests.txt",
      """
        keeper Twin: does whatever Sage would
          always: like sage
        keeper Ida: gives up when she sees Sage
          against sage: like wisp
          always: firm 0 -60 to 0 60
        """,
    )

    with_sage = run_command("--guests guests.txt ida sage")
    with_twin = run_command("--guests guests.txt ida twin")
    expect with_sage.exit_code == 0 and with_twin.exit_code == 0
    expect with_twin.stdout.lines()[..4].join("\n").replace("Twin", "Sage")
      == with_sage.stdout.lines()[..4].join("\n")
  })
}

test "the ticket's Ann plays Sage, when --guests is typed as it was meant" with scenarios {
  with_tool(() => {
    write_file("guests.txt", ann)
    expect run_command("--guests guests.txt ann sage") == CommandResult {
      stdout: """
        Minutes smooth, west-east. A star marks the winner.
        West \\ East  Ann       Sage
        Ann          -         320-345*
        Sage         225-460*  -

        Standings after 2 matches
           Keeper   Smooth  Won  Lost  Habit
        1  Ann     13h 00m    1     1  combs north
        2  Sage     9h 30m    1     1  thinks of three strokes, and makes the best

        The closest match was Ann (west) against Sage (east).
        Sage won by 25 minutes, after 32 passes of the cowlick.
        Its replay is in cowlick.svg.

        """,
    }
  })
}

test "an option that's given twice is refused, and nothing is saved" with scenarios {
  with_tool(() => {
    (options, name) = each(
      ("--guests one.txt --guests two.txt", "--guests"),
      ("--guests one.txt --guests two.txt --out one.txt", "--guests"),
      ("--guests=one.txt ann echo --guests one.txt", "--guests"),
      ("--seed 2 echo mary --seed=2", "--seed"),
      ("--seed 1 --seed 3", "--seed"),
      ("--out day.svg --out day.svg", "--out"),
      ("-o day.svg --out cowlick.svg", "--out"),
      ("--out=day.svg -ocowlick.svg", "--out"),
      ("-o day.svg -o day.svg", "--out"),
    )

    write_file("one.txt", ann)
    write_file("two.txt", "keeper Bo: combs east\n  always: firm -60 0 to 60 0\n")
    expect run_command(options)
      == CommandResult { exit_code: 2, stderr: "cowlick: {name} was given twice (see --help)\n" }
    expect read_file("one.txt") == ann
    expect read_file("cowlick.svg") is none and read_file("day.svg") is none
  })
}

test "a name in two cases is one keeper, and a stranger is told who there is" with scenarios {
  with_tool(() => {
    write_file("guests.txt", "keeper Ann: is fine\nalways: like chase")
    alone = "cowlick: name at least two different keepers (see --help)\n"
    expect run_command("--guests guests.txt {each("ann", "ANN ann", "Echo echo")}")
      == CommandResult { exit_code: 2, stderr: alone }

    everyone = "esther, chase, echo, wisp, mary, doodle, sage, ann"
    expect run_command("--guests guests.txt ann echo bob") == CommandResult {
      exit_code: 2,
      stderr: "cowlick: KEEPER has to be one of {everyone} (see --help)\n",
    }
  })
}

test "the help mentions guests" with scenarios {
  with_tool(() => {
    expect run_command("--help").stdout.contains("--guests FILE")
  })
}

test "a seed may be negative, and a keeper who's named twice, in any case, enters once"
    with scenarios {
  with_tool(() => {
    expect run_command("--seed -7 -o day.svg WISP doodle Wisp Esther") == CommandResult {
      stdout: """
        Minutes smooth, west-east. A star marks the winner.
        West \\ East  Esther   Doodle    Wisp
        Esther       -        *540-100  *660-60
        Doodle       45-555*  -         *595-25
        Wisp         0-715*   0-685*    -

        Standings after 6 matches
           Keeper   Smooth  Won  Lost  Habit
        1  Esther  41h 10m    4     0  always brushes east
        2  Doodle  23h 45m    2     2  draws curls wherever she likes
        3  Wisp     1h 25m    0     4  barely touches a hair

        The closest match was Esther (west) against Doodle (east).
        Esther won by 440 minutes, after 7 passes of the cowlick.
        Its replay is in day.svg.

        """,
    }
  })
}

test "an option's value may follow an equals sign, and the same command gives the same bytes"
    with scenarios {
  with_tool(() => {
    command = "mary wisp --seed=5 --out=day.svg"
    first = run_command(command)
    expect first == CommandResult {
      stdout: """
        Minutes smooth, west-east. A star marks the winner.
        West \\ East  Mary     Wisp
        Mary         -        *265-265
        Wisp         75-455*  -

        Standings after 2 matches
           Keeper   Smooth  Won  Lost  Habit
        1  Mary    12h 00m    2     0  combs the last stroke backward
        2  Wisp     5h 40m    0     2  barely touches a hair

        The closest match was Mary (west) against Wisp (east).
        They tied on 4h 25m, and Mary won for being smooth last, after 15 passes of the cowlick.
        Its replay is in day.svg.

        """,
    }

    saved = read_file("day.svg") else panic("the replay wasn't saved")
    expect run_command(command) == first and read_file("day.svg") == saved
  })
}
