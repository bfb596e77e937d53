// How guests play, with the real main on a simulated machine.
import server/scenarios { CommandResult, run_command, write_file }
import ./main { ann, with_tool }

// Following the rules.

test "a guest with one straight stroke plays Sage from both sides" with scenarios {
  with_tool(() => {
    write_file("guests.txt", ann)
    expect run_command("--guests guests.txt ann sage") == CommandResult {
      stdout: """
        Minutes smooth, west-east. A star marks the winner.
        West \\ East  Ann       Sage
        Ann          -         320-345*
        Sage         225-460*  -

        Standings after 2 matches
           Keeper   Smooth  Won  Lost  Habit
        1  Ann     13h 00m    1     1  combs north
        2  Sage     9h 30m    1     1  thinks of three strokes, and makes the best

        The closest match was Ann (west) against Sage (east).
        Sage won by 25 minutes, after 32 passes of the cowlick.
        Its replay is in cowlick.svg.

        """,
    }
  })
}

test "a guest's rules go by the tufts and the score" with scenarios {
  with_tool(() => {
    write_file(
      "guests.txt",
      """
        # Blank lines, and lines that start with #, are skipped.
        keeper Nora: mows, unless she's winning
          tufted behind: firm -40 0 to 40 0 at tuft
          ahead: like echo
          always: firm -60 30 to 60 30, light 60 -30 to -60 -30
        """,
    )

    expect run_command("--guests guests.txt nora echo mary") == CommandResult {
      stdout: """
        Minutes smooth, west-east. A star marks the winner.
        West \\ East  Mary      Nora      Echo
        Mary         -         *340-305  *330-305
        Nora         *290-285  -         310-355*
        Echo         245-400*  295-415*  -

        Standings after 6 matches
           Keeper   Smooth  Won  Lost  Habit
        1  Mary    22h 35m    3     1  combs the last stroke backward
        2  Nora    22h 00m    2     2  mows, unless she's winning
        3  Echo    20h 00m    1     3  copies the last stroke

        The closest match was Nora (west) against Mary (east).
        Nora won by 5 minutes, after 20 passes of the cowlick.
        Its replay is in cowlick.svg.

        """,
    }
  })
}

test "a guest counts all of their strokes, whichever rules made them" with scenarios {
  with_tool(() => {
    write_file(
      "guests.txt",
      """
        keeper Otto: has a plan for everything
          smooth ahead: firm 0 -60 to 0 60, like Wisp, firm -30 20 to 10 -50 at tuft
          behind: like SAGE, firm 50 0 to -50 0
          tufted: firm 20 -45 to -20 45 at tuft
          always: like doodle, like mary
        """,
    )

    expect run_command("--guests guests.txt --seed 2 otto doodle esther") == CommandResult {
      stdout: """
        Minutes smooth, west-east. A star marks the winner.
        West \\ East  Esther    Otto      Doodle
        Esther       -         *305-305  *475-150
        Otto         *350-295  -         *320-295
        Doodle       60-490*   200-360*  -

        Standings after 6 matches
           Keeper   Smooth  Won  Lost  Habit
        1  Esther  26h 05m    3     1  always brushes east
        2  Otto    22h 15m    3     1  has a plan for everything
        3  Doodle  11h 45m    0     4  draws curls wherever she likes

        The closest match was Esther (west) against Otto (east).
        They tied on 5h 05m, and Esther won for being smooth last, after 19 passes of the cowlick.
        Its replay is in cowlick.svg.

        """,
    }
  })
}

// Rules that name an opponent.

test "a rule `against echo` is followed in just the matches with Echo" with scenarios {
  with_tool(() => {
    write_file(
      "guests.txt",
      """
        keeper Nora: has a plan for Echo
          against echo: like mary
          always: firm -80 -60 to 60 60
        """,
    )

    expect run_command("--guests guests.txt nora echo sage") == CommandResult {
      stdout: """
        Minutes smooth, west-east. A star marks the winner.
        West \\ East  Nora      Sage      Echo
        Nora         -         310-320*  *330-305
        Sage         240-405*  -         *415-255
        Echo         245-400*  220-440*  -

        Standings after 6 matches
           Keeper   Smooth  Won  Lost  Habit
        1  Nora    24h 05m    3     1  has a plan for Echo
        2  Sage    23h 35m    3     1  thinks of three strokes, and makes the best
        3  Echo    17h 05m    0     4  copies the last stroke

        The closest match was Nora (west) against Sage (east).
        Sage won by 10 minutes, after 24 passes of the cowlick.
        Its replay is in cowlick.svg.

        """,
    }
  })
}

test "`against` goes with other words, and moves still go round by all strokes" with scenarios {
  with_tool(() => {
    write_file(
      "guests.txt",
      """
        keeper Ida: saves her best for Sage
          behind against SAGE: firm 0 -60 to 0 60, like chase
          against   Sage smooth : light -40 0 to 40 0 at tuft, firm -60 0 to 60 0, like sage
          tufted: firm -70 40 to 70 40
          against esther: like doodle
          always: like wisp, like esther
        """,
    )

    expect run_command("--guests guests.txt --seed 5 ida sage esther") == CommandResult {
      stdout: """
        Minutes smooth, west-east. A star marks the winner.
        West \\ East  Sage      Ida       Esther
        Sage         -         *370-330  320-355*
        Ida          255-380*  -         235-385*
        Esther       165-460*  205-395*  -

        Standings after 6 matches
           Keeper   Smooth  Won  Lost  Habit
        1  Sage    25h 30m    3     1  thinks of three strokes, and makes the best
        2  Ida     20h 15m    1     3  saves her best for Sage
        3  Esther  18h 30m    2     2  always brushes east

        The closest match was Sage (west) against Esther (east).
        Esther won by 35 minutes, after 25 passes of the cowlick.
        Its replay is in cowlick.svg.

        """,
    }
  })
}

test "a rule against someone who's absent, or against two, is never followed" with scenarios {
  with_tool(() => {
    write_file(
      "guests.txt",
      """
        keeper Otto: waits for rivals who never come
          against doodle: firm 0 0 to 0 0
          against chase against mary: like wisp
          against mary against Mary: firm -80 -60 to 60 60
          always: firm 0 -60 to 0 60

        keeper Bea: keeps an eye on Chase
          ahead against chase: light 0 0 to 50 0
          against chase: firm -60 0 to 60 0
          always: firm 50 50 to -50 -20, firm -30 60 to 10 -60
        """,
    )

    expect run_command("--guests guests.txt --seed 2 otto bea chase mary") == CommandResult {
      stdout: """
        Minutes smooth, west-east. A star marks the winner.
        West \\ East  Otto      Bea       Mary      Chase
        Otto         -         305-345*  *400-260  *515-125
        Bea          305-330*  -         *460-190  305-305*
        Mary         195-475*  70-610*   -         *320-160
        Chase        95-510*   *290-290  80-355*   -

        Standings after 12 matches
           Keeper   Smooth  Won  Lost  Habit
        1  Otto    42h 15m    5     1  waits for rivals who never come
        2  Bea     38h 35m    3     3  keeps an eye on Chase
        3  Mary    23h 10m    2     4  combs the last stroke backward
        4  Chase   17h 35m    2     4  chases the nearest tuft

        The closest match was Bea (west) against Chase (east).
        They tied on 5h 05m, and Chase won for being smooth last, after 12 passes of the cowlick.
        Its replay is in cowlick.svg.

        """,
    }
  })
}

// Playing on equal terms.

test "a guest who's always like Sage scores as Sage does, and comes after her" with scenarios {
  with_tool(() => {
    write_file(
      "guests.txt",
      """
        keeper Twin: does whatever Sage would
          always: like sage
        """,
    )

    expect run_command("--guests guests.txt --seed 3 twin Sage esther") == CommandResult {
      stdout: """
        Minutes smooth, west-east. A star marks the winner.
        West \\ East  Sage      Twin      Esther
        Sage         -         230-420*  *330-290
        Twin         230-420*  -         *330-290
        Esther       265-355*  265-355*  -

        Standings after 6 matches
           Keeper   Smooth  Won  Lost  Habit
        1  Sage    22h 15m    3     1  thinks of three strokes, and makes the best
        2  Twin    22h 15m    3     1  does whatever Sage would
        3  Esther  18h 30m    0     4  always brushes east

        The closest match was Sage (west) against Esther (east).
        Sage won by 40 minutes, after 29 passes of the cowlick.
        Its replay is in cowlick.svg.

        """,
    }
  })
}

test "a twin scores as Sage does, even where a guest has a plan for Sage" with scenarios {
  with_tool(() => {
    write_file(
      "guests.txt",
      """
        keeper Twin: does whatever Sage would
          always: like sage
        keeper Ida: gives up when she sees Sage
          against sage: like wisp
          always: firm 0 -60 to 0 60
        """,
    )

    with_sage = run_command("--guests guests.txt ida sage")
    with_twin = run_command("--guests guests.txt ida twin")
    expect with_sage.exit_code == 0 and with_twin.exit_code == 0
    expect with_twin.stdout.lines()[..4].join("\n").replace("Twin", "Sage")
      == with_sage.stdout.lines()[..4].join("\n")
  })
}

test "guests who are level go in their file's order, and only those who are named play"
    with scenarios {
  with_tool(() => {
    write_file(
      "guests.txt",
      """
        keeper Zed: combs <corner> & corner: #1
        always: firm -100 -100 to 100 100

        keeper Unused: stays at home
        always: light 0 0 to 0 0

        keeper annaBELLE:   is Zed's double
            always:   firm  -100 -100  to  100 100
        """,
    )

    expect run_command("--guests guests.txt --seed 7 ANNABELLE zed chase") == CommandResult {
      stdout: """
        Minutes smooth, west-east. A star marks the winner.
        West \\ East  Zed       annaBELLE  Chase
        Zed          -         295-405*   *410-115
        annaBELLE    295-405*  -          *410-115
        Chase        105-460*  105-460*   -

        Standings after 6 matches
           Keeper      Smooth  Won  Lost  Habit
        1  Zed        26h 10m    3     1  combs <corner> & corner: #1
        2  annaBELLE  26h 10m    3     1  is Zed's double
        3  Chase       7h 20m    0     4  chases the nearest tuft

        The closest match was Zed (west) against annaBELLE (east).
        annaBELLE won by 110 minutes, after 30 passes of the cowlick.
        Its replay is in cowlick.svg.

        """,
    }
  })
}
