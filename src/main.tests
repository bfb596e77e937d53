// These tests run the real main on a simulated machine, and cover the results and the command line.
// The rest are in main_guests.tests, main_guest_file.tests and main_saving.tests.
import server/scenarios { CommandResult, read_file, run_command, write_file }

// A good guests' file.
pub const ann = "keeper Ann: combs north\n  always: firm 0 -60 to 0 60\n"

pub fn with_tool(scene: fn()) { scenarios.run(main, autostart: false, scene) }

// The results.

test "two keepers play from both sides, and the standings are printed" with scenarios {
  with_tool(() => {
    expect run_command("echo chase --seed 2") == CommandResult {
      stdout: """
        Minutes smooth, west-east. A star marks the winner.
        West \\ East  Chase     Echo
        Chase        -         320-345*
        Echo         255-390*  -

        Standings after 2 matches
           Keeper   Smooth  Won  Lost  Habit
        1  Chase   11h 50m    1     1  chases the nearest tuft
        2  Echo    10h 00m    1     1  copies the last stroke

        The closest match was Chase (west) against Echo (east).
        Echo won by 25 minutes, after 32 passes of the cowlick.
        Its replay is in cowlick.svg.

        """,
    }
  })
}

// The standings were added up from the grid by hand.
test "time outranks wins, either side can win, and names can come in any order" with scenarios {
  with_tool(() => {
    keepers = each("chase wisp mary", "mary wisp mary chase")
    expect run_command("{keepers} --seed 5") == CommandResult {
      stdout: """
        Minutes smooth, west-east. A star marks the winner.
        West \\ East  Chase     Mary     Wisp
        Chase        -         90-330*  *505-85
        Mary         *225-205  -        *265-265
        Wisp         0-600*    75-455*  -

        Standings after 6 matches
           Keeper   Smooth  Won  Lost  Habit
        1  Chase   23h 20m    2     2  chases the nearest tuft
        2  Mary    21h 15m    4     0  combs the last stroke backward
        3  Wisp     7h 05m    0     4  barely touches a hair

        The closest match was Mary (west) against Wisp (east).
        They tied on 4h 25m, and Mary won for being smooth last, after 15 passes of the cowlick.
        Its replay is in cowlick.svg.

        """,
    }
  })
}

test "a tournament is played in full on a morning that had to be drawn again" with scenarios {
  with_tool(() => {
    expect run_command("--seed 2137 doodle echo") == CommandResult {
      stdout: """
        Minutes smooth, west-east. A star marks the winner.
        West \\ East  Echo      Doodle
        Echo         -         *325-245
        Doodle       *300-275  -

        Standings after 2 matches
           Keeper   Smooth  Won  Lost  Habit
        1  Echo    10h 00m    1     1  copies the last stroke
        2  Doodle   9h 05m    1     1  draws curls wherever she likes

        The closest match was Doodle (west) against Echo (east).
        Doodle won by 25 minutes, after 24 passes of the cowlick.
        Its replay is in cowlick.svg.

        """,
    }
  })
}

// Who enters.

test "a seed may be negative, and a keeper who's named twice, in any case, enters once"
    with scenarios {
  with_tool(() => {
    expect run_command("--seed -7 -o day.svg WISP doodle Wisp Esther") == CommandResult {
      stdout: """
        Minutes smooth, west-east. A star marks the winner.
        West \\ East  Esther   Doodle    Wisp
        Esther       -        *540-100  *660-60
        Doodle       45-555*  -         *595-25
        Wisp         0-715*   0-685*    -

        Standings after 6 matches
           Keeper   Smooth  Won  Lost  Habit
        1  Esther  41h 10m    4     0  always brushes east
        2  Doodle  23h 45m    2     2  draws curls wherever she likes
        3  Wisp     1h 25m    0     4  barely touches a hair

        The closest match was Esther (west) against Doodle (east).
        Esther won by 440 minutes, after 7 passes of the cowlick.
        Its replay is in day.svg.

        """,
    }
  })
}

test "a keeper can't play alone, and a stranger can't play" with scenarios {
  with_tool(() => {
    alone = "cowlick: name at least two different keepers (see --help)\n"
    expect run_command("echo") == CommandResult { exit_code: 2, stderr: alone }
    expect run_command("echo echo") == CommandResult { exit_code: 2, stderr: alone }
    expect run_command("echo bob").exit_code == 2
    expect run_command("--seed soon").exit_code == 2
  })
}

test "a name in two cases is one keeper, and a stranger is told who there is" with scenarios {
  with_tool(() => {
    write_file("guests.txt", "keeper Ann: is fine\nalways: like chase")
    alone = "cowlick: name at least two different keepers (see --help)\n"
    expect run_command("--guests guests.txt {each("ann", "ANN ann", "Echo echo")}")
      == CommandResult { exit_code: 2, stderr: alone }

    everyone = "esther, chase, echo, wisp, mary, doodle, sage, ann"
    expect run_command("--guests guests.txt ann echo bob") == CommandResult {
      exit_code: 2,
      stderr: "cowlick: KEEPER has to be one of {everyone} (see --help)\n",
    }
  })
}

// The options.

test "an option's value may follow an equals sign, and the same command gives the same bytes"
    with scenarios {
  with_tool(() => {
    command = "mary wisp --seed=5 --out=day.svg"
    first = run_command(command)
    expect first == CommandResult {
      stdout: """
        Minutes smooth, west-east. A star marks the winner.
        West \\ East  Mary     Wisp
        Mary         -        *265-265
        Wisp         75-455*  -

        Standings after 2 matches
           Keeper   Smooth  Won  Lost  Habit
        1  Mary    12h 00m    2     0  combs the last stroke backward
        2  Wisp     5h 40m    0     2  barely touches a hair

        The closest match was Mary (west) against Wisp (east).
        They tied on 4h 25m, and Mary won for being smooth last, after 15 passes of the cowlick.
        Its replay is in day.svg.

        """,
    }

    saved = read_file("day.svg") else panic("the replay wasn't saved")
    expect run_command(command) == first and read_file("day.svg") == saved
  })
}

test "an option that's given twice is refused, and nothing is saved" with scenarios {
  with_tool(() => {
    (options, name) = each(
      ("--guests one.txt --guests two.txt", "--guests"),
      ("--guests one.txt --guests two.txt --out one.txt", "--guests"),
      ("--guests=one.txt ann echo --guests one.txt", "--guests"),
      ("--seed 2 echo mary --seed=2", "--seed"),
      ("--seed 1 --seed 3", "--seed"),
      ("--out day.svg --out day.svg", "--out"),
      ("-o day.svg --out cowlick.svg", "--out"),
      ("--out=day.svg -ocowlick.svg", "--out"),
      ("-o day.svg -o day.svg", "--out"),
    )

    write_file("one.txt", ann)
    write_file("two.txt", "keeper Bo: combs east\n  always: firm -60 0 to 60 0\n")
    expect run_command(options)
      == CommandResult { exit_code: 2, stderr: "cowlick: {name} was given twice (see --help)\n" }
    expect read_file("one.txt") == ann
    expect read_file("cowlick.svg") is none and read_file("day.svg") is none
  })
}

test "the help mentions guests" with scenarios {
  with_tool(() => {
    expect run_command("--help").stdout.contains("--guests FILE")
  })
}
