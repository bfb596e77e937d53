// These tests run the real main on a simulated machine.
import server/scenarios { CommandResult, read_file, run_command, write_file }

fn with_tool(scene: fn()) { scenarios.run(main, autostart: false, scene) }

test "two keepers play from both sides, and the standings are printed" with scenarios {
  with_tool(() => {
    expect run_command("echo chase --seed 2") == CommandResult {
      stdout: """
        Minutes smooth, west-east. A star marks the winner.
        West \\ East  Chase     Echo
        Chase        -         320-345*
        Echo         255-390*  -

        Standings after 2 matches
           Keeper   Smooth  Won  Lost  Habit
        1  Chase   11h 50m    1     1  chases the nearest tuft
        2  Echo    10h 00m    1     1  copies the last stroke

        The closest match was Chase (west) against Echo (east).
        Echo won by 25 minutes, after 32 passes of the cowlick.
        Its replay is in cowlick.svg.

        """,
    }
  })
}

// The standings were added up from the grid by hand.
test "time outranks wins, either side can win, and names can come in any order" with scenarios {
  with_tool(() => {
    keepers = each("chase wisp mary", "mary wisp mary chase")
    expect run_command("{keepers} --seed 5") == CommandResult {
      stdout: """
        Minutes smooth, west-east. A star marks the winner.
        West \\ East  Chase     Mary     Wisp
        Chase        -         90-330*  *505-85
        Mary         *225-205  -        *265-265
        Wisp         0-600*    75-455*  -

        Standings after 6 matches
           Keeper   Smooth  Won  Lost  Habit
        1  Chase   23h 20m    2     2  chases the nearest tuft
        2  Mary    21h 15m    4     0  combs the last stroke backward
        3  Wisp     7h 05m    0     4  barely touches a hair

        The closest match was Mary (west) against Wisp (east).
        They tied on 4h 25m, and Mary won for being smooth last, after 15 passes of the cowlick.
        Its replay is in cowlick.svg.

        """,
    }
  })
}

test "a keeper can't play alone, and a stranger can't play" with scenarios {
  with_tool(() => {
    alone = "cowlick: name at least two different keepers (see --help)\n"
    expect run_command("echo") == CommandResult { exit_code: 2, stderr: alone }
    expect run_command("echo echo") == CommandResult { exit_code: 2, stderr: alone }
    expect run_command("echo bob").exit_code == 2
    expect run_command("--seed soon").exit_code == 2
  })
}

test "the replay is of the closest match, and goes where it's told" with scenarios {
  with_tool(() => {
    expect run_command("chase echo --seed 2 -o day.svg").stdout.ends_with("is in day.svg.\n")
    expect (read_file("day.svg") else "").contains(": Chase and Echo</title>")
    expect read_file("cowlick.svg") is none
  })
}

test "the replay replaces a file of its name" with scenarios {
  with_tool(() => {
    write_file("cowlick.svg", "yesterday's replay")
    expect run_command("chase echo").exit_code == 0
    saved = read_file("cowlick.svg") else ""
    expect saved.starts_with("<svg ") and saved.ends_with("</svg>\n")
  })
}

test "a replay that can't be saved is an error" with scenarios {
  with_tool(() => {
    result = run_command("chase echo --out nowhere/day.svg")
    expect result.exit_code == 1 and result.stdout == ""
    expect result.stderr.contains("no such file or folder")
  })
}
