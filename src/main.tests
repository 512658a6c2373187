// These tests run the real main on a simulated machine.
import server/scenarios { run_command }
import ./view

fn with_game(scene: fn()) { scenarios.run(main, autostart: false, scene) }

test "the game starts at level 1, and ends with its input" with scenarios {
  with_game(() => {
    run = run_command("", input: "")
    expect run.exit_code == 0 and run.stderr == ""
    expect run.stdout.starts_with(
      "THE LIDS WANT A DIVORCE\n\n{view.help}\n\n== Level 1: The Student Shelf (seed "
    )
  })
}

test "nothing is obeyed after quit or exit" with scenarios {
  word = each("quit", "exit")
  with_game(() => {
    output = run_command("--level 6 --seed 5", input: "q\nundo\r\n{word}\nlook\n").stdout
    expect output.contains("== Level 6: Grandmother's Pantry (seed 5) == moves 0, par 6\n")
    expect output.ends_with(
      "There's nothing to undo.\n\nYou close the cupboard. Something falls over inside.\n\n"
    )
  })
}

test "a wrong option exits with 2" with scenarios {
  with_game(() => {
    for options in ["--level 0", "--level 7", "--seed soup"] {
      expect run_command(options).exit_code == 2
    }

    run = run_command("--level 7")
    expect run.stdout == "" and run.stderr == "lids: --level must be 1 to 6 (see --help)\n"
  })
}

expect LevelNumber.of(Level.all.size) is not none and LevelNumber.of(Level.all.size + 1) is none
