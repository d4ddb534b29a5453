// These tests run the real main on a simulated machine.
import server/scenarios { CommandResult, read_file, run_command }

fn with_tool(scene: fn()) { scenarios.run(main, autostart: false, scene) }

test "a seed gives the same card, printed or saved, and another seed doesn't" with scenarios {
  set_time_limit(120s)
  with_tool(() => {
    printed = run_command("7")
    expect printed == CommandResult { stdout: card.draw(7) }
    expect run_command("7 --out card.svg") == CommandResult {}
    expect read_file("card.svg") == printed.stdout
    expect run_command("8").stdout != printed.stdout
  })
}

test "a card is saved in silence, even if its seed's first garden is refused" with scenarios {
  set_time_limit(120s)
  seed = each(7, 5052, 124, 6803, 254, 42, 4963)
  with_tool(() => {
    expect run_command("{seed} -o card-{seed}.svg") == CommandResult {}
    expect read_file("card-{seed}.svg") is some(picture) and picture.contains(">Card {seed}<")
  })
}

test "with no seed, the card names the one that draws it again" with scenarios {
  set_time_limit(120s)
  with_tool(() => {
    picture = run_command("").stdout
    (_, some(rest)) = picture.cut_text(">Card ") else panic("the card has no number")
    expect run_command(rest.cut('<').0).stdout == picture
  })
}

test "a seed that isn't a whole number in range is refused" with scenarios {
  with_tool(() => {
    for seed in ["hail", "-1", "1.5", "18446744073709551616"] {
      refusal = run_command(seed)
      expect refusal.exit_code == 2 and refusal.stdout == ""
    }
  })
}

test "a card that can't be saved is reported" with scenarios {
  set_time_limit(120s)
  with_tool(() => {
    expect run_command("7 -o attic/card.svg") == CommandResult {
      exit_code: 1,
      stderr: "landed: \"attic/card.svg\": no such file or folder\n",
    }
  })
}
