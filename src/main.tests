import server/scenarios { CommandResult, read_file, run_command }

fn with_tool(scene: fn()) { scenarios.run(main, autostart: false, scene) }

test "the picture is printed, or saved" with scenarios {
  with_tool(() => {
    printed = run_command("곰 문")
    expect printed.exit_code == 0 and printed.stderr == ""
    expect printed.stdout.starts_with("<svg ") and printed.stdout.ends_with("</svg>\n")
    expect run_command("곰 문 -o bear.svg") == CommandResult {}
    expect read_file("bear.svg") == printed.stdout
  })
}

test "what isn't a Korean word is refused, and nothing is written" with scenarios {
  with_tool(() => {
    expect run_command("곰 문! -o bear.svg") == CommandResult {
      exit_code: 2,
      stderr: "remodel: can't build \"문!\": \"!\" isn't a whole Hangul syllable, like 곰\n",
    }

    expect read_file("bear.svg") is none
    expect run_command("' '")
      == CommandResult { exit_code: 2, stderr: "remodel: the words are blank\n" }
  })
}

test "a file that can't be saved is reported" with scenarios {
  with_tool(() => {
    result = run_command("곰 -o nowhere/bear.svg")
    expect result.exit_code == 1 and result.stderr.contains("no such file or folder")
  })
}

test "with no words it uses its own, and quoted words are split at spaces" with scenarios {
  with_tool(() => {
    expect run_command("").stdout
      .contains("<title>곰 → 문 → 날 → 달 → 바다 → 부두 → 마당 → 공원</title>")
    expect run_command("'나 다'") == run_command("나 다")
  })
}
