// The command line, the files that it names and the layout of a report.
import server/scenarios { CommandResult, run_command, write_file }
import ./command { all_devices, expect_report, with_tool }

test "a finding names the step, the readers and where the item went" with scenarios {
  with_tool(() => {
    write_file(
      "a.md",
      "1. Open Settings.\n2. Choose Playback, then\n   Autoplay previews.\n3. Relax.",
    )
    expect run_command("menus.txt a.md") == CommandResult {
      exit_code: 1,
      stdout: """
        a.md: FAILS
          a.md:1: stuck at "Settings" in: Open Settings.
            Phone (all plans): not found on the first screen
              probably moved to: Profile > Settings
          a.md:3: stuck at "Autoplay previews" in: Choose Playback, then Autoplay previews.
            TV (all plans): not found in Settings > Playback
              probably moved to: Settings > Viewing > Autoplay previews
          a.md:4: not checked: Relax.
        0 passed, 1 failed

        """,
    }
  })
}

test "readers who fail in the same way are named together" with scenarios {
  with_tool(() => {
    write_file("a.md", "# TV and web\nOpen Settings > Playback > Video quality > Ultra HD.")
    expect run_command("menus.txt a.md").stdout
      .contains("TV (Basic, Standard), Web (Basic, Standard): not found")
  })
}

test "a folder stands for its articles, but not the menus or hidden files" with scenarios {
  with_tool(() => {
    for name in ["help/billing.TXT", ".git/a.md", "logo.png"] { write_file(name, "Hello.") }
    expect run_command("menus.txt .") == CommandResult {
      stdout: "./help/billing.TXT: no directions\n./help/good.md: passes\n1 passed, 0 failed, 1 had no directions\n",
    }
  })
}

test "--steps shows what was read" with scenarios {
  with_tool(() => {
    expect run_command("--steps menus.txt help").stdout.lines()[1..4] == [
      "  steps for TV (all plans):",
      "    line 1: carry on or start over",
      "    line 2: go to Settings",
    ]
  })
}

test "an article that can't be read fails the run, but the others are checked" with scenarios {
  with_tool(() => {
    write_file("bad.md", [u8(255)])
    write_file("empty/logo.png", "")
    name = each("missing.md", "bad.md", "empty")
    result = run_command("menus.txt {name} help")
    expect result.exit_code == 2 and result.stderr.starts_with("nowhere: {name}: ")
    expect result.stdout == "help/good.md: passes\n1 passed, 0 failed, 1 couldn't be read\n"
  })
}

test "bad menus or arguments stop the run" with scenarios {
  with_tool(() => {
    write_file("bad.txt", "plan A\n  Settings")
    expect run_command("bad.txt help") == CommandResult {
      exit_code: 2,
      stderr: "nowhere: bad.txt:2: this item is under no device\n",
    }

    expect run_command("menus.txt").exit_code == 2
    expect run_command("missing.txt help")
      == CommandResult { exit_code: 2, stderr: "nowhere: missing.txt: no such file or folder\n" }

    write_file("empty.txt", "")
    expect run_command("empty.txt help")
      == CommandResult { exit_code: 2, stderr: "nowhere: empty.txt: no device is declared\n" }
  })
}

test "an article can't send control characters to the terminal" with scenarios {
  with_tool(() => {
    write_file("a.md", "Open **A\u{1b}c**.")
    result = run_command("menus.txt a.md")
    expect result.exit_code == 1 and not result.stdout.contains("\u{1b}")
  })
}

test "other options may still be repeated" with scenarios {
  expect_report(
    ["Open **Search**.\n"],
    0,
    "0 broken, 0 mended, 0 already failing, 1 unaffected",
    all_devices,
    flags: "--steps --steps --since gone.txt --since menus.txt",
  )
}

const readme: [u8] = embed "../README.md"
const first_example = embed "../example/first/"

test "the first example in README.md runs as it's shown" with scenarios {
  scenarios.run(main, autostart: false, () => {
    for (name, bytes) in first_example {
      write_file("example/first/{name}", bytes)
      expect readme.contains("example/first/{name}:\n\n```\n{bytes.utf8_lossy()}```")
    }

    arguments = "example/first/menus.txt example/first/trailers.md"
    printed = run_command(arguments).stdout
    expect readme.contains("tmp/nowhere {arguments}\n\n```\n{printed}```")
  })
}
