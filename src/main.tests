// These tests run the real main on a simulated machine.
import server/scenarios { CommandResult, run_command, write_file }
import ./command { all_devices, expect_report, with_tool }

test "a finding names the step, the readers and where the item went" with scenarios {
  with_tool(() => {
    write_file(
      "a.md",
      "1. Open Settings.\n2. Choose Playback, then\n   Autoplay previews.\n3. Relax.",
    )
    expect run_command("menus.txt a.md") == CommandResult {
      exit_code: 1,
      stdout: """
        a.md: FAILS
          a.md:1: stuck at "Settings" in: Open Settings.
            Phone (all plans): not found on the first screen
              probably moved to: Profile > Settings
          a.md:3: stuck at "Autoplay previews" in: Choose Playback, then Autoplay previews.
            TV (all plans): not found in Settings > Playback
              probably moved to: Settings > Viewing > Autoplay previews
          a.md:4: not checked: Relax.
        0 passed, 1 failed

        """,
    }
  })
}

test "readers who fail in the same way are named together" with scenarios {
  with_tool(() => {
    write_file("a.md", "# TV and web\nOpen Settings > Playback > Video quality > Ultra HD.")
    expect run_command("menus.txt a.md").stdout
      .contains("TV (Basic, Standard), Web (Basic, Standard): not found")
  })
}

test "a folder stands for its articles, but not the menus or hidden files" with scenarios {
  with_tool(() => {
    for name in ["help/billing.TXT", ".git/a.md", "logo.png"] { write_file(name, "Hello.") }
    expect run_command("menus.txt .") == CommandResult {
      stdout: "./help/billing.TXT: no directions\n./help/good.md: passes\n1 passed, 0 failed, 1 had no directions\n",
    }
  })
}

test "--steps shows what was read" with scenarios {
  with_tool(() => {
    expect run_command("--steps menus.txt help").stdout.lines()[1..4] == [
      "  steps for TV (all plans):",
      "    line 1: carry on or start over",
      "    line 2: go to Settings",
    ]
  })
}

test "an article that can't be read fails the run, but the others are checked" with scenarios {
  with_tool(() => {
    write_file("bad.md", [u8(255)])
    write_file("empty/logo.png", "")
    name = each("missing.md", "bad.md", "empty")
    result = run_command("menus.txt {name} help")
    expect result.exit_code == 2 and result.stderr.starts_with("nowhere: {name}: ")
    expect result.stdout == "help/good.md: passes\n1 passed, 0 failed, 1 couldn't be read\n"
  })
}

test "bad menus or arguments stop the run" with scenarios {
  with_tool(() => {
    write_file("bad.txt", "plan A\n  Settings")
    expect run_command("bad.txt help") == CommandResult {
      exit_code: 2,
      stderr: "nowhere: bad.txt:2: this item is under no device\n",
    }

    expect run_command("menus.txt").exit_code == 2
    expect run_command("missing.txt help")
      == CommandResult { exit_code: 2, stderr: "nowhere: missing.txt: no such file or folder\n" }

    write_file("empty.txt", "")
    expect run_command("empty.txt help")
      == CommandResult { exit_code: 2, stderr: "nowhere: empty.txt: no device is declared\n" }
  })
}

test "an article can't send control characters to the terminal" with scenarios {
  with_tool(() => {
    write_file("a.md", "Open **A\u{1b}c**.")
    result = run_command("menus.txt a.md")
    expect result.exit_code == 1 and not result.stdout.contains("\u{1b}")
  })
}

test "an item that only another device has gets no path" with scenarios {
  printed = """
    a.md: FAILS
      a.md:1: stuck at "Account" in: Open Account.
        TV (all plans): not found on the first screen
          only in the menus of: Web
    0 passed, 1 failed
    """
  expect_report(["Open Account."], 1, printed)
}

test "saying where an item is gives directions" with scenarios {
  articles = [
    "You'll find **Autoplay previews** under **Settings > Playback**.\n",
    "**Autoplay previews** is under **Settings > Playback**.\n",
    "## On your TV\n\nYou'll find **Viewing** in **Settings**.\n",
  ]
  printed = """
    a.md: FAILS
      a.md:1: stuck at "Autoplay previews" in: You'll find Autoplay previews under Settings > Playback.
        TV (all plans): not found in Settings > Playback
          probably moved to: Settings > Viewing > Autoplay previews
    b.md: FAILS
      b.md:1: stuck at "Autoplay previews" in: Autoplay previews is under Settings > Playback.
        TV (all plans): not found in Settings > Playback
          probably moved to: Settings > Viewing > Autoplay previews
    c.md: passes
    1 passed, 2 failed
    """
  expect_report(articles, 1, printed)
}

test "what follows by gives directions" with scenarios {
  articles = [
    """
      ## On your TV

      You can stop them by opening **Settings** and choosing **Autoplay previews**.
      """,
    "## On the web\n\nYou can update it by going to **Account** and selecting **Phone number**.\n",
  ]
  printed = """
    a.md: FAILS
      a.md:3: stuck at "Autoplay previews" in: You can stop them by opening Settings and choosing Autoplay previews.
        TV (all plans): not found in Settings
          probably moved to: Settings > Viewing > Autoplay previews
    b.md: passes
    1 passed, 1 failed
    """
  expect_report(articles, 1, printed)
}

test "making sure of a switch is a step" with scenarios {
  articles = [
    "1. Open **Settings**.\n2. Select **Playback**.\n3. Make sure **Autoplay previews** is off.\n",
  ]
  printed = """
    a.md: FAILS
      a.md:3: stuck at "Autoplay previews" in: Make sure Autoplay previews is off.
        TV (all plans): not found in Settings > Playback
          probably moved to: Settings > Viewing > Autoplay previews
    0 passed, 1 failed
    """
  expect_report(articles, 1, printed)
}

test "other options may still be repeated" with scenarios {
  expect_report(
    ["Open **Search**.\n"],
    0,
    "0 broken, 0 mended, 0 already failing, 1 unaffected",
    all_devices,
    flags: "--steps --steps --since gone.txt --since menus.txt",
  )
}

test "words that say where an item is don't hide the rest of its command" with scenarios {
  articles = [
    "## Phone\nTap **Profile** at the bottom, then **Preferences**.\n",
    "## Phone\n1. Tap Profile at the bottom, then Settings.\n2. Tap Playback.\n",
    "## TV\nOpen Settings. Set Video quality under Playback to Ultra HD.\n",
    "## TV\nOpen Settings > Playback. Set **Video quality** on your TV to **Medium**.\n",
  ]
  printed = """
    a.md: FAILS
      a.md:2: stuck at "Preferences" in: Tap Profile at the bottom, then Preferences.
        Phone (all plans): not found in Profile
          nothing like it is in their menus
    b.md: passes
    c.md: FAILS
      c.md:2: stuck at "Ultra HD" in: Set Video quality under Playback to Ultra HD.
        TV (Basic): not found in Settings > Playback > Video quality
          only offered on: Premium
    d.md: FAILS
      d.md:2: stuck at "Medium" in: Set Video quality on your TV to Medium.
        TV (all plans): not found in Settings > Playback > Video quality
          nothing like it is in their menus
    1 passed, 3 failed
    """
  expect_report(articles, 1, printed, all_devices)
}
