// These tests run the real main on a simulated machine.
import server/scenarios { CommandResult, run_command, write_file }
import ./command { all_devices, expect_report, tv_and_web }
import ./fixtures
import ./release_model { World }

fn with_tool(scene: fn()) {
  scenarios.run(main, autostart: false, () => {
    write_file("menus.txt", fixtures.example_menus)
    write_file("help/good.md", "# TV\nOpen Settings.")
    scene()
  })
}

test "a finding names the step, the readers and where the item went" with scenarios {
  with_tool(() => {
    write_file(
      "a.md",
      "1. Open Settings.\n2. Choose Playback, then\n   Autoplay previews.\n3. Relax.",
    )
    expect run_command("menus.txt a.md") == CommandResult {
      exit_code: 1,
      stdout: """
        a.md: FAILS
          a.md:1: stuck at "Settings" in: Open Settings.
            Phone (all plans): not found on the first screen
              probably moved to: Profile > Settings
          a.md:3: stuck at "Autoplay previews" in: Choose Playback, then Autoplay previews.
            TV (all plans): not found in Settings > Playback
              probably moved to: Settings > Viewing > Autoplay previews
          a.md:4: not checked: Relax.
        0 passed, 1 failed

        """,
    }
  })
}

test "readers who fail in the same way are named together" with scenarios {
  with_tool(() => {
    write_file("a.md", "# TV and web\nOpen Settings > Playback > Video quality > Ultra HD.")
    expect run_command("menus.txt a.md").stdout
      .contains("TV (Basic, Standard), Web (Basic, Standard): not found")
  })
}

test "a folder stands for its articles, but not the menus or hidden files" with scenarios {
  with_tool(() => {
    for name in ["help/billing.TXT", ".git/a.md", "logo.png"] { write_file(name, "Hello.") }
    expect run_command("menus.txt .") == CommandResult {
      stdout: "./help/billing.TXT: no directions\n./help/good.md: passes\n1 passed, 0 failed, 1 had no directions\n",
    }
  })
}

test "--steps shows what was read" with scenarios {
  with_tool(() => {
    expect run_command("--steps menus.txt help").stdout.lines()[1..4] == [
      "  steps for TV (all plans):",
      "    line 1: carry on or start over",
      "    line 2: go to Settings",
    ]
  })
}

test "an article that can't be read fails the run, but the others are checked" with scenarios {
  with_tool(() => {
    write_file("bad.md", [u8(255)])
    write_file("empty/logo.png", "")
    name = each("missing.md", "bad.md", "empty")
    result = run_command("menus.txt {name} help")
    expect result.exit_code == 2 and result.stderr.starts_with("nowhere: {name}: ")
    expect result.stdout == "help/good.md: passes\n1 passed, 0 failed, 1 couldn't be read\n"
  })
}

test "bad menus or arguments stop the run" with scenarios {
  with_tool(() => {
    write_file("bad.txt", "plan A\n  Settings")
    expect run_command("bad.txt help") == CommandResult {
      exit_code: 2,
      stderr: "nowhere: bad.txt:2: this item is under no device\n",
    }

    expect run_command("menus.txt").exit_code == 2
    expect run_command("missing.txt help")
      == CommandResult { exit_code: 2, stderr: "nowhere: missing.txt: no such file or folder\n" }

    write_file("empty.txt", "")
    expect run_command("empty.txt help")
      == CommandResult { exit_code: 2, stderr: "nowhere: empty.txt: no device is declared\n" }
  })
}

test "an article can't send control characters to the terminal" with scenarios {
  with_tool(() => {
    write_file("a.md", "Open **A\u{1b}c**.")
    result = run_command("menus.txt a.md")
    expect result.exit_code == 1 and not result.stdout.contains("\u{1b}")
  })
}

test "an item that only another device has gets no path" with scenarios {
  printed = """
    a.md: FAILS
      a.md:1: stuck at "Account" in: Open Account.
        TV (all plans): not found on the first screen
          only in the menus of: Web
    0 passed, 1 failed
    """
  expect_report(["Open Account."], 1, printed)
}

test "saying where an item is gives directions" with scenarios {
  articles = [
    "You'll find **Autoplay previews** under **Settings > Playback**.\n",
    "**Autoplay previews** is under **Settings > Playback**.\n",
    "## On your TV\n\nYou'll find **Viewing** in **Settings**.\n",
  ]
  printed = """
    a.md: FAILS
      a.md:1: stuck at "Autoplay previews" in: You'll find Autoplay previews under Settings > Playback.
        TV (all plans): not found in Settings > Playback
          probably moved to: Settings > Viewing > Autoplay previews
    b.md: FAILS
      b.md:1: stuck at "Autoplay previews" in: Autoplay previews is under Settings > Playback.
        TV (all plans): not found in Settings > Playback
          probably moved to: Settings > Viewing > Autoplay previews
    c.md: passes
    1 passed, 2 failed
    """
  expect_report(articles, 1, printed)
}

test "what follows by gives directions" with scenarios {
  articles = [
    """
      ## On your TV

      You can stop them by opening **Settings** and choosing **Autoplay previews**.
      """,
    "## On the web\n\nYou can update it by going to **Account** and selecting **Phone number**.\n",
  ]
  printed = """
    a.md: FAILS
      a.md:3: stuck at "Autoplay previews" in: You can stop them by opening Settings and choosing Autoplay previews.
        TV (all plans): not found in Settings
          probably moved to: Settings > Viewing > Autoplay previews
    b.md: passes
    1 passed, 1 failed
    """
  expect_report(articles, 1, printed)
}

test "making sure of a switch is a step" with scenarios {
  articles = [
    "1. Open **Settings**.\n2. Select **Playback**.\n3. Make sure **Autoplay previews** is off.\n",
  ]
  printed = """
    a.md: FAILS
      a.md:3: stuck at "Autoplay previews" in: Make sure Autoplay previews is off.
        TV (all plans): not found in Settings > Playback
          probably moved to: Settings > Viewing > Autoplay previews
    0 passed, 1 failed
    """
  expect_report(articles, 1, printed)
}

test "a name in bold with no step is listed" with scenarios {
  articles = [
    """
      ## On your TV

      Open **Settings**.

      The answer lies with **Picture**.

      This is **very** quick.
      """,
  ]
  printed = """
    a.md: passes
      a.md:5: not checked: The answer lies with Picture.
    1 passed, 0 failed
    """
  menu_text = tv_and_web.replace("Video quality", "Video quality | was: Picture")
  expect_report(articles, 0, printed, menu_text)
}

test "right directions for a remote pass" with scenarios {
  articles = [
    """
      ## On your TV

      1. Highlight **Settings** and press **OK** on your remote.
      2. Select **Viewing**.
      """,
    "## On your TV\n\n1. Use the arrow keys to go to **Settings**.\n2. Select **Viewing**.\n",
    "## On your TV\n\n1. Press Left to open **Settings**.\n2. Select **Viewing**.\n",
    "## On your TV\n\n1. Scroll to **Settings**.\n2. Press **OK**.\n3. Select **Viewing**.\n",
  ]
  printed = """
    a.md: passes
    b.md: passes
    c.md: passes
    d.md: passes
    4 passed, 0 failed
    """
  expect_report(articles, 0, printed)
}

test "wrong directions for a remote fail" with scenarios {
  articles = [
    """
      ## On your TV

      1. Highlight **Settings** and press **OK**.
      2. Scroll to **Playback** and press Enter.
      3. Turn off **Autoplay previews**.
      """,
    "## On your TV\n\n1. Highlight **Settings**.\n2. Select **Viewing**.\n",
  ]
  printed = """
    a.md: FAILS
      a.md:5: stuck at "Autoplay previews" in: Turn off Autoplay previews.
        TV (all plans): not found in Settings > Playback
          probably moved to: Settings > Viewing > Autoplay previews
    b.md: FAILS
      b.md:4: stuck at "Viewing" in: Select Viewing.
        TV (all plans): not found on the first screen
          probably moved to: Settings > Viewing
    0 passed, 2 failed
    """
  expect_report(articles, 1, printed)
}

test "links to other articles aren't walked" with scenarios {
  articles = [
    """
      ## On the web

      1. Click **Account**.

      For more help, go to [How to reset your password](/help/12).

      ## Related articles

      - [Turn off Autoplay previews](previews.md)
      - [Choose a plan](plans.md)
      """,
  ]
  printed = """
    a.md: passes
      a.md:5: not checked: For more help, go to How to reset your password.
    1 passed, 0 failed
    """
  expect_report(articles, 0, printed)
}

test "other links are read as names" with scenarios {
  articles = [
    "## On the web\n\n1. Go to [Account](/account).\n2. Select **Phone number**.\n",
    "## On the web\n\n1. Go to [Billing](https://streamly.example/billing).\n",
  ]
  printed = """
    a.md: passes
    b.md: FAILS
      b.md:3: stuck at "Billing" in: Go to Billing.
        Web (all plans): not found on the first screen
          nothing like it is in their menus
    1 passed, 1 failed
    """
  expect_report(articles, 1, printed)
}

const trailer_steps = """
  1. Open **Settings**.
  2. Select **Viewing**.
  3. Turn off **Autoplay previews**.
  """

const quality_steps = """
  1. Open **Settings**.
  2. Select **Playback**.
  3. Select **Video quality**.
  4. Select **Auto**.
  """

test "a sentence that sums up the steps after it is listed" with scenarios {
  articles = [
    """
      ## On your TV

      You can stop trailers by turning off **Autoplay previews**.

      {trailer_steps}
      """,
    """
      ## On your TV

      To stop trailers, turn off **Autoplay previews**.

      {trailer_steps}
      """,
    """
      ## On your TV

      If trailers play as you browse, make sure **Autoplay previews** is off.

      Open **Settings**, select **Viewing** and turn off **Autoplay previews**.
      """,
  ]
  printed = """
    a.md: passes
      a.md:3: not checked: You can stop trailers by turning off Autoplay previews.
    b.md: passes
      b.md:3: not checked: To stop trailers, turn off Autoplay previews.
    c.md: passes
      c.md:3: not checked: If trailers play as you browse, make sure Autoplay previews is off.
    3 passed, 0 failed
    """
  expect_report(articles, 0, printed)
}

test "a summary may be under another heading than its steps" with scenarios {
  articles = [
    """
      # Save data

      You can save data by turning off autoplay previews.

      ## On your TV

      {trailer_steps}

      ## On the web

      1. Open **Settings**.
      2. Select **Playback**.
      3. Turn off **Autoplay previews**.
      """,
    """
      ## On your TV

      {trailer_steps}

      ## Still seeing trailers?

      Make sure **Autoplay previews** is off.
      """,
  ]
  printed = """
    a.md: passes
      a.md:3: not checked: You can save data by turning off autoplay previews.
    b.md: passes
      b.md:9: not checked: Make sure Autoplay previews is off.
    2 passed, 0 failed
    """
  expect_report(articles, 0, printed)
}

test "a summary doesn't hide a broken step" with scenarios {
  articles = [
    """
      ## On your TV

      You can stop trailers by turning off **Autoplay previews**.

      1. Open **Settings**.
      2. Select **Playback**.
      3. Turn off **Autoplay previews**.
      """,
  ]
  printed = """
    a.md: FAILS
      a.md:7: stuck at "Autoplay previews" in: Turn off Autoplay previews.
        TV (all plans): not found in Settings > Playback
          probably moved to: Settings > Viewing > Autoplay previews
      a.md:3: not checked: You can stop trailers by turning off Autoplay previews.
    0 passed, 1 failed
    """
  expect_report(articles, 1, printed)
}

test "a switch is tried if nothing tells its readers the way there" with scenarios {
  articles = [
    """
      ## On your TV

      To stop trailers, turn off **Autoplay previews**.

      ### Still seeing trailers?

      Make sure **Autoplay previews** is off.
      """,
    """
      ## On your TV

      {trailer_steps}

      ## On the web

      To stop trailers, turn off **Autoplay previews**.
      """,
  ]
  printed = """
    a.md: FAILS
      a.md:3: stuck at "Autoplay previews" in: To stop trailers, turn off Autoplay previews.
        TV (all plans): not found on the first screen
          probably moved to: Settings > Viewing > Autoplay previews
      a.md:7: stuck at "Autoplay previews" in: Make sure Autoplay previews is off.
        TV (all plans): not found on the first screen
          probably moved to: Settings > Viewing > Autoplay previews
    b.md: FAILS
      b.md:9: stuck at "Autoplay previews" in: To stop trailers, turn off Autoplay previews.
        Web (all plans): not found on the first screen
          probably moved to: Settings > Playback > Autoplay previews
    0 passed, 2 failed
    """
  expect_report(articles, 1, printed)
}

test "another name, a place or a step before it makes a sentence exact" with scenarios {
  articles = [
    """
      ## On your TV

      To stop trailers, turn off **Teasers**.

      {trailer_steps}
      """,
    """
      ## On your TV

      You can turn off **Autoplay previews** in **Settings > Playback**.

      {trailer_steps}
      """,
    """
      ## On your TV

      {trailer_steps}

      ### Another way

      Open **Settings** and choose **Playback**.

      Turn off **Autoplay previews**.
      """,
  ]
  printed = """
    a.md: FAILS
      a.md:3: stuck at "Teasers" in: To stop trailers, turn off Teasers.
        TV (all plans): not found on the first screen
          probably renamed to: Settings > Viewing > Autoplay previews
    b.md: FAILS
      b.md:3: stuck at "Autoplay previews" in: You can turn off Autoplay previews in Settings > Playback.
        TV (all plans): not found in Settings > Playback
          probably moved to: Settings > Viewing > Autoplay previews
    c.md: FAILS
      c.md:11: stuck at "Autoplay previews" in: Turn off Autoplay previews.
        TV (all plans): not found in Settings > Playback
          probably moved to: Settings > Viewing > Autoplay previews
    0 passed, 3 failed
    """
  menu_text =
    tv_and_web.replace("previews\n      Subtitles", "previews | was: Teasers\n      Subtitles")
  expect_report(articles, 1, printed, menu_text)
}

test "a summary may set a value, if the steps choose that value" with scenarios {
  articles = [
    """
      ## On your TV

      To save data, set **Video quality** to **Auto**.

      {quality_steps}
      """,
    """
      ## On your TV

      To see more detail, set **Video quality** to **Ultra HD**.

      {quality_steps}
      """,
  ]
  printed = """
    a.md: passes
      a.md:3: not checked: To save data, set Video quality to Auto.
    b.md: FAILS
      b.md:3: stuck at "Video quality" in: To see more detail, set Video quality to Ultra HD.
        TV (all plans): not found on the first screen
          probably moved to: Settings > Playback > Video quality
    1 passed, 1 failed
    """
  expect_report(articles, 1, printed)
}

test "each list may have its own summary" with scenarios {
  articles = [
    """
      ## On your TV

      To stop trailers, turn off **Autoplay previews**.

      {trailer_steps}

      To read along, turn on **Subtitles**.

      1. Open **Settings**.
      2. Select **Viewing**.
      3. Turn on **Subtitles**.
      """,
  ]
  printed = """
    a.md: passes
      a.md:3: not checked: To stop trailers, turn off Autoplay previews.
      a.md:9: not checked: To read along, turn on Subtitles.
    1 passed, 0 failed
    """
  expect_report(articles, 0, printed)
}

test "a summary isn't steps for the readers who are claimed" with scenarios {
  articles = [
    """
      ---
      devices: TV, Web
      ---
      # Stop trailers

      You can stop trailers by turning off **Autoplay previews**.

      ## On your TV

      {trailer_steps}
      """,
  ]
  printed = """
    a.md: FAILS
      a.md:2: the article claims to cover Web, but has no steps for those readers
      a.md:6: not checked: You can stop trailers by turning off Autoplay previews.
    0 passed, 1 failed
    """
  expect_report(articles, 1, printed)
}

test "a remark in the middle of a paragraph doesn't take the list after it" with scenarios {
  articles = [
    """
      Trailers play on all devices. On the web, they are muted. To turn them off:

      1. Open **Settings**.
      2. Select **Playback**.
      3. Turn off **Autoplay previews**.
      """,
    """
      On your TV, you can stop trailers. Follow these steps:

      1. Open **Settings**.
      2. Select **Viewing**.
      3. Turn off **Autoplay previews**.
      """,
    """
      Trailers can be noisy. On your TV, follow these steps:

      1. Open **Settings**.
      2. Select **Viewing**.
      3. Turn off **Autoplay previews**.
      """,
  ]
  printed = """
    a.md: FAILS
      a.md:5: stuck at "Autoplay previews" in: Turn off Autoplay previews.
        TV (all plans): not found in Settings > Playback
          probably moved to: Settings > Viewing > Autoplay previews
    b.md: passes
    c.md: passes
    2 passed, 1 failed
    """
  expect_report(articles, 1, printed)
}

test "TV that's only a heading's topic excuses no device" with scenarios {
  articles = [
    """
      ## Watch live TV

      1. Open **Settings**.
      2. Select **Viewing**.
      3. Turn off **Autoplay previews**.
      """,
    """
      ## Watch TV 24 hours a day

      1. Open **Settings**.
      2. Select **Viewing**.
      3. Turn off **Autoplay previews**.
      """,
    """
      ## Watch live TV on the web

      1. Open **Settings**.
      2. Select **Playback**.
      3. Turn off **Autoplay previews**.
      """,
    """
      ## Watch on TV

      1. Open **Settings**.
      2. Select **Viewing**.
      3. Turn off **Autoplay previews**.
      """,
  ]
  printed = """
    a.md: FAILS
      a.md:4: stuck at "Viewing" in: Select Viewing.
        Web (all plans): not found in Settings
          only in the menus of: TV
    b.md: FAILS
      b.md:4: stuck at "Viewing" in: Select Viewing.
        Web (all plans): not found in Settings
          only in the menus of: TV
    c.md: passes
    d.md: passes
    2 passed, 2 failed
    """
  expect_report(articles, 1, printed)
}

test "a switch under a heading that carries on the numbering is tried" with scenarios {
  articles = [
    """
      ## On your TV

      ### Step 1

      Open **Settings**.

      ### Step 2

      Select **Playback**.

      ### Step 3

      Turn off **Autoplay previews**.

      ### Another way

      1. Open **Settings**.
      2. Select **Viewing**.
      3. Turn off **Autoplay previews**.
      """,
    """
      ## On your TV

      ### Step 1

      Open **Settings**.

      ### Step 2

      To stop trailers, turn off **Autoplay previews**.

      1. Open **Settings**.
      2. Select **Viewing**.
      3. Turn off **Autoplay previews**.
      """,
  ]
  printed = """
    a.md: FAILS
      a.md:13: stuck at "Autoplay previews" in: Turn off Autoplay previews.
        TV (all plans): not found in Settings > Playback
          probably moved to: Settings > Viewing > Autoplay previews
    b.md: passes
      b.md:9: not checked: To stop trailers, turn off Autoplay previews.
    1 passed, 1 failed
    """
  expect_report(articles, 1, printed)
}

test "other devices are never the device of the heading above" with scenarios {
  articles = [
    "## TV\n\nOpen **Settings > Viewing**.\n\nOn other devices, open **Settings > Viewing**.\n",
    """
      ## TV and web

      On your TV, open **Settings > Viewing**.

      On other devices, open **Settings > Playback > Autoplay previews**.
      """,
  ]
  printed = """
    a.md: FAILS
      a.md:5: the front matter and headings leave no device and plan for this step
    b.md: passes
    1 passed, 1 failed
    """
  expect_report(articles, 1, printed)
}

test "a choice is listed if a step carries on from it" with scenarios {
  articles = [
    """
      ## On your TV

      1. Open **Settings**.
      2. Choose **Playback** or **Viewing**.
      3. Turn off **Autoplay previews**.
      """,
    """
      ## On your TV

      1. Go to **Settings > Playback > Video quality**.
      2. Choose **Auto** or **High**.
      """,
  ]
  printed = """
    a.md: passes
      a.md:4: not checked: Choose Playback or Viewing.
    b.md: passes
    2 passed, 0 failed
    """
  expect_report(articles, 0, printed)
}

test "steps that are numbered in a cell are separate steps for that row's readers" with scenarios {
  articles = [
    """
      | Device | Steps |
      |---|---|
      | TV | 1. Open Settings<br>2. Select Viewing<br>3. Turn off Autoplay previews |
      | Web | 1. Open **Settings** 2. Select **Playback** 3. Turn off **Autoplay previews** |
      """,
    """
      | Device | Steps |
      |---|---|
      | TV | 1. Open **Settings**.<br>2. Select **Playback**.<br>3. Turn off **Autoplay previews**. |
      """,
  ]
  printed = """
    a.md: passes
    b.md: FAILS
      b.md:3: stuck at "Autoplay previews" in: Turn off Autoplay previews.
        TV (all plans): not found in Settings > Playback
          probably moved to: Settings > Viewing > Autoplay previews
    1 passed, 1 failed
    """
  expect_report(articles, 1, printed)
}

test "a cell is for the readers that its column names" with scenarios {
  articles = [
    """
      | Step | TV | Web |
      |---|---|---|
      | 1 | Open **Settings**. | Open **Settings**. |
      | 2 | Select **Viewing**. | Select **Playback**. |
      | 3 | Turn off **Autoplay previews**. | Turn off **Autoplay previews**. |
      """,
    """
      | Task | Web | TV |
      |---|---|---|
      | Playback options | Open **Settings > Playback**. | Open **Settings > Playback > Video quality**. |
      | Trailers | Open **Settings > Playback > Autoplay previews**. | Go to **Settings > Playback > Autoplay previews**. |
      """,
  ]
  printed = """
    a.md: passes
    b.md: FAILS
      b.md:4: stuck at "Autoplay previews" in: Go to Settings > Playback > Autoplay previews.
        TV (all plans): not found in Settings > Playback
          probably moved to: Settings > Viewing > Autoplay previews
    1 passed, 1 failed
    """
  expect_report(articles, 1, printed)
}

test "a plain line that begins with any verb is a step of its own" with scenarios {
  articles = [
    "On your TV\n\nOpen Settings\nPick Viewing\nDisable Autoplay previews\n",
    "On your TV\n\nOpen Settings\nNavigate to Playback\nSet Video quality to Auto\n",
    "On your TV\n\nOpen Settings\nSelect Playback\nEnable Autoplay previews\n",
  ]
  printed = """
    a.txt: passes
    b.txt: passes
    c.txt: FAILS
      c.txt:5: stuck at "Autoplay previews" in: Enable Autoplay previews
        TV (all plans): not found in Settings > Playback
          probably moved to: Settings > Viewing > Autoplay previews
    2 passed, 1 failed
    """
  expect_report(articles, 1, printed, extension: "txt")
}

// The TV's Autoplay previews goes from Viewing to Playback.
const previews_moved = tv_and_web.replace(
  "    Viewing\n      Autoplay previews\n",
  "      Autoplay previews\n    Viewing\n",
)

// Directions that open Settings, select a screen and end with this step.
fn in_settings(readers: Str, screen: Str, last: Str = "Turn off **Autoplay previews**.") -> Text {
  "## On {readers}\n\n1. Open **Settings**.\n2. Select **{screen}**.\n3. {last}\n"
}

const billing = "## On the web\n\n1. Open **Settings**.\n2. Select **Billing**.\n"

test "--since passes a release that breaks nothing, and lists the steps of what it mends"
    with scenarios {
  printed = """
    b.md: mended
      steps for TV (all plans):
        line 1: carry on or start over
        line 3: go to Settings
        line 4: choose Playback
        line 5: find Autoplay previews
    0 broken, 1 mended, 1 already failing, 1 unaffected
    """
  articles = [billing, in_settings("your TV", "Playback"), in_settings("the web", "Playback")]
  expect_report(articles, 0, printed, previews_moved, earlier: tv_and_web, flags: "--steps")
}

test "--since prints a new problem, but no old one and nothing that isn't checked" with scenarios {
  printed = """
    a.md: BROKEN
      a.md:1: the menus have no device or plan called "web"
    1 broken, 0 mended, 0 already failing, 0 unaffected
    """
  article = "{billing}3. Relax.\n## On your Xbox\nOpen Settings."
  expect_report([article], 1, printed, tv_and_web.cut_text("device Web").0, earlier: tv_and_web)
}

test "--since stops at either menus file that's missing or has a mistake" with scenarios {
  with_tool(() => {
    write_file("bad.txt", tv_and_web.replace("plans: Premium", "plans: Gold"))
    (file, message) = each(
      ("bad.txt", "bad.txt:11: no plan is called Gold"),
      ("missing.txt", "missing.txt: no such file or folder"),
    )
    expect run_command("--since {each("{file} menus.txt", "menus.txt {file}")} help")
      == CommandResult { exit_code: 2, stderr: "nowhere: {message}\n" }
  })
}

test "--since passes over both menus files in a folder, and counts what can't be read"
    with scenarios {
  with_tool(() => {
    write_file("old.txt", tv_and_web)
    expect run_command("--since old.txt menus.txt . missing.md") == CommandResult {
      exit_code: 2,
      stdout: "0 broken, 0 mended, 0 already failing, 1 unaffected, 1 couldn't be read\n",
      stderr: "nowhere: missing.md: no such file or folder\n",
    }
  })
}

test "--since prints only the broken and the mended articles" with scenarios {
  printed = """
    a.md: BROKEN
      a.md:5: stuck at "Autoplay previews" in: Turn off Autoplay previews.
        TV (all plans): not found in Settings > Viewing
          probably moved to: Settings > Playback > Autoplay previews
    b.md: mended
    By item:
      TV, "Autoplay previews": probably moved to: Settings > Playback > Autoplay previews
        1 article: a.md
    1 broken, 1 mended, 1 already failing, 2 unaffected
    """
  articles = [
    in_settings("your TV", "Viewing") + "4. Pick a show.\n",
    in_settings("your TV", "Playback"),
    billing,
    in_settings("the web", "Playback"),
    "Trailers play while you browse.\n",
  ]
  expect_report(articles, 1, printed, previews_moved, earlier: tv_and_web)
}

test "--since names only the readers and the steps that are newly stuck" with scenarios {
  printed = """
    a.md: BROKEN
      a.md:4: stuck at "Ultra HD" in: Choose Ultra HD.
        TV (Premium): not found in Settings > Playback > Video quality
          nothing like it is in their menus
    b.md: BROKEN
      b.md:10: stuck at "Autoplay previews" in: Turn off Autoplay previews.
        TV (all plans): not found in Settings > Viewing
          probably moved to: Settings > Playback > Autoplay previews
    By item:
      TV, "Ultra HD": nothing like it is in their menus
        1 article: a.md
      TV, "Autoplay previews": probably moved to: Settings > Playback > Autoplay previews
        1 article: b.md
    2 broken, 0 mended, 1 already failing, 0 unaffected
    """
  articles = [
    "## On your TV\n\n1. Go to **Settings > Playback > Video quality**.\n2. Choose **Ultra HD**.\n",
    "{billing}\n{in_settings("your TV", "Viewing")}",
    in_settings("your TV", "Viewing").replace("Settings", "Account"),
  ]
  menu_text = previews_moved.replace("        Ultra HD | plans: Premium\n", "")
  expect_report(articles, 1, printed, menu_text, earlier: tv_and_web)
}

test "--since reads a step that names an item which has been removed" with scenarios {
  printed = """
    a.md: BROKEN
      a.md:5: stuck at "Subtitles" in: Make sure Subtitles is on.
        TV (all plans): not found in Settings > Viewing
          nothing like it is in their menus
    b.md: BROKEN
      b.md:4: stuck at "Subtitles" in: Select Subtitles.
        TV (all plans): not found in Settings > Viewing
          nothing like it is in their menus
    By item:
      TV, "Subtitles": nothing like it is in their menus
        2 articles: a.md, b.md
    2 broken, 0 mended, 0 already failing, 1 unaffected
    """
  articles = [
    in_settings("your TV", "Viewing", "Make sure **Subtitles** is on."),
    "## On your TV\n\n1. Go to **Settings > Viewing**.\n2. Select [Subtitles](/subtitles).\n",
    "## On your TV\n\n1. Open **Settings**.\n2. Make sure **Bluetooth** is on.\n",
  ]
  expect_report(
    articles,
    1,
    printed,
    tv_and_web.replace("      Subtitles\n", ""),
    earlier: tv_and_web,
  )
}

test "--since reports a new device's readers, and steps for a device that has gone" with scenarios {
  printed = """
    a.md: BROKEN
      a.md:1: stuck at "Settings" in: Open Settings.
        Phone (all plans): not found on the first screen
          probably moved to: Profile > Settings
    b.md: BROKEN
      b.md:1: the menus have no device or plan called "web"
    By item:
      Phone, "Settings": probably moved to: Profile > Settings
        1 article: a.md
    2 broken, 0 mended, 1 already failing, 1 unaffected
    """
  articles = [
    "1. Open **Settings**.\n2. Select **Playback**.\n",
    in_settings("the web", "Playback"),
    "## On your Xbox\n\n1. Open **Settings**.\n",
    in_settings("your TV", "Viewing"),
  ]
  phone = "device Phone\n  Profile\n    Settings\n      Playback"
  expect_report(
    articles,
    1,
    printed,
    tv_and_web.cut_text("device Web").0 + phone,
    earlier: tv_and_web,
  )
}

test "the list by item puts the most articles first, and then goes by device" with scenarios {
  printed = """
    help/a.md: BROKEN
      help/a.md:5: stuck at "Language" in: Select Language.
        Web (all plans): not found in Settings > Playback
          probably moved to: Settings > Language
      help/a.md:11: stuck at "Autoplay previews" in: Turn off Autoplay previews.
        TV (all plans): not found in Settings > Viewing
          probably moved to: Settings > Playback > Autoplay previews
    help/b.md: BROKEN
      help/b.md:4: stuck at "subtitles" in: Turn on subtitles.
        TV (all plans): not found in Settings > Viewing
          probably moved to: Settings > Subtitles
      help/b.md:9: stuck at "Subtitles" in: Turn off Subtitles.
        TV (all plans): not found in Settings > Viewing
          probably moved to: Settings > Subtitles
    help/c.md: BROKEN
      help/c.md:4: stuck at "Subtitles" in: Turn on Subtitles.
        TV (all plans): not found in Settings > Viewing
          probably moved to: Settings > Subtitles
    By item:
      TV, "subtitles": probably moved to: Settings > Subtitles
        2 articles: help/b.md, help/c.md
      TV, "Autoplay previews": probably moved to: Settings > Playback > Autoplay previews
        1 article: help/a.md
      Web, "Language": probably moved to: Settings > Language
        1 article: help/a.md
    3 broken, 0 mended, 0 already failing, 0 unaffected, 1 couldn't be read
    """
  menu_text = previews_moved
    .replace("Viewing\n      Subtitles", "Viewing | screen\n    Subtitles")
    .replace("      Language", "    Language")
  language = in_settings("the web", "Playback", "Select **Language**.")
  viewing = "## On your TV\n\n1. Go to **Settings > Viewing**.\n"
  scenarios.run(main, autostart: false, () => {
    write_file("help/old.txt", tv_and_web)
    write_file("help/menus.txt", menu_text)
    write_file("help/a.md", "{language}\n{in_settings("your TV", "Viewing")}")
    write_file(
      "help/b.md",
      "{viewing}2. Turn on **subtitles**.\n\n{viewing}2. Turn off **Subtitles**.\n",
    )
    write_file("help/c.md", "{viewing}2. Turn on **Subtitles**.\n")
    expect run_command("--since help/old.txt help/menus.txt help missing.md") == CommandResult {
      exit_code: 2,
      stdout: "{printed}\n",
      stderr: "nowhere: missing.md: no such file or folder\n",
    }
  })
}

test "entries that tie are in the report's order, and list an article once" with scenarios {
  plans = "plan Basic\nplan Premium\n"
  with_tool(() => {
    write_file("old.txt", "{plans}device TV\n  Help\ndevice Web\n  Help")
    write_file(
      "menus.txt",
      """
        {plans}device TV
          Info
            Help
        device Web
          More | plans: Basic
            Help
          Info | plans: Premium
            Help
        """,
    )
    write_file("a.md", "Open Help.")
    expect run_command("--since old.txt menus.txt a.md a.md").stdout.cut_text("By item:\n").1 == """
        TV, "Help": probably moved to: Info > Help
          1 article: a.md
        Web, "Help": probably moved to: Info > Help
          1 article: a.md
        Web, "Help": probably moved to: More > Help
          1 article: a.md
      2 broken, 0 mended, 0 already failing, 0 unaffected

      """
  })
}

test "--since guesses that an item was renamed, for the plans that have it" with scenarios {
  printed = """
    a.md: BROKEN
      a.md:4: stuck at "Viewing" in: Select Viewing.
        TV (all plans): not found in Settings
          probably renamed to: Settings > Preferences
    b.md: BROKEN
      b.md:4: stuck at "Auto" in: Choose Auto.
        TV (Basic): not found in Settings > Playback > Video quality
          only offered on: Premium
        TV (Premium): not found in Settings > Playback > Video quality
          probably renamed to: Settings > Playback > Video quality > Best
    c.md: BROKEN
      c.md:5: stuck at "Autoplay previews" in: Turn off Autoplay previews.
        Web (all plans): not found in Settings > Playback
          only in the menus of: TV
    By item:
      TV, "Viewing": probably renamed to: Settings > Preferences
        1 article: a.md
      TV, "Auto": only offered on: Premium
        1 article: b.md
      TV, "Auto": probably renamed to: Settings > Playback > Video quality > Best
        1 article: b.md
      Web, "Autoplay previews": only in the menus of: TV
        1 article: c.md
    3 broken, 0 mended, 0 already failing, 0 unaffected
    """
  articles = [
    in_settings("your TV", "Viewing"),
    "## On your TV\n\n1. Go to **Settings > Playback > Video quality**.\n2. Choose **Auto**.\n",
    in_settings("the web", "Playback"),
  ]
  menu_text = tv_and_web
    .replace("Auto\n", "Best | plans: Premium\n")
    .replace("Viewing", "Preferences")
    .replace("Autoplay previews\n      Language", "Trailers\n      Data saver\n      Language")
  expect_report(articles, 1, printed, menu_text, earlier: tv_and_web)
}

fn expect_as_modeled(world: World) {
  scenarios.run(main, autostart: false, () => {
    for (name, text) in world.files() { write_file(name, text) }
    result = run_command("--since old.txt menus.txt 0.md 1.md 2.md")
    world.expect_report(result.stdout, result.exit_code)
  })
}

test "--since agrees with a model" (world: World) with scenarios { expect_as_modeled(world) }

test "--since agrees with the model on each small release" with scenarios {
  worlds = release_model.small_worlds()
  expect_as_modeled(worlds[each(0..worlds.size)])
}

test "other options may still be repeated" with scenarios {
  expect_report(
    ["Open **Search**.\n"],
    0,
    "0 broken, 0 mended, 0 already failing, 1 unaffected",
    all_devices,
    flags: "--steps --steps --since gone.txt --since menus.txt",
  )
}

test "a lead-in straight after a list covers the next one" with scenarios {
  articles = [
    "On your TV:\n1. Open Settings.\n2. Choose Viewing.\nOn the web:\n1. Open Settings.\n2. Choose Viewing.\n",
    "On your TV:\n- Open Settings.\n- Choose Viewing.\nOn your phone:\n- Open Profile.\n- Choose Settings.\n",
  ]
  printed = """
    a.txt: FAILS
      a.txt:6: stuck at "Viewing" in: Choose Viewing.
        Web (all plans): not found in Settings
          only in the menus of: TV
    b.txt: passes
    1 passed, 1 failed
    """
  expect_report(articles, 1, printed, all_devices, extension: "txt")
}

test "words that say where an item is don't hide the rest of its command" with scenarios {
  articles = [
    "## Phone\nTap **Profile** at the bottom, then **Preferences**.\n",
    "## Phone\n1. Tap Profile at the bottom, then Settings.\n2. Tap Playback.\n",
    "## TV\nOpen Settings. Set Video quality under Playback to Ultra HD.\n",
    "## TV\nOpen Settings > Playback. Set **Video quality** on your TV to **Medium**.\n",
  ]
  printed = """
    a.md: FAILS
      a.md:2: stuck at "Preferences" in: Tap Profile at the bottom, then Preferences.
        Phone (all plans): not found in Profile
          nothing like it is in their menus
    b.md: passes
    c.md: FAILS
      c.md:2: stuck at "Ultra HD" in: Set Video quality under Playback to Ultra HD.
        TV (Basic): not found in Settings > Playback > Video quality
          only offered on: Premium
    d.md: FAILS
      d.md:2: stuck at "Medium" in: Set Video quality on your TV to Medium.
        TV (all plans): not found in Settings > Playback > Video quality
          nothing like it is in their menus
    1 passed, 3 failed
    """
  expect_report(articles, 1, printed, all_devices)
}

test "every device or plan in a list of readers is covered" with scenarios {
  articles = [
    "On your TV or a supported browser:\n\n1. Open Settings > Viewing.\n",
    "On TV (2019 or later) and web:\n\n1. Open Settings > Viewing.\n",
    "## TV and web player\nOpen Settings > Viewing.\n",
    "## Phone\n### For Premium and Basic accounts\nOpen Downloads.\n",
  ]
  printed = """
    a.md: FAILS
      a.md:3: stuck at "Viewing" in: Open Settings > Viewing.
        Web (all plans): not found in Settings
          only in the menus of: TV
    b.md: FAILS
      b.md:3: stuck at "Viewing" in: Open Settings > Viewing.
        Web (all plans): not found in Settings
          only in the menus of: TV
    c.md: FAILS
      c.md:2: stuck at "Viewing" in: Open Settings > Viewing.
        Web (all plans): not found in Settings
          only in the menus of: TV
    d.md: FAILS
      d.md:3: stuck at "Downloads" in: Open Downloads.
        Phone (Basic): not found on the first screen
          only offered on: Premium
    0 passed, 4 failed
    """
  expect_report(articles, 1, printed, all_devices)
}

test "a purpose that ends by naming readers is a lead-in for them" with scenarios {
  articles = [
    """
      On the web:

      Open Settings > Playback.

      To do this on your phone:

      1. Open Settings.
      2. Choose Playback.
      """,
    "To turn off trailers on your TV, open Settings > Viewing.\n",
    "## Phone\nTo watch on your TV, open Profile.\n",
  ]
  printed = """
    a.md: FAILS
      a.md:7: stuck at "Settings" in: Open Settings.
        Phone (all plans): not found on the first screen
          probably moved to: Profile > Settings
    b.md: passes
    c.md: passes
    2 passed, 1 failed
    """
  expect_report(articles, 1, printed, all_devices)
}

test "an item called Home doesn't hide a break after the home screen" with scenarios {
  articles = [
    "## TV\nFrom the home screen, open Settings > Viewing.\n",
    "## Web\nFrom the home screen, open Settings.\n",
  ]
  printed = """
    a.md: BROKEN
      a.md:2: stuck at "Viewing" in: From the home screen, open Settings > Viewing.
        TV (all plans): not found in Settings
          probably renamed to: Settings > Watching
    By item:
      TV, "Viewing": probably renamed to: Settings > Watching
        1 article: a.md
    1 broken, 0 mended, 0 already failing, 1 unaffected
    """
  menu_text = all_devices.replace("Viewing", "Watching") + "  Home | screen"
  expect_report(articles, 1, printed, menu_text, earlier: all_devices)
}

test "an article that a release makes fail is broken, even at a step with a new name"
    with scenarios {
  printed = """
    a.md: BROKEN
      a.md:2: stuck at "Trailers" in: Make sure Trailers is off.
        TV (all plans): not found in Settings > Playback
          only in the menus of: Web
    By item:
      TV, "Trailers": only in the menus of: Web
        1 article: a.md
    1 broken, 0 mended, 0 already failing, 0 unaffected
    """
  article = "## TV\nOpen Settings > Playback. Make sure Trailers is off.\n"
  expect_report([article], 1, printed, all_devices + "  Trailers", earlier: all_devices)
}

// Each of these is read differently once some device has, or no longer has, an item of that name.
const fickle_sentences: List<Text> = [
  "Make sure Trailers is off.",
  "Select [Trailers](/a). Choose Auto.",
  "Press the Back button. Choose Viewing.",
  "From the main menu, open Search.",
  "On your Xbox, make sure Trailers is off.",
  "Choose Video quality.",
]

// Each adds an item to the web, or renames one everywhere.
const small_changes: List<(Text, Text)> = [
  ("", ""),
  ("also: browser", "also: browser\n  Trailers"),
  ("also: browser", "also: browser\n  Back"),
  ("also: browser", "also: browser\n  Main"),
  ("Video quality", "Picture"),
  ("Video quality", "Trailers"),
]

fn changed_menus(change: (Text, Text)) -> Text {
  if change.0.is_empty() { all_devices } else { all_devices.replace(change.0, change.1) }
}

test "--since calls an article broken, with its faults, whenever plain runs show that it is"
    with scenarios {
  set_time_limit(120s)
  (before, after) = (small_changes[each(0..6)], small_changes[each(0..6)])
  scenarios.run(main, autostart: false, () => {
    write_file("old.txt", changed_menus(before))
    write_file("menus.txt", changed_menus(after))
    var files = List<Text>()
    for first in fickle_sentences {
      for second in fickle_sentences {
        files.push("help/{files.size}.md")
        sections = [first, second].map(step => "# Sound on TV\nOpen Settings > Playback.\n{step}\n")
        write_file(files[files.size - 1], sections.join(""))
      }
    }

    was = run_command("old.txt help").stdout
    now = run_command("menus.txt help").stdout
    release = run_command("--since old.txt menus.txt help")
    for file in files {
      if not was.contains("{file}: passes") or not now.contains("{file}: FAILS") { continue }
      expect release.stdout.contains("{file}: BROKEN") and release.exit_code == 1

      // A reader may be stuck earlier in the same sentences, at a name that a plain run has lost.
      for line in now.lines() {
        if not line.starts_with("  {file}:") or line.contains("not checked") { continue }
        expect release.stdout.contains(line.cut_text(": ").0 + ": ")
      }
    }
  })
}

test "a heading's anchor isn't part of it" with scenarios {
  printed = "a.md: passes\n1 passed, 0 failed"
  expect_report(["## Phone \{#phone}\nTap Profile.\n"], 0, printed, all_devices)
}

test "steps in a cell need no space after their numbers" with scenarios {
  article = "| Device | Steps |\n|-|-|\n| TV | 1.Open Settings 2.Choose Bogus |\n"
  printed = """
    a.md: FAILS
      a.md:3: stuck at "Bogus" in: Choose Bogus
        TV (all plans): not found in Settings
          nothing like it is in their menus
    0 passed, 1 failed
    """
  expect_report([article], 1, printed, all_devices)
}
