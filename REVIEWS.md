# Reviews

A bug that has been mended keeps only its title, so that the numbers stay as they were.

## 2027-01-08, at a84596c

I ran about 300 hand-written articles through the built program: headings, lead-ins, tables, plain
text, HTML and everyday wordings, some with `--device` or `--since`. I also tried links, pipes, repeats
and other encodings among the files, articles of up to 2.6 MB (each under a second), and 40,000 random
jumbles in all three modes. Nothing panicked or was slow, and `--device` did as README.md says.

Every case uses example/menus.txt, where only the TV has Settings > Viewing, and the phone has Settings
under Profile. `⏎` is a line break. "Passes" means exit 0, with no `not checked` line.

### Bugs, worst first

1. Mended: a lead-in straight after a list was lost.

2. Mended: `--since` let a real break through if the release added an item called Home.

3. **A passing remark excuses a device that the article lists** (rules 1 and 14). In each case the web
   should be stuck at "Viewing". Seen: passes, with that step tried only on the TV.
   - `---⏎devices: TV, Web⏎---⏎1. Open Settings.⏎2. Choose Viewing, even if you signed up to Streamly on your TV.`
   - The same with `2. Choose Viewing to pick what plays in HD on your TV.` With "in full" for "in HD",
     it fails as it should.

4. Mended: "To do this on your phone:" had its steps tried on the web alone.

5. **A heading that says "not just on the web" is taken to be just for the web.** Article:
   `# Turn off trailers (not just on the web)⏎Open Settings > Playback and turn off Autoplay previews.`
   Right: it fails on the TV and the phone (rule 1), or its readers are called unclear. Seen: passes,
   tried only on the web. So does "(also works on the web)".

6. **Two broken steps with ordinary verbs pass in silence.** Each should be stuck, or at least listed.
   - `## TV⏎1. Open Settings > Viewing.⏎2. Go back two menus.⏎3. Choose Playback.` It goes back once,
     and passes. With "two screens" it's rightly stuck at "Playback".
   - `## TV⏎Open Settings > Viewing. Don't forget to turn off **Trailers**.` No device has Trailers.
     It passes.

7. **A table's row for one device is tried on the others** (rule 12). Article:
   `| Device | Steps |⏎|-|-|⏎| iPhone 15 | Tap Profile |`. Right: passes, as it does under the heading
   "iPhone 15". Seen: the TV and the web are stuck at "Profile". The row `| 📱 Phone | Tap Profile |`
   is tried on every device too, though "## 📱 Phone" is read.

8. **An item on one device changes what another device's steps mean.** Give only the web an item called
   Back, and `## TV⏎Open Settings > Viewing. Press the Back button on your remote. Choose Playback.`
   fails, with the TV stuck at "Back". Right: it still passes, since the TV's menus haven't changed. The
   same fault with an item called Home and "the home screen" is mended.

9. **Right articles in everyday wording fail.** Each should pass. All but the first are under `## TV`.

   | Article | Seen |
   |-|-|
   | `Open Settings > Viewing on TV.`, or "on Roku" | It's tried on every device. With "on your TV", or the path in bold, it passes (rule 8). |
   | `Step 1: Open Settings⏎Step 2: Choose Viewing` | stuck at "Settings Step 2" (rule 13). Lines that begin `a)`, `1 -`, `1\.` or `**1.**` run together too. |
   | `1. Turn on your TV.⏎2. Open Settings.` | stuck at "TV". "Restart your TV" and "Check your Wi-Fi" fail alike, where README.md has such steps listed. |
   | `Open Settings > Viewing. Turn off Autoplay next episode and Autoplay previews.` | stuck at both names as one. In bold, it passes. |
   | `Open Settings > Playback. Change Video quality from Auto to High.` | stuck at "Auto", which is taken for a screen |

### For the owner to decide

These look deliberate, or README.md or NOTES.md names them. I tried each, and each could hurt a user.

- **Should `--device` leave out an article whose only sentence for that device wasn't checked?** With
  `--device TV`, `## Web⏎Open Settings.⏎## TV⏎Swipe to **Downloads**.` counts as "for other devices".
  The TV has no Downloads, and its writer never sees the `not checked` line.
- **Should a device that's excused from steps be shown?** These pass without a word, unless the front
  matter lists the device and it has no other steps:
  - "On the web, trailers are muted. To turn them off:" keeps its list for the web.
  - "## Stream TV" is tried only on the TV, and "## Subtitles not on TV" never is.
  - "## Other devices" after "## TV (Premium only)" leaves the TV's other plans untried.
  - "## TV⏎Follow the same steps as on the web." tries nothing on the TV.
  - `| TV, Web | Open Settings > Viewing | Needs a restart (TV only) |` isn't tried on the web.
- **Should these broken steps be listed?** After "Open Settings.", both "Make sure Trailers is off." and
  "Double-click Bogus." pass in silence. The first is how a plain run misses a removed item.
- **Should a second broken list be reported?** `## TV⏎1. Open Bogus.⏎⏎To see your list:⏎⏎1. Open Watchlist.`
  reports only "Bogus", though the TV has no Watchlist either.
- **Should "only offered on: Premium" be said to a plan that has the item elsewhere?** If Premium has
  Downloads on the first screen, and every plan has Settings > Downloads, "Open Downloads." tells Basic
  so, and suggests no path. NOTES.md gives that advice only "if only other plans have the item".
- **Should a choice or a link that may be broken fail?** On the TV, after "Open Settings.", both "Choose
  Playback or Viewing. Turn off Autoplay previews." and "Go to [Billing](/billing)." are listed, and
  exit with 0.

## 2027-01-08, a second look, at ef5b940

The program hasn't changed since the review above, so its bugs stand, and the numbers here carry on
from its own. I ran about 650 more articles: other menus, with odd names for items, devices and plans;
headings and lead-ins that name several readers; topics that resemble a reader's name; words between
the parts of a command; pictures, code and rules among the steps; front matter; the advice; and 25
releases, some of which add, drop or rename a device or a plan. Nothing panicked, and I found no new
bug in how `--since` compares. The menus, `⏎` and "passes" are as above.

### Bugs, worst first

10. Mended: a device or a plan was dropped from a list of readers that named it.

11. **A few words after a name hide the rest of the command** (rules 1 and 8). Each is under the
    heading for its device. Seen: passes. This is mended for words that say where an item is.

    | Article | Right, as in the plainer wording |
    |-|-|
    | TV: `Open Settings > Playback. Set **Video quality** back to **Medium**.` | stuck at "Medium" |
    | TV: `Open Settings > Playback > Video quality. Choose Auto to save data or Ultra HD for the best picture.` | Basic and Standard are stuck, as with "Auto or Ultra HD" |

12. **An ordinary topic in a heading excuses readers** (rule 14). README.md gives such a limit only for
    the TV.
    - `# Change your email or phone⏎Open Profile > Account.` Right: the TV and the web are stuck at
      "Profile", as under "… or phone number", or the readers are called unclear. Seen: passes, tried
      only on the phone.
    - "## The basics" and "## Basics" are taken for the Basic plan. Give the TV's first screen
      `Upgrade | plans: Basic`, and run `## The basics⏎On your TV, open Upgrade.` Right: Standard and
      Premium are stuck, as under "## Overview". Seen: passes. And the right article
      `---⏎plans: Premium⏎---⏎## The basics⏎Open Search.` fails, with no readers for its step.

13. **Directions to an item that has moved pass in silence.** Each is under `## TV`, where Autoplay
    previews isn't in Playback. Right: stuck there, or at least listed. Seen: passes.
    - `Go to Settings > Playback to turn off Autoplay previews.` With "and" for the second "to", it
      fails. For the release that made that move, `--since` says "unaffected", even with the name in bold.
    - `Open Settings > Playback. To stop trailers turn off Autoplay previews.` With a comma, it fails.

14. **A picture changes whom a list is for.**
    - `On your TV:⏎⏎1. Open Settings.⏎⏎![Settings](a.png)⏎⏎2. Choose Viewing.` Right: passes, as it does
      without the picture, since a lead-in covers its list. Seen: the phone and the web are stuck at
      step 2. A code block that's indented under step 1 does the same.
    - `On your TV:⏎⏎![Settings](a.png)⏎⏎1. Open Settings > Viewing.⏎⏎To stop trailers:⏎⏎1. Open Settings > Viewing.`
      Right: the phone and the web are stuck in the second list, as without the picture. Seen: passes.

15. **In a .txt file, a dividing line hides the steps above it.** Article:
    `Open Search.⏎⏎Open Settings > Viewing.⏎----------⏎Still stuck? Write to us.` Right: the phone and
    the web are stuck at line 3, as with a blank line before the dashes. Plain text has no underlined
    headings of whole steps. Seen: passes, and line 3 is neither tried nor listed.

16. **Some items fail when they're named exactly,** though a name in bold is to be taken whole. Both
    should pass.
    - Add `English [CC]` to the TV's languages, and end the directions there with `Choose **English [CC]**.`
      Seen: stuck at "English CC", "probably renamed to: … > English [CC]". Code marks and `\[` don't help.
    - Add `Adv. Options` to the TV's Settings. `## TV⏎Open Settings. Choose **Adv. Options**.` is stuck at "Adv".

### For the owner to decide

- **Should half a name's words be enough for "probably renamed"?** On the TV, "Open Settings > Sign in."
  is pointed to Sign out, and "Audio quality" to Video quality. "Sign out of all devices" is pointed
  to Sign out too, and the writer isn't told that the phone and the web have the real item. The paths
  exist, but a writer who takes the advice gets a wrong article that passes.
- **Should a misplaced list of readers be reported?** `<!-- generated -->⏎---⏎devices: TV, Web⏎---⏎## TV⏎Open Settings.`
  passes, though without the comment it fails for having no steps for the web. And with `<!-- for: TV -->`
  above an article's first heading and `<!-- for: Web -->` above its second, both sections are tried
  only on the TV.
- **Should any "Now" carry directions past a heading?**
  `## TV⏎Open Settings > Viewing.⏎### Next episodes⏎Now that trailers are off, turn off Autoplay next episode.`
  passes, though a reader who begins at that heading isn't told the way. "Next time you watch," does too.
- **Should a pinned item count as inside the screen before it?** On the web, "Go to Settings > Account >
  Phone number." passes, though Account isn't in Settings. So does "Settings > Playback > Autoplay
  previews > Account".
- **Should branches and breadcrumbs fail an article?** On the TV, after "1. Open Settings.", the bullets
  "To stop trailers, choose Viewing." and "To change the quality, choose Playback." under "2. Do one of
  these:" are walked in a row, and stick at "Playback". A first line "Help Center > Playback > Trailers"
  leaves everyone stuck at "Center".
- **Is the advice fast enough for large menus?** With 10 devices of 486 items and 4 plans, 2,000 right
  articles take 0.5 s. If 838 of them have one broken step, they take 20 s, the same with `--device`,
  and 41 s with `--since`.
