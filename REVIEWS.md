# Reviews

## 2027-01-08, at a84596c

I ran about 300 hand-written articles through the built program: headings, lead-ins, tables, plain
text, HTML and everyday wordings, some with `--device` or `--since`. I also tried links, pipes, repeats
and other encodings among the files, articles of up to 2.6 MB (each under a second), and 40,000 random
jumbles in all three modes. Nothing panicked or was slow, and `--device` did as README.md says.

Every case uses example/menus.txt, where only the TV has Settings > Viewing, and the phone has Settings
under Profile. `⏎` is a line break. "Passes" means exit 0, with no `not checked` line.

### Bugs, worst first

1. **A lead-in straight after a list is lost, so its steps are tried on the device before.**

       On your TV:
       1. Open Settings.
       2. Choose Viewing.
       On the web:
       1. Open Settings.
       2. Choose Viewing.

   Right: the web is stuck at line 6, as it is with a blank line before "On the web:". A lead-in covers
   the list that it introduces, and articles may be plain text. Seen: passes. Both lists are tried on
   the TV, and neither on the web.

2. **`--since` lets a real break through if the release adds an item called Home to any device.**
   Article: `## TV⏎From the home screen, open Settings > Viewing.` It passes with the old menus. For
   the new ones, rename Viewing to Watching, and add the last line `  Home | screen`, which is the web's.
   Right: BROKEN at "Viewing", exit 1, as it is with the rename alone (rule 15 in NOTES.md). Seen:
   `0 broken, 0 mended, 1 already failing, 0 unaffected`, exit 0. README.md says that a step which
   names a new item counts as having failed before, but here that hides another step, which did work.

3. **A passing remark excuses a device that the article lists** (rules 1 and 14). In each case the web
   should be stuck at "Viewing". Seen: passes, with that step tried only on the TV.
   - `---⏎devices: TV, Web⏎---⏎1. Open Settings.⏎2. Choose Viewing, even if you signed up to Streamly on your TV.`
   - The same with `2. Choose Viewing to pick what plays in HD on your TV.` With "in full" for "in HD",
     it fails as it should.

4. **"To do this on your phone:" has its steps tried on the web alone.** Article:
   `On the web:⏎⏎Open Settings > Playback.⏎⏎To do this on your phone:⏎⏎1. Open Settings.⏎2. Choose Playback.`
   Right: the phone is stuck at line 7, as it is under "On your phone:", or else the readers are called
   unclear. Seen: passes. With no lead-in above, such words send the steps to every device, so the right
   article `To turn off trailers on your TV, open Settings > Viewing.` fails on the phone and the web.

5. **A heading that says "not just on the web" is taken to be just for the web.** Article:
   `# Turn off trailers (not just on the web)⏎Open Settings > Playback and turn off Autoplay previews.`
   Right: it fails on the TV and the phone (rule 1), or its readers are called unclear. Seen: passes,
   tried only on the web. So does "(also works on the web)".

6. **Two broken steps with ordinary verbs pass in silence.** Each should be stuck, or at least listed.
   - `## TV⏎1. Open Settings > Viewing.⏎2. Go back two menus.⏎3. Choose Playback.` It goes back once,
     and passes. With "two screens" it's rightly stuck at "Playback".
   - `## TV⏎Open Settings > Viewing. Don't forget to turn off **Trailers**.` No device has Trailers.
     It passes.

7. **A table's row for one device is tried on the others** (rule 12). Article:
   `| Device | Steps |⏎|-|-|⏎| iPhone 15 | Tap Profile |`. Right: passes, as it does under the heading
   "iPhone 15". Seen: the TV and the web are stuck at "Profile". The row `| 📱 Phone | Tap Profile |`
   is tried on every device too, though "## 📱 Phone" is read.

8. **An item on one device changes what another device's steps mean.** Give only the web an item called
   Home, and the article in 2 fails, with the TV stuck at "home". Give only the web one called Back, and
   `## TV⏎Open Settings > Viewing. Press the Back button on your remote. Choose Playback.` fails, with
   the TV stuck at "Back". Right: both still pass, since the TV's menus haven't changed.

9. **Right articles in everyday wording fail.** Each should pass. All but the first are under `## TV`.

   | Article | Seen |
   |-|-|
   | `Open Settings > Viewing on TV.`, or "on Roku" | It's tried on every device. With "on your TV", or the path in bold, it passes (rule 8). |
   | `Step 1: Open Settings⏎Step 2: Choose Viewing` | stuck at "Settings Step 2" (rule 13). Lines that begin `a)`, `1 -`, `1\.` or `**1.**` run together too. |
   | `1. Turn on your TV.⏎2. Open Settings.` | stuck at "TV". "Restart your TV" and "Check your Wi-Fi" fail alike, where README.md has such steps listed. |
   | `Open Settings > Viewing. Turn off Autoplay next episode and Autoplay previews.` | stuck at both names as one. In bold, it passes. |
   | `Open Settings > Playback. Change Video quality from Auto to High.` | stuck at "Auto", which is taken for a screen |

### For the owner to decide

These look deliberate, or README.md or NOTES.md names them. I tried each, and each could hurt a user.

- **Should `--since` call an article "already failing" if it passed before?**
  `## TV⏎Open Settings > Playback. Make sure Trailers is off.` passes. Once a release gives the web an
  item Trailers, it fails, yet `--since` exits with 0 and doesn't name it. This is the gap behind bug 2.
- **Should `--device` leave out an article whose only sentence for that device wasn't checked?** With
  `--device TV`, `## Web⏎Open Settings.⏎## TV⏎Swipe to **Downloads**.` counts as "for other devices".
  The TV has no Downloads, and its writer never sees the `not checked` line.
- **Should unclear readers fail every device's report?** `---⏎devices: Phone⏎---⏎## Xbox⏎Open Settings.`
  fails with `--device TV`, though its front matter rules the TV out. See NOTES.md's first question.
- **Should a device that's excused from steps be shown?** These pass without a word, unless the front
  matter lists the device and it has no other steps:
  - "On the web, trailers are muted. To turn them off:" keeps its list for the web.
  - "## Stream TV" is tried only on the TV, and "## Subtitles not on TV" never is.
  - "## Other devices" after "## TV (Premium only)" leaves the TV's other plans untried.
  - "## TV⏎Follow the same steps as on the web." tries nothing on the TV.
  - `| TV, Web | Open Settings > Viewing | Needs a restart (TV only) |` isn't tried on the web.
- **Should these broken steps be listed?** After "Open Settings.", both "Make sure Trailers is off." and
  "Double-click Bogus." pass in silence. The first is how a plain run misses a removed item.
- **Should a second broken list be reported?** `## TV⏎1. Open Bogus.⏎⏎To see your list:⏎⏎1. Open Watchlist.`
  reports only "Bogus", though the TV has no Watchlist either.
- **Should "only offered on: Premium" be said to a plan that has the item elsewhere?** If Premium has
  Downloads on the first screen, and every plan has Settings > Downloads, "Open Downloads." tells Basic
  so, and suggests no path. NOTES.md gives that advice only "if only other plans have the item".
- **Should a choice or a link that may be broken fail?** On the TV, after "Open Settings.", both "Choose
  Playback or Viewing. Turn off Autoplay previews." and "Go to [Billing](/billing)." are listed, and
  exit with 0.
