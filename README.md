# Directions That Lead Nowhere

Help articles tell people to open Settings, choose Playback and so on, but menus keep changing.
`nowhere` is a command that follows an article's directions through the menus of each device, on each
subscription plan. It reports the step where readers get stuck, who they are, and where the item has
probably gone.

## Check an article

First describe your menus in a text file. It lists the plans, and then each device with its items
indented below it. This one is example/first/menus.txt:

```
plan Basic
plan Premium

device TV
  Settings
    Playback
      Video quality
    Viewing
      Autoplay previews

device Web
  Settings
    Playback
      Autoplay previews
```

An article is Markdown or plain text, in English. This one is example/first/trailers.md:

```
# Stop trailers

1. Open **Settings**.
2. Choose **Playback**.
3. Turn off **Autoplay previews**.
```

Build the program, and give it the menus and the article:

    stet build -o tmp/nowhere
    tmp/nowhere example/first/menus.txt example/first/trailers.md

```
example/first/trailers.md: FAILS
  example/first/trailers.md:5: stuck at "Autoplay previews" in: Turn off Autoplay previews.
    TV (all plans): not found in Settings > Playback
      probably moved to: Settings > Viewing > Autoplay previews
0 passed, 1 failed
```

The article names no device, so it's tried on both. It works on the web, but the TV keeps that switch
under Viewing. To mend it, give each device its own steps, under headings such as "On your TV".

You can name any number of articles, or folders of .md, .markdown and .txt files. The command exits
with 1 if an article fails, with 2 if a file can't be read or the menus have a mistake, and otherwise
with 0. An article with no steps neither passes nor fails. A sentence that looks like a step but can't
be followed, such as "Pick a show", is listed as `not checked`, and doesn't fail its article.

If a result surprises you, add `--steps` to see which steps were read, and for whom. You can also get
[one device's report](#one-devices-report), or find out [what a release breaks](#what-a-release-breaks).

## What's proved, and what's only tested

Following the steps is proved, but reading them is only tested. English is read by rules of thumb, so
an article that's misread can pass when it shouldn't. [Limits](#limits) lists the known ways.

These rules are proved for any run that finishes, about the steps, readers and menus as they were read:

- An article passes exactly when it has a step that names an item, each device and plan gets through
  all the steps that are for it, each device and plan that its front matter lists has such a step, and
  no problem was found in reading it. If the front matter lists both devices and plans, each of those
  devices needs a step on each of those plans that it has.
- An article never passes if a step names an item that one of the step's readers lacks.
- A step is tried on nobody whom the front matter, or any heading above it, leaves out. A heading lasts
  until another that's no deeper, or until a `<!-- for: … -->` comment takes its place.
- Each step is tried on the screen where the reader's earlier steps left them. Choosing an item opens
  its screen, a switch or a highlight stays put, going back goes up one screen, and starting over
  returns to the first. The full rules are in src/walk_rules.stet.
- A reader who finds an item without opening it is left where they can see it, unless the step looked
  inside another item, as "set A to B" does.
- In the middle of directions, "choose" finds an item that's on the reader's screen, and otherwise only
  one that's pinned on a screen above it.
- Every reader who gets stuck is reported at the first step that they can't follow, with the screen
  that they looked on, and nobody else is. Their later steps aren't tried until new directions begin.
- Every suggested path exists in that device's menus, and the reader's plan has every item on it.
- An item is never called gone, or only on other devices, while the reader's own menus have it.

Everything else is only tested:

- Reading the menus, the front matter, Markdown and English is tested. That includes which spellings
  are the same name, where directions start over, and which sentences are summaries or aren't checked.
- Working out whom a heading, a lead-in, a comment or a table is for is tested. So the proofs wouldn't
  notice a step that was dropped, or a device that was wrongly excused from one.
- The rest of the advice is tested, such as that a path is the likeliest one for the step's own item.
- Noticing unreadable files and unclear readers, printing the report and getting from each verdict to
  the exit code are tested.

Besides examples, the tests compare the program with independent models on generated menus and
articles. They also check that each wording, table or layout gets the verdict of its plain form. The
sections on `--device` and `--since` say what's proved about those options.

## The menus

A line of the menus file may have notes after its name, and one that begins with `#` is a comment.

```
app Streamly | also: streamly.example
plan Basic
plan Premium

device TV | also: television, Roku
  Search | screen | pinned
  Settings | also: gear
    Video quality | was: Picture
      Auto
      Ultra HD | plans: Premium
```

| Note | Meaning |
|-|-|
| `also: A, B` | Articles may call it by these names too. |
| `plans: A, B` | Only these plans have the device or the item, and what's below it. |
| `was: A, B` | Its former names. A step that uses one fails, and is pointed to the new one. |
| `pinned` | It stays in view on the screens below the one that lists it, as a tab bar does. |
| `screen` | It opens a screen with no items. Otherwise an item with none below it is a switch, and the reader stays where they are. |

The `app` line is optional, and lets "Open Streamly" mean the first screen. "The home screen" always
means it, even if an item is called Home, unless it's marked as a name: "the **Home** screen".

## The articles

**Steps** are commands such as "Open Settings and choose Playback", "Go to **Settings > Playback**",
"Under Playback, turn off Autoplay", "Set Video quality to Auto" and "Go back". A name in bold or in
quotes is taken whole. If it's an item's present or former name and no step is read for it, its
sentence is listed as `not checked`. These wordings are read too:

| This | Reads as |
|-|-|
| "You'll find X under Y" or "X is under Y", or either with "in" | "You can find X in Y" |
| "… by opening Y and choosing X", with any verb of a command | those commands, from the current screen or the first |
| "Make sure X is on" or "off", where X is or was an item | "Turn on X" |
| "Highlight X" or "Scroll to X", and then "press OK", Enter or Select | "Choose X". Highlighting alone opens nothing |
| "Use the arrow keys to …", or "Press Left to …" with Left, Right, Up, Down or Menu | the command after it |
| "Tap Profile at the bottom, then Settings" | "Tap Profile, then Settings" |

**Readers** are every device and plan, unless one of these narrows them:

| Write | It covers |
|-|-|
| `devices: TV, Web` or `plans: Premium` in the front matter | the article |
| a heading such as "On your TV", "Other devices" or "4K (Premium only)" | its section and subsections |
| a lead-in such as "On your phone, …", "TV: …" or "To do this on your phone: …" | the rest of its paragraph or item, and a list that it introduces |
| "… on your TV" or "… (Premium only)" after an item's name | its whole sentence |
| "TV" in a row's first cell, in its cell under "Device" or "Platform", or as a column's heading | that row or column |

Any of these but the front matter may rule readers out ("All devices except TV"), or leave the list
open ("TV and other devices"). Steps fail their article if their readers are unclear, as in "Cast to
your TV", "Standard or higher" and "TV (Premium only) and web", or if the menus lack their device.

If a heading is misread, put `<!-- for: Phone, Premium -->` or `<!-- for: all -->` below it, which takes
its place. `<!-- for: none -->` leaves a section unchecked, as for a router's settings.

**A remark** such as "On TV, the icon is gray." covers only its own sentence. A lead-in with no step is
a remark unless it stands alone, ends with a colon, mentions "steps", or begins a paragraph that goes
on to announce them, as in "On your TV, you can stop trailers. Follow these steps:".

**A summary** such as "To stop trailers, turn off **Autoplay previews**." says what to do, and leaves
it to other steps to say how. It only sets switches or values and names no place, and its paragraph
comes just before a list or before its section's first step. It's listed as `not checked`, as long as
other steps try its names on some of its readers. Otherwise it's tried like any step.

**In a table,** steps in a cell that are numbered 1, 2, 3 are separate steps. Under columns for readers,
a cell may carry on from their last step or start over. Rows that are numbered under "Step", or as
"Step 1", have to carry on, so number them that way if they're one set of directions.

**A plain line** that begins with a command, with a capital letter, is a new step even with no full
stop before it. An unindented line that's only a lead-in needs no blank line before it. Any other line
runs on from the one before, and a lead-in covers the lines after it unless you number them.

**A link** whose address has no `://` points to another article, unless its whole text is a menu path
or a present or former name in the menus. Its text isn't read for steps, and a command that points at
it is listed as `not checked`. Any other link reads as its text does.

NOTES.md has the finer rules of reading.

## One device's report

`--device NAME` narrows the report to that device's readers, on all of its plans. NAME is the device's
own name in the menus, or one of its `also:` names:

    tmp/nowhere --device phone example/menus.txt example/articles

```
example/articles/autoplay.md: fails elsewhere
example/articles/subtitles.md: passes
  example/articles/subtitles.md:8: not checked: Pick a show and enjoy it.
1 passed, 0 failed, 1 failed elsewhere, 1 for other devices
```

These rules are proved:

- The findings are exactly the full report's for that device, with the same screens and advice.
- An article fails if one of that device's readers gets stuck, or if a problem was found in reading it,
  such as unclear readers. Readers who are stuck on another device never make it fail.
- An article only `passes` if it has directions for that device, and passes in the full report too. One
  that `fails elsewhere` has directions for that device that work, and fails in the full report.
- An article with no such problem is left out exactly when it has directions, none are for that device,
  and its front matter doesn't list the device.

The rest is only tested. An article that's left out or fails elsewhere doesn't change the exit code,
and one whose front matter lists the device but gives it no steps fails. The command exits with 2 for
any other NAME, and for `--device` twice or with `--since`.

## What a release breaks

With `--since` and the menus before a release, each article is judged against both files:

    sed 's/Viewing/Watching/' example/menus.txt > tmp/next.txt
    printf '## On your TV\nOpen Settings > Viewing.\n' > tmp/a.md
    tmp/nowhere --since example/menus.txt tmp/next.txt tmp/a.md example/articles

```
tmp/a.md: BROKEN
  tmp/a.md:2: stuck at "Viewing" in: Open Settings > Viewing.
    TV (all plans): not found in Settings
      probably renamed to: Settings > Watching
By item:
  TV, "Viewing": probably renamed to: Settings > Watching
    1 article: tmp/a.md
1 broken, 0 mended, 2 already failing, 1 unaffected
```

A **break** is a reader who's stuck at a step where they weren't stuck before, or a problem, such as
unclear readers, that its line didn't have before. Devices and plans are matched by their own names,
and not by `also:`, so all of a new or renamed one's readers count as not having been stuck.

| An article is | If it | The report shows |
|-|-|-|
| broken | has a break, even if it failed before | its breaks, with only the newly stuck readers |
| broken | passes a plain run with OLD, and fails one with MENUS | all its findings and problems |
| already failing | fails, and isn't broken | only the count |
| mended | failed before, and now passes | its name |
| unaffected | is none of those | only the count |

The list by item puts the entries with the most articles first. `not checked` lines are left to the
plain run, and `--steps` adds the steps of each article that's printed. It exits with 2 if a file
can't be read or either menus file has a mistake, with 1 if an article is broken, and otherwise with 0.

In looking for breaks, an item's name in either file is known both times, as a `was:` name is. So "Make
sure X is off" breaks when X is removed, though the plain run no longer reads it as a step. If X is new
and that step now fails, the article is only broken if it passed before.

**A rename is guessed** if a device's screen has the same path in both files, just one of its items
has a name that the device no longer has anywhere, and just one has no `was:` and a name that's new
to the device. A guess only changes the advice, and never makes a step pass.

These rules are proved:

- An article that passes a plain run before the release, and fails one after it, is called broken, and
  every reader who gets stuck in it is named.
- In any other article, the readers who are named are exactly those who get stuck at a step with the
  new menus, and didn't at that step with the old. Both readings know both files' names.
- Nobody gets stuck in an article that's called mended or unaffected.
- A guessed rename only adds a former name, so a suggested path is still in the new menus.
- If the menus and the reading are the same both times, an article is neither broken nor mended.

It's only tested that the same menus give the same reading, that a step is recognized in both readings,
and that an earlier fault can't hide later directions. So is which problems are new, which articles are
mended and which renames are guessed, and that the plain runs match real ones and add the right findings.

## Limits

These use example/menus.txt, where only the TV has Settings > Viewing, and the phone has Settings under
Profile. Where the advice is "a comment", put `<!-- for: … -->` below the heading.

### Broken directions can pass

In these cases, some readers are excused from steps without a word:

| If you write | Then | Write instead |
|-|-|-|
| "To get started with Premium, tap Downloads." under "## Phone" | It's tried only on Premium. | "To get started, tap Downloads." |
| a title "Autoplay on TV and phone", or a line "Applies to: TV, Phone", with steps only for the TV | It passes. A title only narrows the readers, and that line isn't read. | `devices: TV, Phone` in the front matter, which fails it |
| front matter that comes after a comment | It isn't read. | the front matter first |
| "## TV" over "Follow the same steps as on the web." | Nothing is tried on the TV. | "## TV and web" over the steps |
| "Choose Viewing, even if you signed up to Streamly on your TV", or "… to pick what plays in HD on your TV" | It's tried only on the TV. | the remark as its own sentence |
| "Needs a restart (TV only)" in a row for "TV, Web" | The whole row is tried only on the TV. | the note below the table |
| "On the web, trailers are muted. To turn them off:", or "On the web, trailers play **silently**." | The steps after it are only for the web. | the remark in its own paragraph, after the steps |
| a heading "Stream TV", "Live television", "If you can't use a TV", "Change your email or phone" or "The basics", or with "(not just on the web)" or "(also works on the web)" | It's only for the device or plan that it seems to name. | a comment |
| a heading "Subtitles not on TV" | It's only for the other devices. | a comment |
| "Other devices" | It leaves out every device that an earlier heading or lead-in was for, even on another task or for one plan. | the devices' names |
| "TV and web-player", "TV web", or a list with a semicolon, a command, "to" or a clause before a name | A name is left out of the list. | "TV and web" |
| a `<!-- for: … -->` comment above its heading, or after a step on its line | It covers other steps than you meant. | the comment on the line below the heading |
| a picture between a lead-in and its list | The lead-in covers later lists too. | a heading for the readers |

In these, a step isn't tried, or is tried too kindly. Only those marked * are listed as `not checked`.

| If you write | Then | Write instead |
|-|-|-|
| a paragraph "Turn off X." that ends broken directions, with a right list after it * | It's taken for a summary. | it in the paragraph or list that it ends |
| options in a list under "Choose one:" * | They aren't tried. | "Choose **Auto** or **High**." |
| "Choose Playback or Viewing", and then another step * | That step is tried only in the last one named. | directions for each |
| `Go to [Billing](/billing)`, if the menus have no Billing * | It's taken for an article, and later steps are tried on the screen before it. | "Go to **Billing**" |
| a heading "2. Choose Playback" * | It may be a topic, so it starts over. | "Step 2: Choose Playback" |
| "Double-click X", "Don't forget to turn off **X**", or other unusual words | The step is missed. | "Click X", "Turn off X" |
| "Make sure X is off", if no menu has or had X | It's prose, so a plain run misses a removed item. | "Turn off X" |
| "Go to Playback to turn off X", or "To stop trailers turn off X" | X isn't tried, even with `--since`. | "… and turn off X", or a comma |
| "Tap Profile to sign in, then Settings", "Tap A on your TV or B", "Set A back to B", or "Choose Auto to save data or Ultra HD" | The last name isn't tried. | "then tap Settings", two sentences, "Set A to B" or "Choose Auto or Ultra HD" |
| "Go back two menus" | It goes back once. | "Go back two screens" |
| a line of dashes straight under a step, even in a .txt file | The step becomes a heading. | a blank line between them |
| "Now that …" or "Next time …" after a heading | The steps carry on from the section above. | the whole way from the first screen |
| "Settings > Account", where Account is pinned | It passes, though Account isn't in Settings. | the item's own path |

Two kinds of article are passed over altogether. `--device TV` leaves out one whose only sentence for
the TV is `not checked`, so read the full report too. And a link to a folder is skipped if it's named
like a picture and leads outside, so name that folder on the command line.

### Right directions can fail

| If you write | Then | Write instead |
|-|-|-|
| "## Phone: sign in and activate your TV" | It's tried on the TV too. | a comment |
| "To sign in on your TV, tap Profile." under "## Phone", or a step for other devices under "## TV" | It has no readers. | "Tap Profile.", or a heading of its own |
| "Watching TV", or a heading or lead-in for a little-known device that the menus lack, such as "Zappo Box" | It's a topic, so its steps are for everyone. | "On your TV", or the device in the menus |
| "To watch on your TV, …", or play, stream or cast | It names no readers. | "On your TV, …" |
| "On your TV, you can stop trailers. Open Settings.", or such a remark in the middle of a paragraph | The steps are for everyone. | "On your TV, open Settings." |
| "Open Settings > Viewing on TV" | It's for everyone. | "… on your TV", or the path in bold |
| "TV: [TV help]", or a link after a line in bold that does more than name readers | It narrows nothing. | the link on its own line |
| a picture or a code block inside a lead-in's list | The later steps are for everyone. | a heading for the readers |
| a row for "iPhone 15" or "📱 Phone", a column for "TV (2019 models)", or a row that leaves its readers blank | It's for everyone. | just the name, in every row |
| "Select Settings at the top, and Streamly shows your options." | Its second half is taken for an item. | two sentences |
| "Open Search, and on your TV open Settings", or "Set A to B and C to D" | A sentence can't change readers or set two values. | two sentences |
| "Turn off Autoplay next episode and Autoplay previews", a name before "below", a name that wraps onto a new line, or one in a cell that ends in a number | The name ends in the wrong place. | each name in bold |
| "Turn on your TV", "Restart your TV" or "Check your Wi-Fi" | It's taken for an item. | "Make sure your TV is on." |
| "Change Video quality from Auto to High" | Auto is taken for a screen. | "Change Video quality to High" |
| "Turn off A under B, then C" | C is taken for a screen inside B. | two sentences |
| "Turn off X in Settings", as a summary | It names a place, so it's tried. | the whole path, or no place |
| "Press the Back button", if any device has an item called Back | It's taken for that item. | "Go back" |
| lines that begin "Step 1:", `a)`, `1 -`, `1\.` or `**1.**` and have no full stop, or a wrapped line that's just "Premium" | Lines are joined or parted wrongly. | `1.`, full stops, and indents for wrapped lines |
| branches as bullets under "Do one of these:" | They're followed in a row. | a heading and whole directions for each |
| a breadcrumb such as "Help Center > Playback", or a link to an article by its full address or an item's name | It's taken for directions. | no breadcrumb, and a relative link with a longer title |
| a name with brackets or a full stop in it, such as "English [CC]" or "Adv. Options" | It isn't matched, even in bold. | an `also:` name without them |

A link in a folder that's broken or leads outside counts as unreadable, even if it's to a PDF. Copy the
file in, or hide the link.

### Advice can be wrong, incomplete or slow

- "Probably renamed" needs only half of a name's words, so "Sign in" is pointed to Sign out. Read a
  suggestion before you take it.
- "Only offered on: Premium" is said if Premium has the item on that screen, even if the reader's plan
  has it elsewhere. Look for it in the menus.
- A second broken list isn't reported if the reader is still stuck and its first item is unknown. Run
  again after each mend.
- With `--since`, a guess goes by the count of names, so an item that's removed while an unrelated one
  is added beside it is called renamed. Nothing is guessed for two renames on one screen, for an item
  that also moved, below a screen that changed its path, or if the device has the name elsewhere. Write
  `was:` to settle it.
- Advice is slow on large menus. With 10 devices of 486 items and 4 plans, 2,000 right articles take
  half a second. If 838 have a broken step, they take 20 to 30 seconds, the same with `--device`, and
  twice as long with `--since`. Name just the articles that you're working on.
