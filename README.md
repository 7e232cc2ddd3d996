# Directions That Lead Nowhere

Help articles tell people to open Settings, choose Playback and so on, but menus keep changing.
`nowhere` is a command that follows an article's directions through the menus of each device, on each
subscription plan. It reports the step where readers get stuck, who they are, and where the item has
probably gone.

## Check an article

First describe your menus in a text file. It lists the plans, and then each device with its items
indented below it. This one is example/first/menus.txt:

```
plan Basic
plan Premium

device TV
  Settings
    Playback
      Video quality
    Viewing
      Autoplay previews

device Web
  Settings
    Playback
      Autoplay previews
```

An article is Markdown or plain text, in English. This one is example/first/trailers.md:

```
# Stop trailers

1. Open **Settings**.
2. Choose **Playback**.
3. Turn off **Autoplay previews**.
```

Build the program, and give it the menus and the article:

    stet build -o tmp/nowhere
    tmp/nowhere example/first/menus.txt example/first/trailers.md

```
example/first/trailers.md: FAILS
  example/first/trailers.md:5: stuck at "Autoplay previews" in: Turn off Autoplay previews.
    TV (all plans): not found in Settings > Playback
      probably moved to: Settings > Viewing > Autoplay previews
0 passed, 1 failed
```

The article names no device, so it's tried on both. It works on the web, but the TV keeps that switch
under Viewing. To mend it, give each device its own steps, under headings such as "On your TV".

You can name any number of articles, or folders of .md, .markdown and .txt files. The command exits
with 1 if an article fails, with 2 if a file can't be read or the menus have a mistake, and otherwise
with 0. An article with no steps neither passes nor fails. A sentence that looks like a step but can't
be followed, such as "Pick a show", is listed as `not checked`, and doesn't fail its article.

If a result surprises you, add `--steps` to see which steps were read, and for whom. You can also get
[one device's report](#one-devices-report), or find out [what a release breaks](#what-a-release-breaks).

## What's proved, and what's only tested

Following the steps is proved, but reading them is only tested. English is read by rules of thumb, so
an article that's misread can pass when it shouldn't. [Limits](#limits) lists the known ways.

These rules are proved for any run that finishes, about the steps, readers and menus as they were read:

- An article passes exactly when it has a step that names an item, each device and plan gets through
  all the steps that are for it, each device and plan that its front matter lists has such a step, and
  no problem was found in reading it. If the front matter lists both devices and plans, each of those
  devices needs a step on each of those plans that it has.
- An article never passes if a step names an item that one of the step's readers lacks.
- A step is tried on nobody whom the front matter, or any heading above it, leaves out. A heading lasts
  until another that's no deeper, or until a `<!-- for: … -->` comment takes its place.
- Each step is tried on the screen where the reader's earlier steps left them. Choosing an item opens
  its screen, a switch or a highlight stays put, going back goes up one screen, and starting over
  returns to the first. The full rules are in src/walk_rules.stet.
- A reader who finds an item without opening it is left where they can see it, unless the step looked
  inside another item, as "set A to B" does.
- In the middle of directions, "choose" finds an item that's on the reader's screen, and otherwise only
  one that's pinned on a screen above it.
- Every reader who gets stuck is reported at the first step that they can't follow, with the screen
  that they looked on, and nobody else is. Their later steps aren't tried until new directions begin.
- Every suggested path exists in that device's menus, and the reader's plan has every item on it.
- An item is never called gone, or only on other devices, while the reader's own menus have it.

Everything else is only tested:

- Reading the menus, the front matter, Markdown and English is tested. That includes which spellings
  are the same name, where directions start over, and which sentences are summaries or aren't checked.
- Working out whom a heading, a lead-in, a comment or a table is for is tested. So the proofs wouldn't
  notice a step that was dropped, or a device that was wrongly excused from one.
- The rest of the advice is tested, such as that a path is the likeliest one for the step's own item.
- Noticing unreadable files and unclear readers, printing the report and getting from each verdict to
  the exit code are tested.

Besides examples, the tests compare the program with independent models on generated menus and
articles. They also check that each wording, table or layout gets the verdict of its plain form. The
sections on `--device` and `--since` say what's proved about those options.

## The menus

One file lists the plans, and then each device with its items indented below it. A line that begins
with `#` is a comment.

```
app Streamly | also: streamly.example
plan Basic
plan Premium

device TV | also: television, Roku
  Search | screen | pinned
  Settings | also: gear
    Video quality | was: Picture
      Auto
      Ultra HD | plans: Premium
```

| Note | Meaning |
|-|-|
| `also: A, B` | Articles may call it by these names too. |
| `plans: A, B` | Only these plans have the device or the item, and what's below it. |
| `was: A, B` | Its former names. A step that uses one fails, and is pointed to the new one. |
| `pinned` | It stays in view on the screens below the one that lists it, as a tab bar does. |
| `screen` | It opens a screen with no items. Otherwise an item with none below it is a switch, and the reader stays where they are. |

The `app` line is optional, and lets "Open Streamly" mean the first screen. "The home screen" always
means it, even if an item is called Home, unless it's marked as a name: "the **Home** screen".

## The articles

Articles are Markdown or plain text, in English.

**Steps** are commands such as "Open Settings and choose Playback", "Go to **Settings > Playback**",
"Under Playback, turn off Autoplay", "Set Video quality to Auto" and "Go back". A name in bold or in
quotes is taken whole. What looks like a step but names no item, such as "Pick a show", is listed
as `not checked`, and doesn't fail the article. So is any sentence, other than a heading, that has an
item's present or former name in bold or quotes, if no step is read for that name. And so is a
heading that's numbered or in bold, if it tells readers to find an item that no step under it tries.

| This | Reads as |
|-|-|
| "You'll find X under Y" or "X is under Y", or either with "in" | "You can find X in Y" |
| "… by opening Y and choosing X", with any verb of a command | those commands, from the current screen or the first |
| "Make sure X is on" or "off", where X is or was an item | "Turn on X" |
| "Highlight X" or "Scroll to X", with "press OK", Enter or Select straight after it or as the next step | "Choose X". Highlighting alone opens nothing |
| "Use the arrow keys to …", or "Press Left to …" with Left, Right, Up, Down or Menu | the command after it |

**Words that say where an item is** may come in the middle of a command, as in "Tap Profile at the
bottom, then Settings" and "Set Video quality under Playback to Auto". That has limits:

- They have to begin with a word such as "at", "in", "on", "under" or "bottom", or be in parentheses.
  Other words, as in "Tap Profile to sign in, then Settings", still hide a name that has no verb of its
  own. So write "then tap Settings".
- After words that name no part of the screen, such as "on your TV", a name that follows "and", "or"
  or a comma may be for other readers. It isn't tried, and is listed if it's an item or in bold.
- In "Open A under B, then C", C comes after A. In "Turn off A under B, then C", it's a screen inside
  B. Write "under B > C" for a place.
- A plain name runs on into "below", "above" and the like, so put it in bold.

**A plain line** that begins with a command, with a capital letter, is a new step even if there's no
full stop before it. Any other line runs on from the one before, so end that with a full stop. Such
lines are one paragraph, so a lead-in on one covers those after it, unless you number them. If a name
such as "Change plan" may be wrapped onto a new line, put it in bold.

An unindented line that's only a lead-in, such as "On the web:", needs no blank line before it. A bare
name such as "Premium" is taken for one too, unless the line above is plainly unfinished. So indent the
rest of an item that you wrap.

**A choice** such as "Choose Playback or Viewing" needs both items to be there. It has a limit, since
the next step often goes with just one of them: that step is tried only in the last one named. So if a
step carries on from a choice, the choice is listed as `not checked`. To have both ways tried, write
directions for each.

**A summary** says what to do, and leaves it to other steps to say how: "To stop trailers, turn off
**Autoplay previews**." A sentence is one if all of these are true:

- Its only commands turn items on or off, in any wording that's read, or set their values. It names
  no place to find them.
- Its paragraph is outside any list, and has no command of another kind. A table with steps is a list.
- That paragraph has a list straight after it, or no step comes before it since the last heading (or
  the article's start), except in other such paragraphs. A heading whose numbering carries on, such
  as "Step 3", doesn't count as the last heading.
- Each name that it would try is also tried by a step outside such paragraphs, earlier or later, that
  shares at least one reader with it.

A summary is listed as `not checked`, and is tried on nobody. It doesn't count as steps for the
readers that the front matter claims. Every other sentence is tried, so "Turn off Autoplay previews"
fails if nothing tells its readers the way there. The rule has a limit: "Turn off X in Settings"
names a place, so it's taken for exact directions.

**In a table,** a row is for the readers that its first cell names, or its cell under "Device" or
"Platform". Name them in every row, or in a row of their own above. A cell is also for the readers that
its column's heading names, if it just names readers, as "TV" and "Web (Premium only)" do and "TV (2019
models)" doesn't. In a table with such columns, a cell may carry on from its readers' last step or
start over. But rows that are numbered under "Step", or as "Step 1", are a numbered list, and have to
carry on. So number your rows that way if they're one set of directions.

Steps in a cell that are numbered 1, 2, 3 are separate steps, with or without `<br>`, full stops or a
space after the number. If a name there ends in a number, put it in bold, or "2. Select Profile 3. Then
wait." is cut in two.

**A link** whose address has no `://` points to another article, unless its whole text is a menu
path, or a present or former name in the menus. Its text is never read for steps or names, and a
command that points at it is listed as `not checked`. Any other link reads as its text does.

That rule has a limit, since a link can't always be told from a menu item. If the menus have no
Billing, not even as a `was:`, then `Go to [Billing](/billing)` is listed and not tried, and the steps
after it are tried on the screen before it. An article that's called "Account", or is linked by its
full address, is taken for an item.

Nor can a link that was added to a line always be told from a line that's there for its link. So
"TV: [TV help]" is an entry in a directory, and doesn't narrow the list below it, though "On your TV:
[TV help]" does. And a line in bold with a link after it is a heading only if it just names readers.
Put such a link on a line of its own.

**Readers** are every device and plan, unless one of these narrows them:

| Write | It covers |
|-|-|
| `devices: TV, Web` or `plans: Premium` in the front matter | the article |
| a heading such as "On your TV", "Other devices" or "4K (Premium only)" | its section and subsections |
| a lead-in such as "On your phone, …", "TV: …" or "To do this on your phone: …" | the rest of its paragraph or item, and a list that it introduces, unless it's a remark (see below) |
| "… on your TV" or "… (Premium only)" after an item's name | its whole sentence |

Any of these but the front matter may rule readers out ("All devices except TV"), or leave the list
open ("TV and other devices"). The menus don't rank the plans, so a heading such as "Standard or
higher" fails its steps until a comment lists them.

An opening "To …" is a lead-in if it ends by naming readers, as "To turn off trailers on your TV," does
and "To activate your TV," doesn't. That has a limit: one that begins "To watch", "To play", "To
stream" or "To cast" names no readers, since what's watched on one device may be set up on another. So
write "On your TV," if you mean its readers. A condition in it still counts if it's in parentheses or
follows a name in bold.

**In a list of readers,** every device or plan is covered, even with other words around its name, as in
"TV (2019 or later) and the web player" or "Premium and Basic accounts". A list that gives its devices
different plans, such as "TV (Premium only) and web", is called unclear, so give each its own heading.

That rule has a limit, since a list has to be told from the sentence after it. A name isn't in the
list if a command or "to" comes before it ("and cast to your TV"), if a comma and a clause do ("On
your TV, scan the code with your phone"), or if it's a topic ("TV shows", "phone number"). Names need a
comma or a word such as "and" between them, since "Android TV" is one device, and a semicolon ends a
lead-in. A name inside another word, such as "web-player", isn't seen.

Where the headings narrow the devices, and no lead-in under them has named one, "other devices" means
those that the headings leave out. So under "## TV", a step for other devices is reported as having
no readers, as one for the web is. Give it a heading of its own.

A lead-in whose sentence has no step has to introduce some: it stands alone, ends with a colon or
mentions "steps", or it begins a paragraph that goes on to announce them, as in "On your TV, you can
stop trailers. Follow these steps:". Otherwise it's a remark, such as "On TV, the icon is gray.", and
covers only its own sentence, so that it excuses no device from the steps after it.

That rule has a limit, since it goes by where the sentence stands. "On the web, trailers are muted.
To turn them off:" keeps its list for the web, so put such a remark later, or in a paragraph of its
own. And "Trailers are noisy. On your TV, you can stop them. Here's how:" is for everyone, so write
"On your TV, here's how:". A remark with a word in bold is told from a step by its "is" or "are", so
"On the web, trailers play **silently**." is listed, and keeps the steps after it for the web.

A link to another article names readers only if it begins a heading, or is part of such a phrase, as
in `On your [TV](tv.md)`.

In a heading, "TV" straight after "watch", "watching", "live" or "movies and" is a topic, as in "TV
shows", and names no reader. So "Watch live TV on the web" is for the web. That rule has a limit,
since it knows only those words. "Stream TV" and "Live television" are taken to be for the TV, so put
`<!-- for: all -->` below them. A lead-in such as "If you're watching TV," is for the TV too. And
"Watching TV" is for everyone, so write "On your TV" if you mean the device.

Steps for a device that the menus lack fail their article. That has a limit, since a device's name
can't be told from a topic by its looks. It's noticed if it's a well-known one, such as Xbox or Fire
Stick (the list is in src/scopes.stet), or if its heading begins with "On". A heading such as "Zappo
Box" is taken for a topic, and narrows nothing. Nor does a lead-in with such a name.

If a heading is misread, put `<!-- for: Phone, Premium -->` or `<!-- for: all -->` below it, which
takes its place. `<!-- for: none -->` leaves a section unchecked, as for a router's settings.

## Limits

| This | Is read so | Write instead |
|-|-|-|
| "On your TV, you can stop trailers. Open Settings." | The first sentence is a remark, so the step is tried on every device. | "On your TV, open Settings." |
| a heading "2. Choose Playback" | It may be the second topic, so it starts over and is only listed. | "Step 2: Choose Playback" |
| "Other devices" | It leaves out every device that an earlier heading, or an earlier lead-in under this heading, was for, even on another task or for just one plan. | the devices' names |
| "If you can't use a TV" | It's for the TV, as "Can't watch on TV" is. | "All devices except TV" |
| "Subtitles not on TV" | It's for the other devices. | `<!-- for: TV -->` below it |
| a `<!-- for: … -->` comment after a step on its line | It covers the steps after that one. | the comment on a line above |
| "Open Search, and on your TV open Settings" or "Set A to B and C to D" | A sentence can't change readers midway or set two values, so it may fail though it's right. | two sentences |

In a folder, a link that's broken or leaves the folder counts as unreadable, unless it's hidden or
its name ends in .png, .jpg, .jpeg, .gif, .svg or .webp. That has a limit, since such a link can only
be judged by its name. A link to a PDF elsewhere fails the run, so copy the file in or hide the link.
And one to a folder is skipped if it's named like a picture, so name that folder on the command line.

## One device's report

`--device NAME` narrows the report to that device's readers, on all of its plans. NAME is the device's
own name in the menus, or one of its `also:` names:

    tmp/nowhere --device phone example/menus.txt example/articles

```
example/articles/autoplay.md: fails elsewhere
example/articles/subtitles.md: passes
  example/articles/subtitles.md:8: not checked: Pick a show and enjoy it.
1 passed, 0 failed, 1 failed elsewhere, 1 for other devices
```

The findings and the exit code are for those readers alone. But an article only `passes` if it does in
the full report. One that works for these readers and fails there, as autoplay.md does on the TV,
`fails elsewhere`. It shows no findings, and doesn't change the exit code. The screens and advice, the
`not checked` lines and `--steps` are as in the full report. An article with no directions at all is
printed as usual.

An article whose directions are all for other devices is only counted, and doesn't change the exit
code. But it's printed, and fails, if its front matter lists this device. And an article with a
problem in reading, such as unclear readers, fails for every device, since it may have steps for any.

Any other NAME is refused, and so is `--device` twice or with `--since`. A refusal exits with 2.

It's proved that the findings are exactly the full report's for that device, with the same advice. An
article fails if one of that device's readers gets stuck or a problem was found in reading it, and never
because of a reader on another device. Any other article is left out exactly when it has directions,
none are for that device, and its front matter doesn't list the device. One that passes or fails
elsewhere has working directions for that device, and passes or fails in the full report to match.

It's only tested which device a name means, what's refused, and whose report says that a listed device
or plan has no steps.

## What a release breaks

With `--since` and the menus before a release, each article is judged against both files:

    sed 's/Viewing/Watching/' example/menus.txt > tmp/next.txt
    printf '## On your TV\nOpen Settings > Viewing.\n' > tmp/a.md
    tmp/nowhere --since example/menus.txt tmp/next.txt tmp/a.md example/articles

```
tmp/a.md: BROKEN
  tmp/a.md:2: stuck at "Viewing" in: Open Settings > Viewing.
    TV (all plans): not found in Settings
      probably renamed to: Settings > Watching
By item:
  TV, "Viewing": probably renamed to: Settings > Watching
    1 article: tmp/a.md
1 broken, 0 mended, 2 already failing, 1 unaffected
```

A **break** is a reader who's stuck at a step where they weren't stuck before, or a problem, such as
unclear readers, that its line didn't have before. Devices and plans are matched by their own names,
and not by `also:`, so all of a new or renamed one's readers count as not having been stuck.

| An article is | If it | The report shows |
|-|-|-|
| broken | has a break, even if it failed before | its breaks, with only the newly stuck readers |
| broken | passes a plain run with OLD, and fails one with MENUS | all its findings and problems |
| already failing | fails, and isn't broken | only the count |
| mended | failed before, and now passes | its name |
| unaffected | is none of those | only the count |

The list by item puts the entries with the most articles first. `not checked` lines are left to the
plain run, and `--steps` adds the steps of each article that's printed. It exits with 2 if a file
can't be read or either menus file has a mistake, with 1 if an article is broken, and otherwise with 0.

In looking for breaks, an item's name in either file is known both times, as a `was:` name is. So "Make
sure X is off" breaks when X is removed, though the plain run no longer reads it as a step. If X is new
and that step now fails, it's the plain runs that show the article to be broken.

**A rename is guessed** if a device's screen has the same path in both files, just one of its items
has a name that the device no longer has anywhere, and just one has no `was:` and a name that's new
to the device. The guess has a limit, since it goes by the count and not by what the names mean. An
item that's removed while an unrelated one is added beside it is called renamed. And nothing is
guessed for two renames on one screen, for an item that also moved, below a screen that was renamed or
moved, or if the device has the name elsewhere. Write `was:` to settle it. A guess only changes the
advice, and never makes a step pass.

These rules are proved:

- An article that passes a plain run before the release, and fails one after it, is called broken, and
  every reader who gets stuck in it is named.
- In any other article, the readers who are named are exactly those who get stuck at a step with the
  new menus, and didn't at that step with the old. Both readings know both files' names.
- Nobody gets stuck in an article that's called mended or unaffected.
- A guessed rename only adds a former name, so a suggested path is still in the new menus.
- If the menus and the reading are the same both times, an article is neither broken nor mended.

It's only tested that the same menus give the same reading, that a step is recognized in both readings,
and that an earlier fault can't hide later directions. So is which problems are new, which articles are
mended and which renames are guessed, and that the plain runs match real ones and add the right findings.
