# Notes

## Rules that must always hold
Those about reading an article hold within the limits in README.md.

1. An article passes only if its steps work on every device and plan that it claims to cover, with or
   without `--device`. One that couldn't be read, or whose readers couldn't be worked out, never passes.
2. Directions for one device, under a heading or in a table's row or column, are never tried on another.
3. No reader is excused from steps in silence, whether by a passing remark, by a topic or by being
   dropped from a list of readers in a heading or a lead-in.
4. Each step is tried on the screen where the steps before it left the reader.
5. A finding names the step where readers first get stuck, and only the readers who do.
6. Every suggested path exists in that device's menus, and is open to that reader's plan. With
   `--since`, those are the menus after the release.
7. An item that a sentence names in bold or quotes is either tried or listed as not checked, unless
   its step is reported because its readers can't be worked out.
8. The same directions get the same verdict, readers and suggestion in each wording that's read, and
   in a table or in plain lines as in a numbered list.
9. Adding a link to another article never makes an article fail. Rules 1 and 2 outrank this one, so a
   link names readers if, and only if, it begins a heading or is part of a phrase like "on your [TV]".
10. An article with a summary gets the same verdict and findings as it would with plain prose in that
    place, so a summary never hides a broken step in the directions that it sums up.
11. `--since` never lets a break through. A reader who got through directions before the release, and
    gets stuck in them after it, is reported whatever else is wrong with the article. And an article
    that passed a plain run before, and fails one after, is called broken.
12. With `--since` and the same menus given twice, nothing is broken or mended.
13. With `--device`, every reader of that device who's stuck in the full report is in the narrowed
    one, at the same step and with the same advice.

## Other rules of names and Markdown
- Names are compared without regard to case, spacing, hyphens, "&" for "and" or a closing ellipsis.
- Italics, code and `<kbd>` mark a name, as bold and quotes do.
- A plain line begins a step if it begins with a verb, or with "Then", "Under", "To" or the like and
  has one. It doesn't if the line before ends in an arrow or a word such as "choose", "to" or "the".
- A line is only a lead-in if it begins with one, has no step, and stands alone or announces steps. It
  then reads as it does after a blank line. Straight after a list's item, so does a remark that goes
  on to announce steps. A quotation's ">" isn't an indent.
- An anchor at the end of a heading, such as `{#phone}` or `{: #phone .wide}`, is no part of it.
- A code block or a comment that's never closed is read as text. A field that's nested in another
  field of the front matter is ignored.

## Other rules of steps
- A heading isn't listed as not checked for a name in bold. One that's numbered or in bold is listed if
  it tells readers to find an item that no step under it tries.
- A heading puts the reader back on the first screen, unless the numbering carries on past it.
- The next item may be on either the current screen or the first one after a heading that only names
  readers or is followed by "Then", "Next", "Now", "From there" or the like, and at a new numbered
  list, a sentence that begins with "To" or "If", a paragraph that begins with "Open" or "Go to", a
  path that's mentioned in passing, "X is under Y" and "by opening Y".
- "Open X", "go to X" and "in X" may return to a screen on the way to this one. "Choose X" can't.
- Setting a value leaves the reader on the same screen. So does going back from the first screen. A
  reader who has to start over to find an item is on the first screen afterwards, even if they don't
  open it.
- A value has to be listed under its item, and a pinned item of that name won't do. One that's in
  lower case and unmarked isn't tried, and is listed as not checked if the menus have that name.
- Words that say where an item is begin with a word such as "at", "in", "on", "under" or "bottom", or
  are in parentheses. If they name no part of the screen, a name that follows them after "and", "or" or
  a comma isn't tried, and is listed if it's an item or in bold.
- In "Open A under B, then C", C comes after A.
- After "at the top" or the like, "in Canada" isn't taken for a screen, though an item, a marked name
  or a name after "under" is. A place that follows "at the top, then B" is B's alone.
- "Go back twice" and "press Back three times" go back that far. With no count that can be read, as in
  "until you see Search", the step goes back once, may start over, and is listed as not checked.
- "**A** / **B**" and "**A** - **B**" try A, and are listed as not checked.
- "X is under Y" is directions if X is in bold or quotes. A plain X needs "under" or a path, or else
  has to be an item, with a Y that's an item or in bold or quotes. So "Playback is in HD" is prose.
- In "Turn off X by opening Y", only what follows "by" is tried, and the sentence is listed as not
  checked unless that names X too. If it names no item ("by pressing Back"), the first command is
  tried.
- "Press OK" chooses only for readers whose last step was to highlight, and is listed as not checked
  if it has other readers. A remark may come between, but not a step or a heading that starts over.
- "Choose A or B" needs both items to be there. No step carries on from it for a reader whose next step
  starts over, or names an item of the first screen where directions may start over. One may in the
  same sentence, as in "under A or B, choose C" and "set A or B to C".
- What follows "if prompted" or "if you don't see" is listed as not checked.

## Other rules of readers
- After two lead-ins in a row ("On TV, …. On phones, …."), the next sentence is for everyone again.
  So is a list, unless the second lead-in introduces it.
- "Other devices" names readers only at the start of a phrase or after a word such as "on". It
  includes a device whose own heading was overruled by a comment.
- Where the headings narrow the devices, and no lead-in under them has named one, "other devices" means
  those that the headings leave out. That holds for a subheading too, unless an earlier subheading has
  named one, and in a list under a lead-in for some devices. It also holds if all the heading's devices
  have been named. The front matter alone doesn't bring it about.
- Under a heading "Other devices", the lead-in "On other devices, …" repeats the heading, so its step
  is tried on the heading's readers.
- After a lead-in's steps, "Otherwise" or "If not" in the same paragraph begins steps for the readers
  whom its lead-ins left out, unless another "if" or a remark has come between. If those readers
  differ in both device and plan, the steps are for everyone.
- Parentheses narrow a step if they just name its readers or say "only", so "(on TV, it's a gear)"
  doesn't. A sentence with two different conditions is for the first, and is listed as not checked.
- A lead-in may describe even one reader: "On a supported browser", "In the web player", "For Premium
  accounts". One that may list readers or topics, as "For big TVs or the web:" does, ends the lead-in
  before it and narrows nothing.
- An opening "To …" is a lead-in if it ends by naming readers, after a word such as "on", "in", "for",
  "with" or "if", or in parentheses. "To activate your TV", "To sign up for Premium", "To pay with …"
  and "To sign out from other devices" name none. In "To watch …", a condition still counts if it's in
  parentheses or follows a name in bold.
- A list of readers covers every device or plan in it, even with other words around its name, as in
  "TV (2019 or later) and the web player". A topic, such as "TV shows" or "phone number", isn't in it.
- In a heading, "TV" straight after "watch", "watching", "live" or "movies and" is a topic. In a
  lead-in such as "If you're watching TV," it's the device.
- Parentheses in a lead-in's list take nobody out of it, so "web or TV (Roku)" and "TV (not Roku) and
  web" cover both.
- The devices in "all devices, including TV" or "all devices (TV, web)" are examples, and narrow
  nothing.
- A sentence is split into halves for two devices only within its first 200 words and signs.
- After a remark, steps are announced by a closing colon, or by "steps" with "follow", "use" or
  "here". They stay for everyone if the remark is a denial ("On TV, you can't …") or refers its
  readers to a link, or if a step or a mention of other readers ("Otherwise") comes first.
- A remark with a word in bold is told from a step by its "is" or "are".
- A lead-in that introduces paragraphs, and not a list, lasts until the next lead-in or heading.

## Other rules of summaries, tables and links
- A summary's paragraph is outside any list, and has no command of another kind. A table with steps is
  a list. Steps in other such paragraphs don't count as coming before it, or as trying its names. A
  heading whose numbering carries on, such as "Step 3", doesn't begin a section for this rule.
- The steps that a summary sums up may be earlier or later. It doesn't count as steps for the readers
  that the front matter claims.
- A summary's lead-in lasts as it would in prose, so "On your TV, turn off X." alone is a remark.
- In the rule on summaries, "Pick a show", "Press OK" and "Swipe to **X**" are commands of another
  kind, but aren't steps. A command that only points at a link is neither. "In the app" names no
  place, and an item's `also:` or `was:` name is another name.
- Paragraphs that begin with "Step 1" and so on are a list. What's indented under an item is in it.
- A sentence with a half for each device counts as two, and either may be a summary.
- A sentence whose readers can't be worked out is never a summary. Nor does one sum up the heading
  that it's under, such as "Step 3: Turn off X".
- A row's readers end with the row, unless it only names them or ends with a colon. Then they last
  until the next row that names readers. Steps in the row for another device have no readers.
- A cell's steps may be numbered with or without `<br>`, full stops or a space after the number.
- A table's first row is its header if a rule is under it or two of its cells name devices, unless it
  has steps after its first cell. A column for "other devices" is for those that no column names.
- A lead-in that introduces a table covers it, unless the table names a device that it leaves out.
- In a table, a summary may stand before a cell's own numbered steps, or be the task in a row's first
  cell, beside such steps or beside columns for readers.
- Links may be inline, references or `<a>` tags. The app's name counts as a name in the menus for the
  rule on links, and a device's or a plan's doesn't.
- A paragraph, a bullet or a line in bold that's only links to other articles is passed over, unless
  it's a line in bold that names readers. A numbered item of that kind is listed as not checked.
- "On your TV: [TV help]" narrows the steps below it, unless it's the second such line in a row. "On
  TV, see this guide: [TV help]" is a remark.
- "Turn off X in [an article]" is listed and isn't tried. "Choose X in [an article]" is both.
- A web address is a name like any other, so it has to be in the `also:` of the app or of an item.

## Other rules of the report
- The item that's suggested is one that lets the next step work, then the one with the closest name,
  then the nearest. If other plans have the item on that screen, or only they have it at all, the
  finding names those plans instead.
- An article fails if its front matter lists a name that the menus lack, or if it has HTML lists or
  paragraphs.
- Steps whose readers are unclear are tried on nobody. That includes those under a heading that
  contradicts one above it.
- A device that the menus lack is noticed if it's a well-known one, such as Xbox or Fire Stick (the
  list is in src/scopes.stet), or if its heading begins with "On".
- In a folder, hidden files are passed over and links to folders aren't followed. Such a link counts
  as unreadable. So does a named folder with no articles, and a link that's broken or leads outside,
  unless its name ends in .png, .jpg, .jpeg, .gif, .svg or .webp. An extension may be in either case.

## Other rules of `--since`
- The items' names that are known in both readings include their `also:` and `was:` names. The names of
  the app, the devices and the plans are those of the file that the article is judged against.
- A step is the same in both readings if it's read from the same place in the article. So two steps
  on one line are told apart, and a reader who now gets stuck earlier or later is a break.
- A problem is the same if it has the same line and wording. Its wording, and the own names of
  devices and plans, are compared as names are.
- For a reader who's stuck, new directions also begin wherever they did with OLD, even if the release
  took away the name that they begin with (rule 11). So a break may be one that the plain run only
  shows once the step above it is mended.
- An article that stops passing gets the findings of the reading that knows both files' names, and
  then any others of the plain run. One of those is left out if its reader is already stuck earlier in
  the same directions (rule 5).
- An article that didn't pass before, and now fails at a new name ("Make sure X is off"), counts as
  already failing, even if it had no directions.
- An article that has no directions with MENUS isn't mended.
- In the rule on renames, a path and a lost name go by items' own names. The first screen counts, and
  screens that share a path on different plans count as one. A name that OLD had only as an `also:` or
  a `was:` isn't new to the device.
- An article that's named twice is printed and counted twice, but an entry lists it once.
- If both menus files have a mistake, only OLD's is reported.

## Other rules of `--device`
- The `not checked` lines and `--steps` are as in the full report, and so is an article with no
  directions at all.
- NAME isn't matched in the plural, as a name in an article is, so "phones" is refused.
- An article has directions for a device if a step that names an item is for any of its plans. A
  sentence that's only listed as not checked doesn't count, and nor does "Go back".
- A plan that the front matter lists, and that has no steps on any device, is reported for each device
  that has directions, unless the full report words that as a listed device's fault.
