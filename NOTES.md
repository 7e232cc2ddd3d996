# Notes

## Open questions
- SPEC.md names no formats. Articles are taken to be Markdown or plain text, and the menus one
  indented outline. Is there an export of either that should be read instead?
- What does an article claim to cover if it doesn't say? Here, every device and plan, less what its
  headings rule out.

## Rules that must always hold
1. An article passes only if its steps work on every device and plan that it claims to cover.
2. Directions under a heading for one device are never tested on another.
3. Every suggested path exists in that device's menus, and is open to that reader's plan.
4. Each step is tried on the screen where the steps before it left the reader.
5. A finding names the step where readers first get stuck, and only the readers who do.
6. An article that couldn't be read, or whose readers couldn't be worked out, never passes.
