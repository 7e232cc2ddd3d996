import ./readings { flow, problems, readers }

expect flow("Sit down. Tap **Play on TV**.") == "Play on TV"

expect problems("Hi.\n\n<h2>TV</h2><ol><li>Tap B</li></ol>")
  == ["3: HTML lists and paragraphs aren't read. Use Markdown"]

expect readers("**A » B**") == "A:TPW B:TPW"
