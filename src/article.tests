import ./readings { problems }

expect problems("Hi.\n\n<h2>TV</h2><ol><li>Tap B</li></ol>")
  == ["3: HTML lists and paragraphs aren't read. Use Markdown"]
