import ./readings { ultra_hd, verdict }

test "an article passes only if it works for all that it covers" {
  expect verdict("---\ndevices: TV, Web\nplans: Premium\n---\n{ultra_hd}").outcome is :passes
  found = verdict("---\ndevices: TV\n---\n{ultra_hd}")
  expect found.outcome is :fails_somewhere
  expect found.findings.map(finding => copy finding.plan) == ["Basic", "Standard"]
}

test "an article with no steps doesn't pass or fail" {
  expect verdict(each("", "---\ndevices: TV\n---\nWe bill monthly.")).outcome is :has_no_directions
}

test "readers who are claimed have to be given steps" {
  (fields, heading, readers) = each(
    ("devices: TV, Web", "TV", "Web"),
    ("plans: Basic, Premium", "Premium on TV", "Basic"),
    ("devices: TV\nplans: all", "Premium", "TV (Basic, Standard)"),
  )
  found = verdict("---\n{fields}\n---\n# {heading}\n{ultra_hd}")
  expect found.outcome is :fails_somewhere
  expect found.problems is [only] and only.text.contains("cover {readers}, but")
}
