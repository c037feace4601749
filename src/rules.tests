fn publication(position: Int, text: Str, digest: Str) -> Publication {
  Publication { position, version: version.parse(text) else panic("it's a version"), digest }
}

test "a changed digest is flagged until the version has been yanked" {
  (first, second) = (publication(0, "1.0", "a"), publication(5, "1.0", "b"))
  history = History {}.after(:published(first))
  expect judge(second, history, first) == some(:changed_digest(first))
  expect judge(second, history.after(:yanked(first.version)), none) is none
}

test "the same digest isn't flagged, even below a higher version" {
  history = History {}.after(:published(publication(0, "1.0", "a")))
  expect judge(publication(2, "1.0", "a"), history, publication(1, "2.0", "b")) is none
}

test "a new version is flagged if it's below the highest that stands" {
  top = publication(0, "1.10", "a")
  expect judge(publication(1, "1.9", "b"), History {}, top) == some(:regression(top))
  expect judge(publication(1, "1.10-rc", "b"), History {}, top) == some(:regression(top))
  expect judge(publication(1, "1.11", "b"), History {}, top) is none
  expect judge(publication(1, "1.9", "b"), History {}, none) is none
}

test "a version stands from its publication until its yank" {
  first = publication(0, "1.0", "a")
  yanked = History {}.after(:published(first)).after(:yanked(first.version))
  expect not History {}.is_standing and not yanked.is_standing
  expect yanked.after(:published(first)).is_standing
}
