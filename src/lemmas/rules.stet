// The lemmas behind the claims in src/rules.stet.
part of rules

proof fn replay_remembers(events: [Event], at: Size) {
  claim replay(events).was_yanked == has_yank(events)
  claim if at < events.size
      and events[at] is :published(previous)
      and only_yanks_from(events, at + 1) {
    replay(events).latest == previous
  }

  if not events.is_empty() { replay_remembers(events[..events.size - 1], at) }
}

// Returns -1 if no entry is about `version`.
spec fn last_about(log: [Event], version: Version) -> Int {
  claim -1 <= result < log.size and (result == -1 or is_about(log[result], version))
  claim every later in result + 1..log.size { not is_about(log[later], version) }

  last = log.last() else return -1
  if is_about(last, version) { log.size - 1 } else { last_about(log[..log.size - 1], version) }
}

proof fn last_entry_decides(log: [Event], version: Version) {
  spec history = history_in(log, version)
  spec at = last_about(log, version)
  claim history.is_standing == (at >= 0 and log[at] is :published(_))
  claim if at >= 0 and log[at] is :published(latest) { history.latest == latest }
  claim (history.latest is not none) == was_published(log, version)

  if log.size > 0 { last_entry_decides(log[..log.size - 1], version) }
}

proof fn highest_among(log: [Event], count: Size) {
  require count <= log.size
  claim if highest_in(log, count) is some(top) {
    any at in 0..log.size {
      log[at] == :published(top) and is_last_about(log, at, top.version)
    }
  }

  claim every at in 0..count {
    if history_in(log, log[at].version()).is_standing {
      highest_in(log, count) is some(top) and not top.version.is_before(log[at].version())
    }
  }

  if count > 0 {
    highest_among(log, count - 1)
    last_entry_decides(log, log[count - 1].version())
  }
}

proof fn highest_is_highest(log: [Event], version: Version) {
  spec highest = highest_in(log, log.size)
  claim is_outranked(log, version) == (highest is some(top) and version.is_before(top.version))
  claim if highest is some(top) {
    any at in 0..log.size {
      log[at] == :published(top) and is_last_about(log, at, top.version)
    }
  }

  highest_among(log, log.size)
  prove every at in 0..log.size {
    if log[at] is :published(each) and not is_yanked_after(log, at, each.version) {
      history_in(log, log[at].version()).is_standing
    }
  } by {
    last_entry_decides(log, log[at].version())
  }
}

proof fn nearer_shares_more(new: Version, near: Version, far: Version) {
  claim if (near.is_before(new) and not near.is_before(far))
      or (new.is_before(near) and not far.is_before(near)) {
    new.shared_numbers(far) <= new.shared_numbers(near)
  }

  if near.is_before(new) and not near.is_before(far) {
    version.first_numbers_never_fall(far, near)
    version.first_numbers_never_fall(near, new)
  } else if new.is_before(near) and not far.is_before(near) {
    version.first_numbers_never_fall(new, near)
    version.first_numbers_never_fall(near, far)
  }
}

proof fn neighbors_share_the_most(standing: [Version], new: Version, neighbors: Neighbors) {
  require neighbors.are_nearest(standing, new)
  claim every each in standing {
    nearest = if each.is_before(new) { neighbors.below } else { neighbors.above }
    nearest is some(near) and new.shared_numbers(each) <= new.shared_numbers(near)
  } by {
    nearer_shares_more(new, neighbors.below else new, each)
    nearer_shares_more(new, neighbors.above else new, each)
  }
}
