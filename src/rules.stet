// Which log entries are flagged. Nothing here reads or saves anything: the ledger passes in what
// earlier entries have established.
import ./version { Version }

part lemmas/rules

pub data Publication { position: Int, version: Version, digest: Text }

// An entry of the log, without its package.
pub type Event = published(Publication) | yanked(Version)

pub fn Event.version(self) -> Version {
  match self {
    :published(publication) => publication.version
    :yanked(version) => version
  }
}

// What the entries so far say of one version of one package. A version is *standing* if it has been
// published, and not yanked since.
pub data History {
  latest: Publication? = none,
  was_yanked: Bool = false,
  is_standing: Bool = false,
}

pub fn History.after(self, event: Event) -> History {
  match event {
    :published(publication) => History { ..self, latest: publication, is_standing: true }
    :yanked(_) => History { ..self, was_yanked: true, is_standing: false }
  }
}

// Each case holds the earlier publication that a new one conflicts with.
pub type Conflict = changed_digest(Publication) | regression(Publication)

// `history` is that of the new publication's version, and `highest` is the latest publication of
// its package's highest standing version.
pub fn judge(new: Publication, history: History, highest: Publication?) -> Conflict? {
  claim if history.latest is none {
    (result is not none) == (highest is some(top) and new.version.is_before(top.version))
  }

  claim if result is some(:regression(earlier)) { history.latest is none and highest == earlier }
  claim if result is some(:changed_digest(earlier)) { history.latest == earlier }

  if history.latest is some(latest) {
    if latest.digest == new.digest or history.was_yanked { return none }
    return :changed_digest(latest)
  }

  top = try highest
  if new.version.is_before(top.version) { :regression(top) } else { none }
}

// Of a package's standing versions, these are the nearest on each side of a new one.
pub data Neighbors { below: Version?, above: Version? }

// Returns the version that a regression is a backport of. A line has no gaps in the order, so the
// new version tops its own just when it shares more numbers with the one below than the one above.
pub fn backport_of(new: Version, neighbors: Neighbors) -> Version? {
  below = try neighbors.below
  shared_above = if neighbors.above is some(above) { new.shared_numbers(above) } else { 0 }
  if new.shared_numbers(below) > shared_above { below } else { none }
}

// ## What's proved of one version
// In each of these, `events` is every earlier entry for one version of one package, in order.

spec fn replay(events: [Event]) -> History {
  last = events.last() else return History {}
  replay(events[..events.size - 1]).after(last)
}

spec fn has_yank(events: [Event]) -> Bool {
  any event in events { event is :yanked(_) }
}

spec fn only_yanks_from(events: [Event], start: Int) -> Bool {
  every at in 0..events.size { at < start or events[at] is :yanked(_) }
}

// A republication is flagged exactly when its digest has changed and there was no earlier yank.
pub proof fn republication_rule(
  events: [Event],
  at: Size,
  new: Publication,
  highest: Publication?,
) {
  require at < events.size, only_yanks_from(events, at + 1)
  claim if events[at] is :published(previous) {
    if previous.digest != new.digest and not has_yank(events) {
      judge(new, replay(events), highest) is some(:changed_digest(earlier)) and earlier == previous
    } else {
      judge(new, replay(events), highest) is none
    }
  }

  replay_remembers(events, at)
}

// An honest maintainer is never accused: if a version has only ever had one digest, publishing that
// again isn't flagged, however many higher versions there are.
pub proof fn same_digest_is_never_flagged(
  events: [Event],
  new: Publication,
  highest: Publication?,
) {
  require any event in events { event is :published(_) }
  require every event in events {
    if event is :published(earlier) { earlier.digest == new.digest }
  }

  claim judge(new, replay(events), highest) is none
}

// Contents are never swapped unnoticed: if a version was never yanked and nothing was flagged, all
// of its publications have one digest.
pub proof fn no_swap_goes_unnoticed(events: [Event]) {
  require not has_yank(events)
  require every at in 0..events.size {
    if events[at] is :published(new) { judge(new, replay(events[..at]), none) is none }
  }

  claim every event in events {
    event is :published(each) and events[0] is :published(first) and each.digest == first.digest
  }

  if events.size > 1 {
    front = events[..events.size - 1]
    no_swap_goes_unnoticed(front)
    replay_remembers(front, front.size - 1)
  }
}

// ## What's proved of a whole package
// In each of these, `log` is every earlier entry for one package, in order.

spec fn is_about(event: Event, version: Version) -> Bool { event.version().key() == version.key() }

// These three say what the ledger is to save and look up. It keeps a history for each key.
spec fn events_of(log: [Event], version: Version) -> [Event] {
  last = log.last() else return []
  earlier = events_of(log[..log.size - 1], version)
  if is_about(last, version) { earlier + [last] } else { earlier }
}

spec fn history_in(log: [Event], version: Version) -> History { replay(events_of(log, version)) }

// Looks only at the versions of the first `count` entries.
spec fn highest_in(log: [Event], count: Int) -> Publication? {
  decreases count

  if not 0 < count <= log.size { return none }
  highest = highest_in(log, count - 1)
  history = history_in(log, log[count - 1].version())
  if not history.is_standing { return highest }
  latest = history.latest else return highest
  if highest is some(top) and latest.version.is_before(top.version) { top } else { latest }
}

spec fn verdict(log: [Event], new: Publication) -> Conflict? {
  judge(new, history_in(log, new.version), highest_in(log, log.size))
}

// The rest speak only of the log's entries.
spec fn was_published(log: [Event], version: Version) -> Bool {
  any event in log { event is :published(_) and is_about(event, version) }
}

spec fn is_yanked_after(log: [Event], at: Int, version: Version) -> Bool {
  any later in 0..log.size {
    later > at and log[later] is :yanked(_) and is_about(log[later], version)
  }
}

spec fn is_last_about(log: [Event], at: Int, version: Version) -> Bool {
  0 <= at < log.size
    and is_about(log[at], version)
    and every later in at + 1..log.size { not is_about(log[later], version) }
}

// Is there a publication of something higher than `version` that no later entry has yanked?
spec fn is_outranked(log: [Event], version: Version) -> Bool {
  any at in 0..log.size {
    log[at] is :published(higher)
      and version.is_before(higher.version)
      and not is_yanked_after(log, at, higher.version)
  }
}

// A version stands exactly when it has a publication that no later entry has yanked.
pub proof fn standing_rule(log: [Event], version: Version) {
  claim history_in(log, version).is_standing == any at in 0..log.size {
    log[at] is :published(_)
      and is_about(log[at], version)
      and not is_yanked_after(log, at, version)
  }

  // Both sides hold just when the version's last entry is a publication.
  last_entry_decides(log, version)
}

// A new version is flagged exactly when a higher one was published and hasn't been yanked since.
// The finding names the highest of those, at its latest publication.
pub proof fn regression_rule(log: [Event], new: Publication) {
  require not was_published(log, new.version)
  claim (verdict(log, new) is not none) == is_outranked(log, new.version)
  claim if verdict(log, new) is some(conflict) {
    conflict is :regression(named)
      and new.version.is_before(named.version)
      and not is_outranked(log, named.version)
      and any at in 0..log.size {
        log[at] == :published(named) and is_last_about(log, at, named.version)
      }
  }

  last_entry_decides(log, new.version)
  highest_is_highest(log, new.version)
  if highest_in(log, log.size) is some(top) { highest_is_highest(log, top.version) }
}

// An honest maintainer is never accused: a release above all that came before isn't flagged,
// whatever has been yanked.
pub proof fn rising_release_is_never_flagged(log: [Event], new: Publication) {
  require every event in log {
    if event is :published(earlier) { earlier.version.is_before(new.version) }
  }

  claim verdict(log, new) is none

  regression_rule(log, new)
}

// Versions never go back unnoticed: if nothing was yanked or flagged, then whatever comes after a
// higher version had been published before it too.
pub proof fn no_step_back_goes_unnoticed(log: [Event], high: Size, low: Size) {
  require not has_yank(log)
  require every at in 0..log.size {
    if log[at] is :published(new) { verdict(log[..at], new) is none }
  }

  require high < low < log.size, log[low].version().is_before(log[high].version())
  claim was_published(log[..high], log[low].version())
  decreases low

  if log[low] is :published(new) {
    if was_published(log[..low], new.version) {
      previous = last_about(log[..low], new.version)
      if previous > high { no_step_back_goes_unnoticed(log, high, previous) }
    } else {
      regression_rule(log[..low], new)
    }
  }
}

// ## What's proved of a backport
// In each of these, `standing` is the package's versions that stood just before the `new` one.

// This says what the ledger is to look up.
spec fn Neighbors.are_nearest(self, standing: [Version], new: Version) -> Bool {
  (if @below is some(below) { standing.has(below) and below.is_before(new) })
    and (if @above is some(above) { standing.has(above) and new.is_before(above) })
    and every each in standing {
      if each.is_before(new) {
        @below is some(below) and not below.is_before(each)
      } else {
        @above is some(above) and not each.is_before(above)
      }
    }
}

spec fn is_in_line(standing: [Version], new: Version, other: Version) -> Bool {
  other.major() == new.major()
    and (other.minor() == new.minor()
      or not any each in standing { each.major() == new.major() and each.minor() == new.minor() })
}

// It's a backport exactly when its line isn't empty and it's above all of that, and it's a backport
// of the highest there.
pub proof fn backport_rule(standing: [Version], new: Version, neighbors: Neighbors) {
  require neighbors.are_nearest(standing, new)
  claim (backport_of(new, neighbors) is not none)
    == ((any each in standing { is_in_line(standing, new, each) }) and every each in standing {
      if is_in_line(standing, new, each) { each.is_before(new) }
    })

  claim if backport_of(new, neighbors) is some(named) {
    standing.has(named) and is_in_line(standing, new, named) and every each in standing {
      if is_in_line(standing, new, each) { not named.is_before(each) }
    }
  }

  neighbors_share_the_most(standing, new, neighbors)
}

// A step back is never passed off as a backport: nothing higher stands with the same first two
// numbers, and the version that it's said to follow is a lower one.
pub proof fn no_step_back_is_a_backport(standing: [Version], new: Version, neighbors: Neighbors) {
  require neighbors.are_nearest(standing, new)
  claim if backport_of(new, neighbors) is some(named) {
    named.is_before(new) and named.major() == new.major() and every each in standing {
      if each.major() == new.major() and each.minor() == new.minor() { each.is_before(new) }
    }
  }

  backport_rule(standing, new, neighbors)
}
