// Which log entries are flagged. Nothing here reads or saves anything: the ledger passes in what
// earlier entries have established.
import ./version { Version }

pub data Publication { position: Int, version: Version, digest: Text }

// An entry of the log, without its package.
pub type Event = published(Publication) | yanked(Version)

pub fn Event.version(self) -> Version {
  match self {
    :published(publication) => publication.version
    :yanked(version) => version
  }
}

// What the entries so far say of one version of one package. A version is *standing* if it has been
// published, and not yanked since.
pub data History {
  latest: Publication? = none,
  was_yanked: Bool = false,
  is_standing: Bool = false,
}

pub fn History.after(self, event: Event) -> History {
  match event {
    :published(publication) => History { ..self, latest: publication, is_standing: true }
    :yanked(_) => History { ..self, was_yanked: true, is_standing: false }
  }
}

// Each case holds the earlier publication that a new one conflicts with.
pub type Conflict = changed_digest(Publication) | regression(Publication)

// `history` is that of the new publication's version, and `highest` is the latest publication of
// its package's highest standing version.
pub fn judge(new: Publication, history: History, highest: Publication?) -> Conflict? {
  claim if history.latest is none {
    (result is not none) == (highest is some(top) and new.version.is_before(top.version))
  }

  claim if result is some(:regression(earlier)) { history.latest is none and highest == earlier }
  claim if result is some(:changed_digest(earlier)) { history.latest == earlier }

  if history.latest is some(latest) {
    if latest.digest == new.digest or history.was_yanked { return none }
    return :changed_digest(latest)
  }

  top = try highest
  if new.version.is_before(top.version) { :regression(top) } else { none }
}

// ## What's proved of a whole log
// In each of these, `events` is every earlier entry for one version of one package, in order.

spec fn replay(events: [Event]) -> History {
  last = events.last() else return History {}
  replay(events[..events.size - 1]).after(last)
}

spec fn has_yank(events: [Event]) -> Bool {
  any event in events { event is :yanked(_) }
}

spec fn only_yanks_from(events: [Event], start: Int) -> Bool {
  every at in 0..events.size { at < start or events[at] is :yanked(_) }
}

// A republication is flagged exactly when its digest has changed and there was no earlier yank.
pub proof fn republication_rule(
  events: [Event],
  at: Size,
  new: Publication,
  highest: Publication?,
) {
  require at < events.size, only_yanks_from(events, at + 1)
  claim if events[at] is :published(previous) {
    if previous.digest != new.digest and not has_yank(events) {
      judge(new, replay(events), highest) is some(:changed_digest(earlier)) and earlier == previous
    } else {
      judge(new, replay(events), highest) is none
    }
  }

  replay_remembers(events, at)
}

// An honest maintainer is never accused: if a version has only ever had one digest, publishing that
// again isn't flagged, however many higher versions there are.
pub proof fn same_digest_is_never_flagged(
  events: [Event],
  new: Publication,
  highest: Publication?,
) {
  require any event in events { event is :published(_) }
  require every event in events {
    if event is :published(earlier) { earlier.digest == new.digest }
  }

  claim judge(new, replay(events), highest) is none
}

// Contents are never swapped unnoticed: if a version was never yanked and nothing was flagged, all
// of its publications have one digest.
pub proof fn no_swap_goes_unnoticed(events: [Event]) {
  require not has_yank(events)
  require every at in 0..events.size {
    if events[at] is :published(new) { judge(new, replay(events[..at]), none) is none }
  }

  claim every event in events {
    event is :published(each) and events[0] is :published(first) and each.digest == first.digest
  }

  if events.size > 1 {
    front = events[..events.size - 1]
    no_swap_goes_unnoticed(front)
    replay_remembers(front, front.size - 1)
  }
}

proof fn replay_remembers(events: [Event], at: Size) {
  claim replay(events).was_yanked == has_yank(events)
  claim if at < events.size
      and events[at] is :published(previous)
      and only_yanks_from(events, at + 1) {
    replay(events).latest == previous
  }

  if not events.is_empty() { replay_remembers(events[..events.size - 1], at) }
}
