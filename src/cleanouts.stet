// When a compartment or the pipe has to be cleaned. Each keeps traces of every feed that it has
// carried since its last cleanout, so another feed in between doesn't clean it.
import ./cooperative { Feed }

pub fn is_needed(carried: [Text], next: Feed) -> Bool {
  claim result == any name in carried { next.never_after.has(name) }

  carried.any(name => next.never_after.has(name))
}

// What a compartment or the pipe has traces of, once it has carried `feed` too.
pub fn traces_after(carried: [Text], is_cleaned_first: Bool, feed: Feed) -> List<Text> {
  claim every name: Text {
    result.has(name) == (name == feed.name or (carried.has(name) and not is_cleaned_first))
  }

  var traces = if is_cleaned_first { List<Text>() } else { copy carried }
  traces.push_unique(feed.name)
  traces
}

// `cleaned_before` has an entry for each feed that goes through the pipe on one trip.
pub data PipePlan { cleaned_before: List<Bool>, traces_left: List<Text> }

// Whether the pipe is cleaned just before one of the feeds in `from..to`.
pub spec fn is_cleaned_in(cleaned_before: [Bool], from: Int, to: Int) -> Bool {
  any at in 0..cleaned_before.size { from <= at < to and cleaned_before[at] }
}

// Every forbidden pair has a cleanout between, however many other feeds come between too.
pub spec fn keeps_apart(cleaned_before: [Bool], carried: [Text], feeds: [Feed]) -> Bool {
  every later in 0..feeds.size {
    (every name in carried {
      if feeds[later].never_after.has(name) { is_cleaned_in(cleaned_before, 0, later + 1) }
    })
      and every earlier in 0..later {
        if feeds[later].never_after.has(feeds[earlier].name) {
          is_cleaned_in(cleaned_before, earlier + 1, later + 1)
        }
      }
  }
}

// Whether the first `done` feeds leave a trace of this one in the pipe.
pub spec fn is_left(
  name: Text,
  done: Int,
  cleaned_before: [Bool],
  carried: [Text],
  feeds: [Feed],
) -> Bool {
  (carried.has(name) and not is_cleaned_in(cleaned_before, 0, done)) or any at in 0..feeds.size {
    at < done and feeds[at].name == name and not is_cleaned_in(cleaned_before, at + 1, done)
  }
}

// The pipe has traces of just the feeds since its last cleanout.
pub spec fn remembers(plan: PipePlan, carried: [Text], feeds: [Feed]) -> Bool {
  every name: Text {
    plan.traces_left.has(name) == is_left(name, feeds.size, plan.cleaned_before, carried, feeds)
  }
}

// No safe plan for these feeds has fewer cleanouts, or as many and fewer of them on the road.
pub spec fn is_least_cleaning(cleaned_before: [Bool], carried: [Text], feeds: [Feed]) -> Bool {
  every other: List<Bool> {
    if other.size == feeds.size and keeps_apart(other, carried, feeds) {
      cleaned_before.count_of(true) < other.count_of(true)
        or (cleaned_before.count_of(true) == other.count_of(true)
          and (is_cleaned_in(cleaned_before, 0, 1) or not is_cleaned_in(other, 0, 1)))
    }
  }
}

pub fn PipePlan.cleanouts(self) -> Int {
  claim result == @cleaned_before.count_of(true)

  @cleaned_before.count(is_cleaned => is_cleaned)
}

// Takes the fewest cleanouts, and does one of them at the mill if it can.
pub fn plan_pipe(carried: [Text], feeds: [Feed]) -> PipePlan {
  claim result.cleaned_before.size == feeds.size
  claim keeps_apart(result.cleaned_before, carried, feeds)
  claim remembers(result, carried, feeds)
  claim is_least_cleaning(result.cleaned_before, carried, feeds)

  when_needed = clean_late(carried, feeds, cleans_at_mill: false)
  from_mill = clean_late(carried, feeds, cleans_at_mill: true)
  if from_mill.cleanouts() <= when_needed.cleanouts() { from_mill } else { when_needed }
}

// Cleans the pipe as late as the rules allow. `cleans_at_mill` adds a cleanout before the first
// feed, even if that feed doesn't need it.
fn clean_late(carried: [Text], feeds: [Feed], cleans_at_mill: Bool) -> PipePlan {
  claim result.cleaned_before.size == feeds.size
  claim keeps_apart(result.cleaned_before, carried, feeds)
  claim remembers(result, carried, feeds)
  claim if cleans_at_mill and feeds.size > 0 { result.cleaned_before[0] }
  claim every other: List<Bool> {
    if is_rival(other, carried, feeds, cleans_at_mill) {
      result.cleaned_before.count_of(true) <= other.count_of(true)
    }
  }

  var cleaned_before = List<Bool>(), traces = copy carried
  spec var latest = -1  // Where the latest cleanout is, if there's been one.
  for at, feed in feeds {
    invariant cleaned_before.size == at and -1 <= latest < at
    invariant if latest >= 0 { cleaned_before[latest] }

    invariant every name: Text {
      traces.has(name)
        == ((latest < 0 and carried.has(name))
          or any since in 0..at { since >= latest and feeds[since].name == name })
    }

    // A safe plan has had as many cleanouts by the time of the latest one here.
    invariant every other: List<Bool> {
      if is_rival(other, carried, feeds, cleans_at_mill) {
        cleaned_before.count_of(true) <= other[..latest + 1].count_of(true)
      }
    }

    is_cleaned = (at == 0 and cleans_at_mill) or is_needed(traces, feed)
    prove every other: List<Bool> {
      if is_cleaned and is_rival(other, carried, feeds, cleans_at_mill) {
        other[..latest + 1].count_of(true) < other[..at + 1].count_of(true)
      }
    } by {
      prove is_cleaned_in(other, latest + 1, at + 1)
      counts_cleanout(other, latest + 1, at + 1)
    }

    prove every since in 0..at {
      if since >= latest { traces.has(feeds[since].name) }
    }

    spec latest = if is_cleaned { at } else { latest }
    cleaned_before.push(is_cleaned)
    traces = traces_after(traces, is_cleaned, feed)
  }

  PipePlan { cleaned_before, traces_left: traces }
}

// A safe plan that also cleans at the mill, if that's asked for.
spec fn is_rival(other: [Bool], carried: [Text], feeds: [Feed], cleans_at_mill: Bool) -> Bool {
  other.size == feeds.size
    and keeps_apart(other, carried, feeds)
    and (not cleans_at_mill or is_cleaned_in(other, 0, 1))
}

proof fn counts_cleanout(cleaned_before: [Bool], from: Int, to: Int) {
  require 0 <= from <= to <= cleaned_before.size and is_cleaned_in(cleaned_before, from, to)
  claim cleaned_before[..from].count_of(true) < cleaned_before[..to].count_of(true)
}
