// Finds the hits that fall at the very same moment.
import ./fraction { Fraction, equality_is_exact, have_same_value }
import ./timeline { Hit }

pub type Thread { pub readonly time: Fraction, pub readonly hits: List<Hit> }
  // A thread joins only hits that truly coincide.
  claim every hit in @hits { have_same_value(hit.time, @time) }
  claim @hits.size >= 2

// A thread has all the hits of its moment, and no two hits coincide without a thread.
pub spec fn are_threads_of(threads: [Thread], hits: [Hit]) -> Bool {
  (every thread in threads { thread.hits == hits.filter(hit => hit.time == thread.time) })
    and every later in 0..hits.size {
      every earlier in 0..later {
        if have_same_value(hits[earlier].time, hits[later].time) {
          any thread in threads { thread.time == hits[later].time }
        }
      }
    }
}

// No moment is counted twice.
pub spec fn have_different_times(threads: [Thread]) -> Bool {
  every later in 0..threads.size {
    every earlier in 0..later { threads[earlier].time != threads[later].time }
  }
}

pub fn find_threads(hits: [Hit]) -> List<Thread> {
  claim are_threads_of(result, hits) and have_different_times(result)

  var threads = List<Thread>()
  moments = by_time(hits)
  for time, together in moments {
    // Each moment is met once, so no two threads share a time.
    invariant have_different_times(threads)
    invariant every thread in threads { not _rest.has(thread.time) }
    invariant every moment, group in moments {
      if not _rest.has(moment) and group.size >= 2 {
        any thread in threads { thread.time == moment }
      }
    }

    if together.size >= 2 { threads.push(Thread { time, hits: together }) }
  }

  prove every later in 0..hits.size {
    every earlier in 0..later {
      have_same_value(hits[earlier].time, hits[later].time)
        == (hits[earlier].time == hits[later].time)
    }
  } by {
    equality_is_exact(hits[earlier].time, hits[later].time)
  }

  threads
}

fn by_time(hits: [Hit]) -> Map<Fraction, List<Hit>> {
  claim is_grouping_of(result, hits)

  var moments = Map<Fraction, List<Hit>>()
  for at, hit in hits {
    invariant is_grouping_of(moments, hits[..at])

    moments.get_or_insert(hit.time, []).push(hit)
  }

  moments
}

spec fn is_grouping_of(moments: Map<Fraction, List<Hit>>, hits: [Hit]) -> Bool {
  (every time, group in moments { group == hits.filter(hit => hit.time == time) })
    and every later, hit in hits {
      moments.get(hit.time) is some(group) and every earlier in 0..later {
        if hits[earlier].time == hit.time { group.size >= 2 }
      }
    }
}
