// Sums up an apartment's failed tries since its latest treatment: how many there were, and which
// was the latest. Staff and tenants are each sent their own part of that one summary.
part lemmas/try_summaries

import time
import zone { Zone }
import ./facts
import ./logs { Log }
import ./state { FailedTry, Reason, State }

pub data TriesForStaff { count: Int, latest: Reason }

// `day` and `cause` are the latest try's, and `cause` is none for someone who may not read it.
pub data TriesForTenant { count: Int, day: time.Date, cause: Cause? }

// Why staff couldn't get in, and what they added.
pub data Cause { reason: Reason, note: Text }

pub fn for_staff(log: Log) -> TriesForStaff? {
  (count, latest) = try count_and_latest(log)
  TriesForStaff { count, latest: latest.reason }
}

pub fn for_tenant(log: Log, local: Zone, has_cause: Bool) -> TriesForTenant? {
  (count, latest) = try count_and_latest(log)
  cause = if has_cause { Cause { reason: latest.reason, note: latest.note } } else { none }
  TriesForTenant { count, day: local.to_local(latest.at).date, cause }
}

fn count_and_latest(log: Log) -> (Int, FailedTry)? {
  count = log.failed_tries.values().count(it => log.treatments.all((_, done) => done.at < it.at))
  if count == 0 { return none }
  (count, try log.latest_try())
}

// Whether that many tries came after the apartment's latest treatment, with none standing for 0.
spec fn is_count_of(shown: Int?, db: State, id: Str) -> Bool {
  any log: Log {
    count =
      log.failed_tries.values().count(it => every _, done in log.treatments { done.at < it.at })
    log.is_of(db, id) and shown == if count == 0 { none } else { some(count) }
  }
}

pub spec fn is_for_staff(shown: TriesForStaff?, db: State, id: Str) -> Bool {
  opaque

  tries = shown else return is_count_of(none, db, id)
  is_count_of(tries.count, db, id) and any it: FailedTry {
    facts.is_latest_try(db, id, it) and it.reason == tries.latest
  }
}

// This doesn't say who gets the cause.
pub spec fn is_for_tenant(shown: TriesForTenant?, db: State, id: Str) -> Bool {
  opaque

  tries = shown else return is_count_of(none, db, id)
  is_count_of(tries.count, db, id) and any it: FailedTry {
    facts.is_latest_try(db, id, it)
      and facts.day_of(db, it.at) == tries.day
      and if tries.cause is some(cause) {
        cause.reason == it.reason and cause.note == it.note
      } else {
        true
      }
  }
}
