// Finds locks that one thread uses wrongly all by itself.
import ./held_locks { Point }
import ./lock_set
import ./overlap { Analysis }
import ./program { LockId }
import ./syntax { SiteId }

pub type Kind = acquired_twice | released_unheld | downgraded_unheld | held_at_end

// The site of `held_at_end` is the heading of the thread's function.
pub data Misuse { kind: Kind, lock: LockId, site: SiteId, point: Point }

// Returns them in the order of the source.
pub fn find_misuses(analysis: Analysis) -> List<Misuse> {
  var found = Map<(SiteId, LockId, Kind), Misuse>()
  held_locks.each_point(analysis.code, analysis.contexts, (point, node, sets) => {
    (kind, locks): (Kind, List<LockId>) = match node.action {
      :acquire(lock, _) if sets.any(held => held.has(lock)) => (:acquired_twice, [lock])
      :release(lock) if not sets.all(held => held.has(lock)) => (:released_unheld, [lock])
      :downgrade(lock) if not sets.all(held => held.exclusive.has(lock)) =>
        (:downgraded_unheld, [lock])
      :exit if starts_a_thread(analysis, point.context) =>
        (:held_at_end, lock_set.possibly_held(sets))
      else => return
    }

    for lock in locks {
      _ = found.get_or_insert((node.site, lock, kind), Misuse {
        kind,
        lock,
        site: node.site,
        point,
      })
    }
  })

  found.values().sorted_by(misuse => (misuse.site, misuse.lock))
}

fn starts_a_thread(analysis: Analysis, context: held_locks.ContextId) -> Bool {
  context == held_locks.main_context
    or analysis.contexts[context].links.any(link => link.starts is not none)
}
