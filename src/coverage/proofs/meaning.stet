// Lemmas for the claims in meaning.stet.
part of meaning

spec fn keeps_relief(kind: [Clause], harsh: [Clause], damage: Damage, at: Int) -> Bool {
  require 0 <= at < damage.links.size

  every exclusion: Id {
    (if is_relieved(exclusion, harsh, damage, at) { is_relieved(exclusion, kind, damage, at) })
      and if relieves(exclusion, harsh, damage, at) { relieves(exclusion, kind, damage, at) }
  }
}

proof fn relief_only_grows(kind: [Clause], harsh: [Clause], damage: Damage, from: Int) {
  require is_kinder(kind, harsh, damage), 0 <= from <= damage.links.size
  decreases damage.links.size - from
  claim every at in from..damage.links.size { keeps_relief(kind, harsh, damage, at) }

  if from == damage.links.size { return }
  relief_only_grows(kind, harsh, damage, from + 1)
  prove every exclusion: Id {
    if is_relieved(exclusion, harsh, damage, from) { is_relieved(exclusion, kind, damage, from) }
  }
}

proof fn less_is_carried(kind: [Clause], harsh: [Clause], damage: Damage, count: Int) {
  require is_kinder(kind, harsh, damage), 0 <= count <= damage.links.size
  claim every at in 0..count {
    every exclusion: Id {
      if is_carried(exclusion, kind, damage, at) { is_carried(exclusion, harsh, damage, at) }
    }
  }

  if count == 0 { return }
  less_is_carried(kind, harsh, damage, count - 1)
  link = damage.links[count - 1]
  prove every exclusion: Id {
    if has_objection(exclusion, kind, damage, link) {
      has_objection(exclusion, harsh, damage, link)
    }
  }
}

// An exclusion that's carried as far as a chain gets still has its ensuing exception to come. So no
// chain ends at a cause that's set aside.
proof fn what_is_carried_is_relieved(clauses: [Clause], damage: Damage, count: Int) {
  require 0 <= count <= damage.links.size
  claim every at in 0..count {
    if is_reached(clauses, damage, at) {
      is_on_a_chain(damage.links, at) and every exclusion: Id {
        if is_carried(exclusion, clauses, damage, at) and not is_excluded(clauses, damage, at) {
          is_relieved(exclusion, clauses, damage, at)
        }
      }
    }
  }

  if count == 0 { return }
  what_is_carried_is_relieved(clauses, damage, count - 1)
  last = count - 1
  prove every earlier in 0..last {
    every exclusion: Id {
      if damage.links[last].caused_by.has(earlier)
          and is_relieved(exclusion, clauses, damage, earlier) {
        relieves(exclusion, clauses, damage, last)
      }
    }
  }
}

spec fn is_better_off(kind: [Clause], harsh: [Clause], damage: Damage, at: Int) -> Bool {
  require 0 <= at < damage.links.size

  (if is_fatal(kind, damage, at) { is_fatal(harsh, damage, at) })
    and (if is_excluded(kind, damage, at) { is_excluded(harsh, damage, at) })
    and (if status_at(harsh, damage, at) == :covered { status_at(kind, damage, at) == :covered })
    and (if status_on_chain(harsh, damage, at) == :covered {
      status_on_chain(kind, damage, at) == :covered
    })
    and if damage.links[at].is_direct and is_reached(harsh, damage, at) {
      status_on_chain(harsh, damage, at) != :set_aside
    }
}

// A chain only stops sooner under the kind wording if it's won, or under the harsh one if it's
// lost.
proof fn chains_are_better_off(kind: [Clause], harsh: [Clause], damage: Damage, count: Int) {
  require 0 <= count <= damage.links.size
  require every at in 0..damage.links.size { is_better_off(kind, harsh, damage, at) }
  claim wins_a_chain(kind, damage) or every at in 0..count {
    if is_reached(harsh, damage, at) { is_reached(kind, damage, at) }
  }

  claim loses_a_chain(harsh, damage) or every at in 0..count {
    if is_reached(kind, damage, at) { is_reached(harsh, damage, at) }
  }

  if count > 0 { chains_are_better_off(kind, harsh, damage, count - 1) }
}
