// What it means for damage to be traced back through a claim's causes. None of this is built.
import ./loss { Cause, Damage, Item, Link }
import ./names { Id, Term }

// The link at this position is that cause, and points to the links for the causes that led to it.
pub spec fn stands_for(cause: Cause, links: [Link], at: Int) -> Bool {
  require 0 <= at < links.size

  link = links[at]
  link.cause == cause.id
    and link.peril == cause.peril
    and link.caused_by.size == cause.caused_by.size
    and every n, earlier in link.caused_by {
      0 <= earlier < at and links[earlier].cause == cause.caused_by[n]
    }
}

// The peril is that of one of these links, or of one that led to them.
pub spec fn is_behind(peril: Term, links: [Link], ends: [Int]) -> Bool {
  any at in ends {
    0 <= at < links.size and (links[at].peril == peril or links[at].earlier_perils.has(peril))
  }
}

pub spec fn is_right_link(
  causes: [Cause],
  links: [Link],
  at: Int,
  item: Item,
  direct_causes: [Id],
) -> Bool {
  require 0 <= at < links.size

  link = links[at]
  (any cause in causes { stands_for(cause, links, at) })
    and link.is_direct == direct_causes.has(link.cause)
    and link.is_dominant == (item.dominant == link.cause)
    and every peril: Term {
      link.earlier_perils.has(peril) == is_behind(peril, links, link.caused_by)
    }
}

// The damage has one link for each of the direct causes and of all that led to them, and no other.
pub spec fn is_traced(causes: [Cause], damage: Damage, item: Item, direct_causes: [Id]) -> Bool {
  links = damage.links
  damage.property == item.property
    and (every id in direct_causes {
      any link in links { link.cause == id }
    })
    and every at, link in links {
      is_right_link(causes, links, at, item, direct_causes)
        and (link.is_direct or any later in links { later.caused_by.has(at) })
        and every earlier in 0..at { links[earlier].cause != link.cause }
    }
}
