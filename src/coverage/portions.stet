// Divides a claim into the portions that each get a verdict. No policy has a say in that.
import ./amounts { Money }
import ./causation { Rule, follows_chains }
import ./loss { Damage, Item, Loss }
import ./names { Id }
import ./tracing { is_traced }

// A damaged item, by its position in the loss, or the share of it that's put down to one cause.
pub data Portion { item: Int, share: Id?, amount: Money }

// It's the whole item, or if the rule splits that, a share that's less than a cent from exact.
pub spec fn Portion.is_fair(self, item: Item, rule: Rule) -> Bool {
  if rule != :apportioned or item.shares.is_empty() {
    return @share is none and @amount == item.amount
  }

  whole = item.shares.entry_list().sum(share => share.value)
  @share is some(cause)
    and item.shares.get(cause) is some(weight)
    and -whole < @amount.units * whole - item.amount.units * weight < whole
}

pub spec fn has_every_share(portions: [Portion], item: Item, position: Int) -> Bool {
  every cause, _ in item.shares {
    any portion in portions { portion.item == position and portion.share == cause }
  }
}

pub fn divide(loss: Loss, rule: Rule) -> List<Portion> {
  claim result.sum(portion => portion.amount.units) == loss.items.sum(item => item.amount.units)

  // No item is left out, even if it's worth nothing, and no cent moves from one item to another.
  claim every at in 0..loss.items.size {
    any portion in result { portion.item == at }
  }

  claim every at, item in loss.items {
    result.sum(portion => if portion.item == at { portion.amount.units } else { 0 })
      == item.amount.units
  }

  claim every at, item in loss.items {
    if rule == :apportioned { has_every_share(result, item, at) }
  }

  claim every portion in result {
    0 <= portion.item < loss.items.size and portion.is_fair(loss.items[portion.item], rule)
  }

  var portions = List<Portion>()
  for at, item in loss.items {
    if rule == :apportioned and not item.shares.is_empty() {
      portions.append(split(item, at))
    } else {
      portions.push(Portion { item: at, share: none, amount: item.amount })
    }
  }

  portions
}

fn split(item: Item, position: Int) -> List<Portion> {
  claim result.size == item.shares.size and has_every_share(result, item, position)
  claim result.sum(portion => portion.amount.units) == item.amount.units
  claim every portion in result {
    portion.item == position and portion.is_fair(item, :apportioned)
  }

  // These are sorted so that the order in which they're written can't move an odd cent.
  shares = item.shares.entry_list().sorted_by(share => share.key)
  amounts = item.amount.split_by_weights(shares.map(share => share.value))
    else panic("a loss's shares have been checked")
  var portions = List<Portion>()
  for at, share in shares {
    portions.push(Portion { item: position, share: share.key, amount: amounts[at] })
  }

  portions
}

pub spec fn Portion.direct_causes(self, item: Item) -> [Id] {
  if @share is some(cause) { [cause] } else { item.caused_by }
}

pub fn Portion.damage(self, loss: Loss) -> Damage {
  claim 0 <= @item < loss.items.size
    and is_traced(loss.causes, result, loss.items[@item], @direct_causes(loss.items[@item]))

  item = loss.items[@item]
  if @share is some(cause) { loss.damage(item, [cause]) } else { loss.damage(item, item.caused_by) }
}

// Deductibles and limits go by these causes, and all that led to them.
pub spec fn Portion.paying_causes(self, item: Item, rule: Rule) -> [Id] {
  direct = @direct_causes(item)
  if rule is :proximate | :apportioned and item.dominant is some(cause) and direct.has(cause) {
    [cause]
  } else {
    direct
  }
}

// The damage as deductibles and limits see it. Where the rule heeds a dominant cause that did the
// damage directly, the other direct causes don't count.
pub fn Portion.damage_to_pay(self, loss: Loss, rule: Rule) -> Damage {
  claim 0 <= @item < loss.items.size
    and is_traced(loss.causes, result, loss.items[@item], @paying_causes(loss.items[@item], rule))

  item = loss.items[@item]
  if @share is none
      and follows_chains(rule)
      and item.dominant is some(cause)
      and item.caused_by.has(cause) {
    return loss.damage(item, [cause])
  }

  @damage(loss)
}
