// A fast search for the sets of cuts that seem to work as well as the answer. It runs after every
// move of a topping. The slow, proved search in puzzle.stet runs once, and has the last word.
import ./geometry { Cut }
import ./pizza { Kind, Pizza, Topping }
import ./puzzle { same_cuts }

// A set of toppings, with a bit for each one's position in the pizza's list. Four cuts leave at
// most 11 pieces, which hold at most 55 toppings.
type Group = u64

data Split { cut: Cut, right: Group }
data Quota { of_kind: Group, wanted: Int }

type Search {
  answer: List<Cut>,
  share_size: Int,
  quotas: List<Quota>,
  limit: Int,
  chosen: List<Cut> = [],
  found: List<List<Cut>> = [],
}

// Returns the rivals, or the first `limit` of them. A set is left out if one of its cuts has every
// topping on the same side, since it's as good without that cut.
pub fn find(pizza: Pizza, answer: [Cut], limit: Int) -> List<List<Cut>> {
  require pizza.toppings.size <= 64

  everything = group_where(pizza, _ => true)
  splits = pizza.open_cuts().map(cut => {
    Split { cut, right: group_where(pizza, topping => cut.has_on_right(topping.at)) }
  })

  quotas = Kind.all.filter(kind => pizza.share.has(kind)).map(kind => Quota {
    of_kind: group_where(pizza, topping => topping.kind == kind),
    wanted: pizza.share.count(wanted => wanted == kind),
  })

  var search = Search { answer, share_size: pizza.share.size, quotas, limit }
  search.extend(
    [everything],
    splits.filter(split => split.right != 0 and split.right != everything),
  )
  search.found
}

fn group_where(pizza: Pizza, is_member: fn(Topping) -> Bool) -> Group {
  var group: Group = 0
  for index, topping in pizza.toppings {
    if is_member(topping) { group |= u64(1) << index }
  }

  group
}

// Tries each of `splits` as the next cut. `groups` is how the chosen cuts divide the toppings.
fn Search.extend(edit self, groups: [Group], splits: [Split]) {
  is_fair = groups.all(group => group.count_ones() == @share_size)
  if is_fair and not same_cuts(@chosen, @answer) { @found.push(@chosen) }

  // Each cut at best halves a group.
  room = @answer.size - @chosen.size
  if room == 0 or groups.any(group => group.count_ones() > @share_size << room) { return }

  // No later cut can mend a broken share, so a cut that breaks one here is dropped for good.
  usable = splits.filter(split => groups.all(group => @is_whole_shares(group & split.right)))
  var parts = List<Group>()
  for index, split in usable {
    if @found.size >= @limit { return }

    parts.clear()
    for group in groups {
      for part in [group & split.right, group & ~split.right] {
        if part != 0 { parts.push(part) }
      }
    }

    @chosen.push(split.cut)
    @extend(parts, usable[index + 1..])
    _ = @chosen.pop()
  }
}

fn Search.is_whole_shares(self, group: Group) -> Bool {
  size = Int(group.count_ones())
  shares = size / @share_size
  @quotas.all(quota => (group & quota.of_kind).count_ones() == shares * quota.wanted)
}
