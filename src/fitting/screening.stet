// Finds a fit on a small truck, or shows that there's none. It ignores cleanouts and maximums,
// which makes it quick even when a fit is tight or there's none, where the other searches are
// slowest.
import ../cooperative { Truck }
import ../orders { Order }
import ../quantities { capacity_kg, is_fit, litres_for, room_for }
import ./exact_fit

// `members` are positions in `orders`, and the fit gives each compartment to a position in
// `members`.
pub fn find(truck: Truck, members: [Int], orders: [Order]) -> List<Int?>? {
  proved require truck.compartments.size <= exact_fit.most_compartments
  proved require every at in members { 0 <= at < orders.size }
  proved require members.sum(at => orders[at].min_kg) <= truck.max_kg
  claim if result is some(owners) { is_fit(truck, members.map(at => orders[at]), owners) }

  count = truck.compartments.size
  by_size = List.filled_by(count, at => at).sorted_by(at => truck.compartments[at].litres)
  var screening = Screening {
    litres: by_size.map(at => Int(truck.compartments[at].litres)),
    turns: List
      .filled_by(members.size, owner => Turn.of(owner, orders[members[owner]], truck, by_size))
      .sorted_by(turn => turn.litres),
    tried: Set(),
    given: [],
  }

  spare_litres = screening.litres.sum() - screening.turns.sum(turn => turn.litres)
  all = Free { bits: u32((1 << count) - 1), litres: spare_litres }
  if not screening.serves_from(0, all) { return none }
  var owners = List<Int?>.filled(count, none)
  for (at, owner) in screening.given { owners[by_size[at]] = owner }
  if not has_every_minimum(truck, members, orders, owners) {
    panic("the screening finds only fits")
  }

  owners
}

fn has_every_minimum(truck: Truck, members: [Int], orders: [Order], owners: [Int?]) -> Bool {
  proved require every at in members { 0 <= at < orders.size }
  proved require owners.size == truck.compartments.size
  claim if result {
    every owner, at in members {
      orders[at].min_kg <= room_for(owner, orders[at].feed, truck, owners)
    }
  }

  for owner, member in members {
    var room_kg = 0
    for at, compartment in truck.compartments {
      invariant room_kg == room_for(owner, orders[member].feed, truck, owners[..at])

      if owners[at] == owner { room_kg += capacity_kg(compartment, orders[member].feed) }
    }

    if room_kg < orders[member].min_kg { return false }
  }

  true
}

// An order at a position in `members`, with its minimum and the room that each compartment has for
// it.
data Turn { owner: Int, min_kg: Int, litres: Int, room_kg: [Int; exact_fit.most_compartments] }

fn Turn.of(owner: Int, order: Order, truck: Truck, by_size: [Int]) -> Turn {
  var room_kg = [0; exact_fit.most_compartments]
  for at, position in by_size {
    room_kg[at] = capacity_kg(truck.compartments[position], order.feed)
  }

  Turn { owner, min_kg: order.min_kg, litres: litres_for(order.min_kg, order.feed), room_kg }
}

// Serves the orders in `turns`, from the smallest, since it has the fewest choices. It numbers the
// compartments from the smallest too. `tried` has each turn and `Free.bits` so far. Once a fit is
// found, `given` has each compartment that's in use, with its owner.
type Screening { litres: List<Int>, turns: List<Turn>, tried: Set<Int>, given: List<(Int, Int)> }

// The compartments that no order has, with a bit for each. `litres` is their volume, less what the
// orders whose turn hasn't come will need.
data Free { bits: u32, litres: Int }

// Whether the free compartments can carry the order at `turn`, and all those after it.
fn Screening.serves_from(edit self, turn: Int, free: Free) -> Bool {
  if turn == @turns.size { return true }
  if not @has_enough(turn, free.bits) { return false }
  if not @tried.add((turn << exact_fit.most_compartments) + free.bits) { return false }
  released = Free { ..free, litres: free.litres + @turns[turn].litres }
  @completes(turn, @turns[turn].min_kg, free.bits, released)
}

// Whether there are enough free compartments, if each order from `turn` on could have the largest.
// Where they're nearly alike, it's mostly their number that runs out, and not their volume.
fn Screening.has_enough(self, turn: Int, bits: u32) -> Bool {
  var left = Int(bits.count_ones())
  for order in @turns[turn..] {
    var lacking_kg = order.min_kg, others = bits
    while lacking_kg > 0 {
      if others == 0 { return false }
      largest = 31 - others.leading_zeros()
      others -= 1 << largest
      lacking_kg -= order.room_kg[largest]
      left -= 1
    }
  }

  left >= 0
}

// Like `serves_from`, for an order that still lacks some room. It takes its compartments from the
// largest down, so only the free ones in `choices` are left to it.
fn Screening.completes(edit self, turn: Int, lacking_kg: Int, choices: u32, free: Free) -> Bool {
  var reach_kg = 0, left = choices
  while left != 0 {
    at = left.trailing_zeros()
    smaller = choices - left
    left -= 1 << at
    rest = Free { bits: free.bits - (1 << at), litres: free.litres - @litres[at] }
    if rest.litres < 0 { return false }
    room_kg = @turns[turn].room_kg[at]
    reach_kg += room_kg
    is_enough = room_kg >= lacking_kg
    is_found = if is_enough {
      @serves_from(turn + 1, rest)
    } else {
      reach_kg >= lacking_kg and @completes(turn, lacking_kg - room_kg, smaller, rest)
    }

    if is_found { @given.push((at, @turns[turn].owner)) }

    // If this one is enough, taking a larger one would only leave less for the other orders.
    if is_found or is_enough { return is_found }
  }

  false
}
