// How many kilograms go to each order and into each compartment.
import ./cooperative { Compartment, Feed }

// The most of a feed that a compartment holds, in whole kilograms.
pub fn capacity_kg(compartment: Compartment, feed: Feed) -> Size {
  claim result * 1000 <= compartment.litres * feed.kg_per_m3 < (result + 1) * 1000

  compartment.litres * feed.kg_per_m3 / 1000
}

// Shares out as much of `kg` as there's room for, in proportion to each one's room.
pub fn share(kg: Size, rooms: [Size]) -> List<Size> {
  claim result.size == rooms.size
  claim result.sum() == min(kg, rooms.sum())
  claim every at in 0..rooms.size { result[at] <= rooms[at] }

  var shares = List<Size>(), room_left: Int = rooms.sum(), kg_left: Int = min(kg, room_left)
  for at, room in rooms {
    invariant shares.size == at and room_left == rooms[at..].sum()
    invariant 0 <= kg_left <= room_left and shares.sum() + kg_left == min(kg, rooms.sum())

    portion = proportion(kg_left, room, room_left)
    shares.push(portion)
    kg_left -= portion
    room_left -= room
  }

  shares
}

fn proportion(kg: Int, room: Size, all_room: Int) -> Size {
  require 0 <= kg <= all_room and room <= all_room

  // What's left over still fits in the rest of the room.
  claim result <= room and 0 <= kg - result <= all_room - room

  if room == 0 { 0 } else { Size(i128(kg) * room / all_room) }
}
