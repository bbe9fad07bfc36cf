// The form in which a room is saved, and what's checked as it's loaded.
part of room

pub data SavedRoom {
  name: Text,
  surfaces: Map<Int, Surface>,
  meetings: List<Meeting>,
  schemes: Map<Int, Scheme>,
  chosen_id: Int,
  next_id: Int,
}

pub SavedRoom is Json

pub Room is Json

// The JSON decoder can't test Room's claims by itself, since `is_sound` follows each stack down. So
// it decodes a SavedRoom, and `from_stand_in` refuses one that would break any of them.
pub Room is StandIn {
  fn stand_in(self) -> SavedRoom {
    SavedRoom {
      name: @name,
      surfaces: @surfaces,
      meetings: @meetings,
      schemes: @schemes,
      chosen_id: @chosen_id,
      next_id: @next_id,
    }
  }

  fn from_stand_in(take saved: SavedRoom) -> Room? {
    SavedRoom { name, surfaces, meetings, schemes, chosen_id, next_id } = take saved
    are_ids_right = schemes.has(chosen_id)
      and surfaces.all((id, _) => id < next_id)
      and schemes.all((id, _) => id < next_id)
      and meetings.all(it => surfaces.has(it.first) and surfaces.has(it.second))
      and schemes.all((_, it) => it.finishes.all((id, _) => surfaces.has(id)))
      and schemes.all((_, it) => it.left_out.all(id => surfaces.has(id)))
    if not are_ids_right { return none }

    check(surfaces, schemes) catch _ { return none }
    Room { name, surfaces, meetings, schemes, chosen_id, next_id }
  }
}
