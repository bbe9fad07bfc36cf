// A room's surfaces, which of them meet, and the schemes that finish them. Sizes, meetings and what
// sits on what are facts about the room, so all its schemes share them.
//
// Changing or deleting what has already gone, as it may have in another tab, does nothing.
import json { Json }
import ./library { Library }
import ./material { Code }
import ./measure { Measure, Piece }
import ./stacking { Basis, Layer, Way, area_left, check, host_of, is_sound, layers_of }

part room/surfaces, room/meetings, room/schemes, room/saving, room/specs

// `host_id` is the surface that it sits on. With no `footprint`, it covers its own net area of
// that.
pub data Surface {
  name: Text,
  measure: Measure,
  host_id: Int? = none,
  way: Way = :laid_over,
  footprint: Piece? = none,
}

pub Surface is Json { omits_defaults = true }

// `finishes` goes by surface. `seed` picks one of the many ways to arrange the scheme's board.
// A surface that's left out keeps its finish, for when it's put back.
pub data Scheme {
  name: Text,
  finishes: Map<Int, Code> = Map(),
  seed: u32 = 0,
  left_out: Set<Int> = Set(),
}

// Two surfaces that touch, with the lower id first.
pub data Meeting { first: Int, second: Int } where first < second

// The chosen scheme is the one that's printed and scheduled.
pub type Room {
  pub name: Text,
  pub readonly surfaces: Map<Int, Surface>,
  pub readonly meetings: List<Meeting>,
  pub readonly schemes: Map<Int, Scheme>,
  pub readonly chosen_id: Int,
  next_id: Int,
}
  claim @schemes.has(@chosen_id)
  claim @surfaces.all((id, _) => id < @next_id) and @schemes.all((id, _) => id < @next_id)
  claim every meeting in @meetings {
    @surfaces.has(meeting.first) and @surfaces.has(meeting.second)
  }
  // Otherwise a new surface could turn up with a material that nobody gave it, or left out.
  claim every _, scheme in @schemes {
    every id, _ in scheme.finishes { @surfaces.has(id) }
  }
  claim every _, scheme in @schemes {
    every id in scheme.left_out { @surfaces.has(id) }
  }
  // Nothing sits on itself, and no scheme covers more of a surface than there is.
  claim is_sound(@surfaces, @schemes)

pub fn Room.new(name: Str) -> Room {
  claim result.name == name and result.surfaces.is_empty() and result.schemes.size == 1

  var schemes = Map<Int, Scheme>()
  schemes[0] = Scheme { name: "Scheme A" }
  Room { name, surfaces: Map(), meetings: [], schemes, chosen_id: 0, next_id: 1 }
}
