// Which of a room's surfaces meet.
part of room

// It's none if the two are the same surface.
pub fn Meeting.between(one: Int, other: Int) -> Meeting? {
  if one == other { none } else { Meeting { first: min(one, other), second: max(one, other) } }
}

pub fn Room.neighbors_of(self, id: Int) -> List<Int> {
  claim every other: Int { result.has(other) == @meets(id, other) }

  @surfaces.keys().filter(other => Meeting.between(id, other) is some(it) and @meetings.has(it))
}

fn Room.meetings_without(self, id: Int) -> List<Meeting> {
  @meetings.filter(it => it.first != id and it.second != id)
}

// A pair can be here twice, if it's noted and one also sits on the other.
pub fn Room.meetings_in(self, scheme: Scheme) -> List<Meeting> {
  claim every it: Meeting { result.has(it) == @meets_in(scheme, it.first, it.second) }

  noted =
    @meetings.filter(it => not scheme.left_out.has(it.first) and not scheme.left_out.has(it.second))
  noted + @layers(scheme).filter_map(it => Meeting.between(it.surface_id, try it.host_id))
}

// Meeting goes both ways, so this changes what the others meet too.
pub fn Room.set_neighbors(edit self, id: Int, neighbors: [Int]) {
  claim every other: Int {
    @meets(id, other)
      == (neighbors.has(other) and other != id and @surfaces.has(id) and @surfaces.has(other))
  }

  claim every a: Int {
    every b: Int { a == id or b == id or @meets(a, b) == (old self).meets(a, b) }
  }

  claim identical(self, Room { ..old self, meetings: @meetings })

  if not @surfaces.has(id) { return }

  var meetings = @meetings_without(id)
  for other, _ in @surfaces {
    invariant every it: Meeting {
      meetings.has(it)
        == if it.first == id or it.second == id {
          far = if it.first == id { it.second } else { it.first }
          neighbors.has(far) and @surfaces.has(far) and not _rest.has(far)
        } else {
          @meetings.has(it)
        }
    }

    if neighbors.has(other) and Meeting.between(id, other) is some(it) { meetings.push(it) }
  }

  // A fixed order means that saving the same neighbors again isn't a change.
  meetings.sort_by(meeting => (meeting.first, meeting.second))
  @meetings = meetings
}
