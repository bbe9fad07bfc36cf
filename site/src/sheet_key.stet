// The key on a room's sheet: a line for each material or bare surface with any area to finish.
import ./coverage { Covering, Finish, area_of, area_under, tally }
import ./library { Library }
import ./material { Kind, Material }
import ./units { Area }

// A bare surface has a line to itself, with no material.
pub data KeyLine {
  key finish: Finish,
  material: Material?,
  surfaces: List<Text>,
  in_view: Area,
  to_finish: Area,
}

// The materials go in the schedule's order, and the bare surfaces after them in the room's.
pub fn key_of(library: Library, in_view: [Covering], to_finish: [Covering]) -> List<KeyLine> {
  claim every covering in to_finish { result.count(line => line.finish == covering.finish) == 1 }
  claim every line in result {
    line.to_finish > 0 and is_line_of(line, library, in_view, to_finish)
  }

  tally(to_finish)
    .sorted_by(it => it.finish.code()?.order() else (Kind.all.size, 0))
    .map(it => KeyLine {
      finish: it.finish,
      material: if it.finish is :material(code) { library.get(code) } else { none },
      surfaces: surfaces_under(to_finish, it.finish),
      in_view: area_under(in_view, it.finish),
      to_finish: it.area,
    })
}

fn surfaces_under(coverings: [Covering], finish: Finish) -> List<Text> {
  coverings.filter(it => it.finish == finish).map(it => it.surface)
}

spec fn is_line_of(
  line: KeyLine,
  library: Library,
  in_view: [Covering],
  to_finish: [Covering],
) -> Bool {
  line.in_view == area_of(in_view, line.finish)
    and line.to_finish == area_of(to_finish, line.finish)
    and line.surfaces == to_finish.filter(it => it.finish == line.finish).map(it => it.surface)
    and match line.finish {
      :material(code) => line.material == library.get(code)
      :bare(_) => line.material is none
    }
}
