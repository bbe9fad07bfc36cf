// How a finish is named and shown, wherever it appears.
import ../coverage { Covering, Finish }
import ../drawing/patterns { Cloth }
import ../material { Code }
import ../studio

pub fn code_text(finish: Finish) -> Text {
  if finish is :material(code) { code.text() } else { "?" }
}

fn material_name(code: Code) -> Text { studio.library.get(code)?.name else "" }

// Such as "P1 Sage".
pub fn material_title(code: Code) -> Text { "{code.text()} {material_name(code)}" }

// A blank goes by the name of its surface.
pub fn name_of(finish: Finish, coverings: [Covering]) -> Text {
  match finish {
    :material(code) => material_name(code)
    :bare(id) => coverings.first_where(it => it.surface_id == id)?.surface else ""
  }
}

pub fn title_of(finish: Finish, coverings: [Covering]) -> Text {
  match finish {
    :material(code) => material_title(code)
    :bare(_) => "{name_of(finish, coverings)} (no material)"
  }
}

// Fills its parent with the finish.
pub view Fill(finish: Finish, width: F64 = 120.0, height: F64 = 120.0) {
  if finish is :material(code) and studio.library.get(code) is some(material) {
    <Cloth code={code} look={material.look} width={width} height={height}/>
  } else {
    <span class="cloth blank"></span>
  }
}

pub view Chip(finish: Finish) {
  <span class="swatch"><Fill finish={finish}/></span>
}
