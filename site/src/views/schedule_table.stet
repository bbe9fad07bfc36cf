// The schedule of finishes for the whole project, on screen and as a spreadsheet.
import browser
import csv
import fields
import icons { Icon }
import extra/data_table
import ../material { Code }
import ../schedule { Line, Place, schedule_of, unfinished, usages_of }
import ../studio
import ./finishes { Chip }
import ./running_head { RunningHead }

live rows = schedule_of(studio.project).map(row_of)

pub data Row {
  code: Code,
  material: Text,
  kind: Text,
  product: Text,
  places: List<Text>,
  area: Int,
}

pub Row is fields.Fields

fn row_of(line: Line) -> Row {
  Row {
    code: line.code,
    material: line.material.name,
    kind: line.code.kind.label,
    product: line.material.product,
    places: line.places.map(place_text),
    area: line.area,
  }
}

fn place_text(place: Place) -> Text { "{place.room}: {place.surfaces.join(", ")}" }

pub view Schedule() {
  <div class="desk">
    <div class="desk-bar">
      <p>"Each material appears once, with its total from every room's chosen scheme."</p>
      <button class="primary" disabled={@rows.is_empty()} on.click={download()}>
        <Icon name={icons.download}/>"Download CSV"
      </button>
    </div>
    <ScheduleSheet is_sortable={true}/>
  </div>
}

// Naming these keeps any column that's added later off a client copy.
const client_fields: List<Text> = ["key", "material", "kind", "where"]

pub view ScheduleSheet(is_sortable: Bool, is_client_copy: Bool = false) {
  live columns = [
    data_table.column("key", "Code", width: 96, has_data: false),
    data_table.column("material", "Material", sortable: is_sortable, cell_class: "wrap"),
    data_table.column("kind", "Kind", sortable: is_sortable, width: 124),
    data_table.column("product", "Product", sortable: false, cell_class: "wrap"),
    data_table.column("where", "Where", width: 270, cell_class: "wrap", has_data: false),
    data_table.column("area", "Area to finish", sortable: is_sortable, width: 140),
  ].filter(it => not is_client_copy or client_fields.has(it.field))
  live table = data_table.table(@rows, row => row.code.text(), @columns, is_paged: false)
  live bare = unfinished(usages_of(studio.project))

  <section class="paper sheet schedule">
    <RunningHead>
      view heading() {
        <hgroup>
          <h2>"Schedule of finishes"</h2>
          <p>
            {studio.project.name}
            if not is_client_copy {
              " · Areas are net of openings and of what's set into them, with no allowance for waste"
            }
          </p>
        </hgroup>
      }
      <data_table.Table
        table={@table}
        label="Schedule of finishes"
        empty="No surface has a material yet."
      >
        view cell(row, field) {
          match field {
            "key" => <b class="code"><Chip finish={:material(row.code)}/>{row.code.text()}</b>
            "where" => for at, place in row.places key at { <div>{place}</div> }
            "area" => "{studio.units.area_text(row.area)}"
            else => "{@table.cell_text(row, field)}"
          }
        }
      </data_table.Table>
      if not @bare.is_empty() {
        <p class="unfinished">"Still without a material. {@bare.map(place_text).join(". ")}."</p>
      }
    </RunningHead>
  </section>
}

fn download() {
  var sheet =
    csv.Writer.for_people(',', columns: [:words, :words, :words, :words, :words, :general])
  sheet.write_row([
    "Code",
    "Material",
    "Kind",
    "Product",
    "Where",
    "Area to finish ({studio.units.area_sign})",
  ])
  for row in @rows {
    area = studio.units.squares(row.area).to_fixed(4)
    sheet.write_row([
      row.code.text(),
      row.material,
      row.kind,
      row.product,
      row.places.join("; "),
      area,
    ])
  }

  // Excel needs the byte-order mark to read the file as UTF-8.
  Files.download(File(["\u{feff}{sheet.take_text()}"], "{studio.project.name} schedule.csv"))
}
