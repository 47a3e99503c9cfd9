// Fields for choosing a corner by typing part of its name.
import editing { Draft }
import locale
import text_search
import widgets/combobox { Option }
import ../../src/road_map { MapCorner }

const most_offered = 50

fn matching(corners: [MapCorner], typed: Str) -> List<MapCorner> {
  var found = corners.filter(corner => text_search.contains(corner.name, typed.trim()))
  locale.sort_by(edit found, corner => corner.name)

  // A name that's typed in full is offered first, however many others contain it.
  found.sort_by(corner => not text_search.equals_no_case(corner.name, typed.trim()))
  found.truncate(most_offered)
  found
}

// The form is given the corner's id.
pub view CornerPicker(label: Str, name: HtmlName, corners: List<MapCorner>) {
  var typed = ""

  <div>
    <label>
      {label}
      <combobox.SearchableSelect
        name={name}
        options={matching(corners, @typed).map(it => Option { value: "{it.id}", label: it.name })}
        not_an_option="Choose one of the corners on the map."
        required
        on.search={@typed = value}
      />
    </label>
  </div>
}

// The draft is given the corner's name.
pub view CornerField(
  label: Str,
  edit chosen: Draft<Text?>,
  saved: Text?,
  corners: List<MapCorner>,
) {
  var typed = ""

  <div>
    <label>
      {label}
      <combobox.SelectField
        value={edit @chosen}
        options={matching(corners, @typed).map(it => named(it.name))}
        saved={saved.map(name => named(name))}
        not_an_option="Choose one of the corners on the map."
        required
        on.search={@typed = value}
      />
    </label>
  </div>
}

fn named(name: Str) -> Option { Option { value: name, label: name } }
