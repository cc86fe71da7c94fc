// The fields that posting and rewording share.
import editing { Draft }
import widgets/combobox
import ../../share/clean
import ../../src/districts
import ../../src/wording { District, Wording }
import ./layout { Field }

pub view WordingFields(edit wording: Draft<Wording>) {
  <Field label="Title" placeholder="What should the city do?" value={edit @wording.title} required/>
  <DistrictField district={edit @wording.district}/>
  <div>
    <label>
      "Details"
      <textarea
        placeholder="Where exactly, and who would it help?"
        style.min-height="9rem"
        value={edit @wording.details}
      ></textarea>
    </label>
  </div>
}

view DistrictField(edit district: Draft<District>) {
  live known = Server.districts.all()

  // Picking one mustn't put someone else's hidden characters in the field.
  live offered = Set.of((@known else []).map(name => clean.for_showing(name))).keys()
  live search = clean.for_searching(@district.text())
  live matches = @offered.filter(name => clean.for_searching(name).contains(@search))

  <div class="stack" style.gap="0.375rem">
    <label for="district">"District"</label>
    <combobox.Combobox
      id="district"
      placeholder="Leave blank if it's for the whole city"
      form-part={edit @district}
      text={@district.text()}
      options={@matches}
      no_options=""
      on.input={editing.enter(edit @district, value)}
      on.pick={editing.enter(edit @district, value)}
    >
      view row(name) { {name} }
    </combobox.Combobox>
  </div>
}
