// The fields that posting and rewording share.
import editing { Draft }
import text_search
import widgets/combobox
import ../../src/districts
import ../../src/wording { District, Wording }
import ./layout { Field }

pub view WordingFields(edit wording: Draft<Wording>) {
  <Field label="Title" placeholder="What should the city do?" value={edit @wording.title} required/>
  <DistrictField district={edit @wording.district}/>
  <div>
    <label>
      "Details"
      <textarea
        placeholder="Where exactly, and who would it help?"
        style.min-height="9rem"
        value={edit @wording.details}
      ></textarea>
    </label>
  </div>
}

view DistrictField(edit district: Draft<District>) {
  live known = Server.districts.all()
  live matches = (@known else []).filter(name => text_search.contains(name, @district.text()))

  <div class="stack" style.gap="0.375rem">
    <label for="district">"District"</label>
    <combobox.Combobox
      id="district"
      placeholder="Leave blank if it's for the whole city"
      form-part={edit @district}
      text={@district.text()}
      options={@matches}
      no_options=""
      on.input={editing.enter(edit @district, value)}
      on.pick={editing.enter(edit @district, value)}
    >
      view row(name) { {name} }
    </combobox.Combobox>
  </div>
}
