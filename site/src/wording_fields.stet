// The fields that posting and rewording share.
import editing { Draft }
import ../../src/wording { Wording }
import ./layout { Field }

pub view WordingFields(edit wording: Draft<Wording>) {
  <Field label="Title" value={edit @wording.title} required/>
  <Field label="District" value={edit @wording.district}/>
  <div><label>"Details" <textarea value={edit @wording.details}></textarea></label></div>
}
