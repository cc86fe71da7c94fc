// The field in which a planner picks the suggestion that covers a duplicate.
import json
import widgets/combobox
import ../../share/clean
import ../../share/pick { Pick }
import ../../src/desk { DeskRow }

// The server refuses a pick that has been reworded since. The form then calls `read_again`, and the
// field starts over with the new words, so that the planner can read them and press again.
pub helper cover_picker() {
  // The pick with its new words, until the planner chooses something else.
  pub var reworded: DeskRow? = none
  pub var fresh_starts = 0

  pub fn read_again(refused: Pick) {
    rows = await Server.desk.open_suggestions()
    if rows.first_where(row => row.id == refused.id) is some(row) and pick_of(row) != refused {
      @reworded = row
      @fresh_starts += 1
    }
  }

  pub fn forget() { @reworded = none }
}

pub view CoverField(duplicate_id: Str, picker: cover_picker) {
  // A select can only be given a pick as it appears, and a new key makes it appear again.
  <CoverSelect key={picker.fresh_starts} duplicate_id={duplicate_id} picker={picker}/>
}

view CoverSelect(duplicate_id: Str, picker: cover_picker) {
  var initial = picker.reworded.map(row => option_for(row))
  var search = ""
  live open = Server.desk.open_suggestions()
  live others = @open?.filter(row => row.id != duplicate_id).map(row => option_for(row))

  <div class="stack" style.gap="0.375rem">
    <label for="cover">"Covered by"</label>
    <combobox.SearchableSelect
      id="cover"
      name="covered_by"
      form-json=""
      style.width="100%"
      placeholder="Search the open suggestions, or leave blank"
      initial={@initial}
      options={@others?.filter(option => clean.for_searching(option.label).contains(@search))}
      on.search={@search = clean.for_searching(value)}
      on.change={picker.forget()}
    />
    if picker.reworded is some(row) {
      // A long title doesn't fit in the field.
      <small class="warning" style.overflow-wrap="anywhere">
        "It now says “{row.title}” ({row.district})."
      </small>
    }
    <small class="muted">"This moves no endorsements. Each supporter can move their own."</small>
  </div>
}

// The value has the words too, so the form sends those that are in the field. Versions of one idea
// often share a title, so the label says more than that.
fn option_for(row: DeskRow) -> combobox.Option {
  combobox.Option {
    value: json.encode(pick_of(row)),
    label: "{row.title} ({row.district}, by {row.author})",
  }
}

fn pick_of(row: DeskRow) -> Pick {
  Pick { id: row.id, title: row.title, district: row.district }
}
