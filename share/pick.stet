import json { Json }

// The suggestion that a planner picks to cover a duplicate, with the words that they picked it by.
// `district` is the name that's shown, so it may be "Citywide".
//
// A planner picks from a list that doesn't show details, so new details don't stop them. A
// supporter who moves is shown those too, and sends an `endorsing.Cover`, which has the whole
// wording.
pub data Pick { id: Text, title: Text, district: Text }

// The page puts a pick in a form's field as JSON, which is why this is in share/.
pub Pick is Json
