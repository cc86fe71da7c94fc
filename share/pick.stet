import json { Json }

// The suggestion that a planner picks to cover a duplicate, with the words that they picked it by.
// `district` is the name that's shown, so it may be "Citywide".
pub data Pick { id: Text, title: Text, district: Text }

pub Pick is Json
