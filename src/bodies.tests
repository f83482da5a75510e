// What the scenes send. These share no type with the server, so that renaming one of its fields or
// cases fails a test.
import json

// A standard, with its test piece first and then what a pass qualifies for. `thinnest` and
// `thickest` are JSON, and `percents` has the reduced, normal and tightened sampling rates.
pub data StandardBody {
  process: Text,
  position: Text,
  min_mm: Int = 3,
  max_mm: Int = 12,
  processes: List<Text>,
  positions: List<Text>,
  thinnest: Text = `{"mm":3}`,
  thickest: Text = `{"percent":200}`,
  lapse_days: Int = 10,
  percents: (Int, Int, Int) = (100, 100, 100),
}

pub fn StandardBody.json(self) -> Text {
  (reduced, normal, tightened) = @percents
  """
    \{"name":"MAG plate","lapse_days":{@lapse_days},
    "piece":\{"process":"{@process}","position":"{@position}",
      "min_mm":{@min_mm},"max_mm":{@max_mm}},
    "qualifies":\{"processes":{json.encode(@processes)},"positions":{json.encode(@positions)},
      "thinnest":{@thinnest},"thickest":{@thickest}},
    "inspection":\{"reduced_percent":{reduced},"normal_percent":{normal},
      "tightened_percent":{tightened},"passes_to_lower":2,"extras_after_failure":2}}
    """
}

// A piece of 3 to 12 mm qualifies for MAG and MIG, flat and vertical up, from 3 mm to twice its
// own thickness. Every weld is sampled.
pub const mag_standard = StandardBody {
  process: "mag",
  position: "vertical_up",
  processes: ["mag", "mig"],
  positions: ["flat", "vertical_up"],
}

// The same standard with other sampling rates.
pub fn sampled_at(reduced: Int, normal: Int, tightened: Int) -> StandardBody {
  StandardBody { ..mag_standard, percents: (reduced, normal, tightened) }
}

// A standard that qualifies for just its piece's own process and position.
pub fn standard_for(process: Text, position: Text) -> StandardBody {
  StandardBody { process, position, processes: [process], positions: [position] }
}

// A joint's features, as JSON. Each argument is the inside of a list.
pub fn plate(mm: Str, processes: Str = `"mag"`, positions: Str = `"flat"`) -> Text {
  "\{\"processes\":[{processes}],\"positions\":[{positions}],\"thicknesses_mm\":[{mm}]}"
}

pub fn joint_json(features: Str, label: Str = "Hinge") -> Text {
  "\{\"label\":{json.quote(label)},\"features\":{features}}"
}

// Each of the joints is from `joint_json`.
pub fn job_json(joints: [Text]) -> Text {
  `{"title":"Farm gate","customer":"Hill Farm","joints":[` + "{joints.join(",")}]}"
}
