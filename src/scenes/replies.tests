// Reading figures from a reply, for every scene to use.
import server/scenarios { Reply }

// The JSON of some of the fields under a path, with spaces between.
pub fn fields_at(reply: Reply, path: Str, fields: Str) -> Text {
  fields.words().map(field => reply.json_at("{path}.{field}")).join(" ")
}

// Reads a number that has decimal places, without its point.
pub fn units_at(reply: Reply, path: Str) -> Int {
  reply.json_at(path).replace(".", "").to_int() else panic("that's not a number")
}

pub fn lane_names(reply: Reply) -> List<Text> {
  List.filled_by(reply.int_at("lanes.size"), index => reply.text_at("lanes.{index}.name"))
}

pub fn lane_path(reply: Reply, name: Str) -> Text {
  "lanes.{lane_names(reply).find_where(each => each == name) else panic("there's no such lane")}"
}

pub fn on_lane(reply: Reply, name: Str, fields: Str) -> Text {
  fields_at(reply, lane_path(reply, name), fields)
}

pub fn sum_of_lanes(reply: Reply, field: Str) -> Int {
  List.filled_by(reply.int_at("lanes.size"), lane => units_at(reply, "lanes.{lane}.{field}")).sum()
}

// The figures that a week's lanes share with its report.
pub const summed = ["collected", "out", "missed", "talks", "fees", "sorted_kg", "mixed_kg"]
