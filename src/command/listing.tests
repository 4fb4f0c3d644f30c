// Sums up a JSON report's lists, with a short line for each entry that a test can compare.
import json
import server/scenarios { CommandResult }

// Returns some fields of each entry in one of a JSON report's lists, without quotes or years.
pub fn listed(result: CommandResult, list: Str, fields: Str) -> List<Text> {
  {
    json.parse(result.stdout).at(list).items().map(entry => {
      values = fields.words().map(field => entry.at(field).json()).join(" ")
      values.replace(`"`, "").replace("2027-", "").replace(".000", "").replace(".00", "")
    })
  } catch e {
    panic("the report can't be read: {e}")
  }
}

// Only a follow-up's defects have a status.
pub fn defects_in(result: CommandResult) -> List<Text> {
  listed(result, "defects", "id fault status from_m to_m speed_kmh urgency deadline")
}

pub fn histories_in(result: CommandResult) -> List<Text> {
  listed(result, "defects", "continues first_seen is_overdue")
}

pub fn zones_in(result: CommandResult) -> List<Text> {
  listed(result, "zones", "from_m to_m speed_kmh fix_to_lift")
}

pub fn cleared_in(result: CommandResult) -> List<Text> {
  listed(result, "cleared", "id fault from_m to_m")
}
