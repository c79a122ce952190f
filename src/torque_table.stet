// The table that ends a report with pulses: each part's worst torque, with one coupling fitted.
import unicode
import ./catalog { Coupling }
import ./digits { percent }
import ./driveline { Driveline }
import ./loads

pub fn text(driveline: Driveline, coupling: Coupling) -> Text {
  var rows: List<List<Text>> = [["part", "N m", "limit", "load", "worst in"]]
  for peak in loads.worst_torques(driveline, coupling) {
    gear = driveline.gears[peak.gear]
    rows.push([
      gear.chain.shaft_name(peak.part),
      peak.torque.to_fixed(0),
      peak.limit.map(limit => "{limit}") else "-",
      loads.part_load(peak).map(load => percent(load.share)) else "-",
      "{gear.name} at {peak.rpm.to_fixed(0)} rpm",
    ])
  }

  "Vibratory torque with {coupling.name}:\n"
    + unicode.format_table(rows, [:left, :right, :right, :right])
}
