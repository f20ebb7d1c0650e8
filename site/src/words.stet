// How the app's own terms are put to a reader, on every screen.
import messages
import ../../share/callout { Kind }

table Say          | text: Literal? {
  building_fire    | `Building fire`
  vehicle_fire     | `Vehicle fire`
  wildfire         | `Grass or forest fire`
  rescue           | `Rescue`
  road_accident    | `Road accident`
  gas_or_chemicals | `Gas or chemicals`
  other            | `Other emergency`
}

Say is translated

pub fn kind_name(kind: Kind) -> Text {
  say(match kind {
    :building_fire => :building_fire
    :vehicle_fire => :vehicle_fire
    :wildfire => :wildfire
    :rescue => :rescue
    :road_accident => :road_accident
    :gas_or_chemicals => :gas_or_chemicals
    :other => :other
  })
}
