// How the app's own terms are put to a reader, on every screen.
import messages { translate }
import ../../share/callout { Kind }

pub fn kind_name(kind: Kind) -> Text {
  match kind {
    :building_fire => translate("Building fire")
    :vehicle_fire => translate("Vehicle fire")
    :wildfire => translate("Grass or forest fire")
    :rescue => translate("Rescue")
    :road_accident => translate("Road accident")
    :gas_or_chemicals => translate("Gas or chemicals")
    :other => translate("Other emergency")
  }
}
