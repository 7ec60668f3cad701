// All that a person has made, which is what Undo goes back through.
import ./presets { Preset }
import ./shape { Shape }

pub data Design { shape: Shape }

pub fn Design.first() -> Design { Design { shape: Preset.boulder.shape() } }
