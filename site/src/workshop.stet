// The design that's being worked on, and the door that follows from it.
import ./rules/door { Door }
import ./rules/presets { Preset }

pub var shape = Preset.boulder.shape()
pub live door = Door.from_shape(@shape) else panic("only shapes that make a door are kept")
