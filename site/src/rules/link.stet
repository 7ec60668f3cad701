// Writes a design as text that can go in an address, and reads it back.
import bytes
import codec
import ./design { Design }
import ./door { Door }
import ./link_format { LinkedDesign, LinkedShape, fits_link }

pub fn write(design: Design) -> Text {
  linked = LinkedDesign {
    shape: LinkedShape(design.shape),
    chalk: design.chalk,
    peg_reach: design.peg_reach,
  }

  codec.base64_url(bytes.encode(linked))
}

// This is none for a link that can't be read, breaks the limits or makes no door. A link has no
// checksum, so a changed character may just give another design.
pub fn open(text: Str) -> Design? {
  claim if result is some(design) { Door.from_shape(design.shape) is not none }

  design = try parse(text)
  if Door.from_shape(design.shape) is not none { design } else { none }
}

fn parse(text: Str) -> Design? {
  data = try codec.from_base64_exact(text, codec.base64_url_safe)
  linked = try bytes.try_decode<LinkedDesign>(data)
  shape = linked.shape.shape()
  if fits_link(shape) { Design(shape, linked.chalk, linked.peg_reach) } else { none }
}

pub proof fn reads_back(design: Design) {
  claim parse(write(design)) == design

  // The page can only show a design that has a door, so this covers all that it could share.
  claim if Door.from_shape(design.shape) is not none
      and write(design) returns text
      and open(text) returns opened {
    opened == design
  }
}
