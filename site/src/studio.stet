// The design that's being worked on.
import ./colors { Sky }
import ./patterns

pub var design = patterns.courtyard()
pub var sky = Sky.night
