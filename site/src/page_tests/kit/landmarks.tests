// Places on the chart, in its units. The islands' middles are written out here, and not read from
// sea/chart.stet, so that the tests notice if one moves.
import shading { vec2 }
import ../../sea/chart
import ../../sea/route { Route }

pub const alder = vec2(190, 230)
pub const dunlin = vec2(1290, 190)
pub const eider = vec2(1130, 500)
pub const fulmar = vec2(730, 490)
pub const iona = vec2(140, 720)
pub const juniper = vec2(390, 510)
pub const kittiwake = vec2(1110, 880)
pub const lantern = vec2(1330, 760)

pub const mid_chart = vec2(720, 510)
pub const open_water = vec2(520, 330)

// This channel is 524 long, and at the usual speed a marker covers 110 in a second.
pub const iona_to_alder = Route.of(chart.link(:iona, :alder))
