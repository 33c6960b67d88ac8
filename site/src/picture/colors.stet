// style.css has the same colors, for the key.
import shading { srgb }

pub const deep_water = srgb(0x050b18)
pub const shallows = srgb(0x0b2238)
pub const chart_line = srgb(0x35618c)
pub const land = srgb(0x17293a)
pub const shore = srgb(0x6d8ba3)

pub const uncounted = srgb(0xffa53c)
pub const counted = srgb(0x3fe6b4)
pub const marker = srgb(0xffffff)
pub const gray_marker = srgb(0x929aa4)
pub const missed = srgb(0xff5546)
pub const frost = srgb(0x62a4ff)
pub const doubled = srgb(0xfff3c8)
