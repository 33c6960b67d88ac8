// Where the islands are, and which channels join them at first.
import math { tau }
import shading { Vec2, direction, vec2 }
import ../rules/channel { Link }
import ../rules/network { Network }

pub const token_count = 100_000

// The chart's width and height, in the units that everything on it is measured in.
pub const size = vec2(1440, 1020)

// About how wide the land around a lagoon is.
pub const land_width: F32 = 22

// An island is an atoll, whose tokens circle in its lagoon. `radius` is the lagoon's.
pub data Atoll { center: Vec2, radius: F32 }

// An island's name is written where no channel runs, at `label_hour` on a clock's face.
pub table Isle | title: Str  | x: F32 | y: F32 | radius: F32 | first_tokens: u32 | label_hour: F32 {
  alder        | "Alder"     | 190    | 230    | 58          | 10_000            | 11
  bracken      | "Bracken"   | 550    | 140    | 52          | 8_500             | 1.4
  cairn        | "Cairn"     | 920    | 180    | 60          | 11_000            | 12
  dunlin       | "Dunlin"    | 1290   | 190    | 46          | 6_500             | 12
  eider        | "Eider"     | 1130   | 500    | 56          | 10_000            | 3
  fulmar       | "Fulmar"    | 730    | 490    | 76          | 17_000            | 4
  gannet       | "Gannet"    | 840    | 840    | 52          | 8_500             | 5
  heron        | "Heron"     | 480    | 860    | 54          | 9_000             | 7
  iona         | "Iona"      | 140    | 720    | 54          | 9_000             | 6
  juniper      | "Juniper"   | 390    | 510    | 44          | 6_500             | 9
  kittiwake    | "Kittiwake" | 1110   | 880    | 34          | 2_000             | 5
  lantern      | "Lantern"   | 1330   | 760    | 34          | 2_000             | 12
}

pub const atolls: List<Atoll> =
  Isle.all.map(isle => Atoll { center: vec2(isle.x, isle.y), radius: isle.radius })

pub fn name_of(island: Size) -> Str { Isle.all[island].title }

pub fn title_of(link: Link) -> Text { "{name_of(link.from)} → {name_of(link.to)}" }

// `group` has a Bool for each island, which says whether it's a member.
pub fn first_tokens_of(group: [Bool]) -> Int {
  Isle.all.sum(isle => if group.get(Int(isle)) == true { Int(isle.first_tokens) } else { 0 })
}

pub fn Isle.label_position(self) -> Vec2 {
  vec2(@x, @y) + direction((@label_hour - 3) / 12 * tau) * vec2(@radius + 84, @radius + 62)
}

pub fn island_at(point: Vec2) -> Size? {
  atolls.find_where(atoll => (point - atoll.center).length() < atoll.radius + land_width + 8)
}

pub fn link(from: Isle, to: Isle) -> Link { Link { from: Int(from), to: Int(to) } }

// No channel leads back from Kittiwake and Lantern, so a census can't begin there until one is dug.
pub const first_links: List<Link> = [
  link(:alder, :bracken), link(:alder, :juniper), link(:bracken, :cairn), link(:cairn, :dunlin),
  link(:cairn, :fulmar), link(:dunlin, :eider), link(:eider, :cairn), link(:eider, :gannet),
  link(:eider, :kittiwake), link(:fulmar, :bracken), link(:fulmar, :eider), link(:fulmar, :heron),
  link(:gannet, :fulmar), link(:gannet, :heron), link(:heron, :iona), link(:heron, :juniper),
  link(:iona, :alder), link(:juniper, :fulmar), link(:juniper, :iona), link(:kittiwake, :lantern),
  link(:lantern, :kittiwake),
]

pub fn islands_alone() -> Network {
  claim result.islands.size == Isle.all.size and result.channels.is_empty()

  var network = Network()
  for isle in Isle.all { network.add_island(isle.first_tokens) }
  network
}

expect islands_alone().token_count == token_count
expect first_tokens_of(Isle.all.map(_ => true)) == token_count
expect first_tokens_of(Isle.all.map(isle => isle is :kittiwake | :lantern)) == 4000
