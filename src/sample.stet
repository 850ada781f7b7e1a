// A small park with a finished plan, to learn from.
import ./park { Kind, Obstacle, Park, Strip }
import ./path { Move, Start }
import ./plan { Plan }
import ./rig { Rig }
import ./units { Point, Tenths }

pub fn plan() -> Plan {
  park = Park {
    lot: strip((126, 25), (60, 91), 28),
    lanes: [strip((0, -160), (0, 0), 28), strip((-30, 0), (290, 0), 28)],
    obstacles: [
      fixed("No. 11", :home, strip((74, 32), (31, 75), 14)),
      fixed("No. 13", :home, strip((165, 40), (122, 83), 14)),
      fixed("No. 15", :home, strip((240, 34), (194, 80), 16)),
      fixed("No. 2", :home, strip((-34, -100), (-34, -40), 14)),
      fixed("No. 4", :home, strip((48, -110), (48, -50), 14)),
      fixed("No. 6", :home, strip((100, -38), (160, -38), 14)),
      fixed("No. 8", :home, strip((185, -40), (251, -40), 24)),
      fixed("Old oak", :tree, strip((39, -35), (39, -35), 10)),
      fixed("Maple", :tree, strip((204, 28), (204, 28), 12)),
      fixed("Hedge", :tree, strip((-20, 22), (30, 22), 5)),
      removable("Corner fence", :fence, strip((16, -18), (16, -70), 0.5)),
      removable("No. 13's front fence", :fence, strip((140, 17), (190, 17), 0.5)),
      removable("Back fence", :fence, strip((20, 104), (220, 104), 0.5)),
    ],
  }

  moves: List<Move> = [
    Move { gear: :forward, distance: 35 },
    Move { gear: :forward, distance: 62.8, steering: -18 },
    Move { gear: :forward, distance: 220 },
    Move { gear: :reverse, distance: 14, steering: -25 },
    Move { gear: :reverse, distance: 100, steering: 8 },
    Move { gear: :reverse, distance: 35, steering: 4 },
  ]
  Plan { rig: Rig {}, park, start: Start { at: Point { x: 0, y: -70 }, heading: 0 }, moves }
}

fn strip(from: (Int, Int), to: (Int, Int), width: Tenths) -> Strip {
  Strip {
    from: Point { x: Tenths(from.0), y: Tenths(from.1) },
    to: Point { x: Tenths(to.0), y: Tenths(to.1) },
    width,
  }
}

fn fixed(name: Str, kind: Kind, strip: Strip) -> Obstacle {
  Obstacle { name, kind, strip, is_removable: false }
}

fn removable(name: Str, kind: Kind, strip: Strip) -> Obstacle {
  Obstacle { name, kind, strip, is_removable: true }
}
