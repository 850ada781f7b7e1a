// All that the user has entered, which is what a file holds.
import json { Json }
import ./park { Park, Strip }
import ./path { Move, Start }
import ./rig { Rig }
import ./units { Point }

pub data Plan { rig: Rig, park: Park, start: Start, moves: List<Move> }
pub Plan is Json { is_saved = true }

// An empty park, with the rig facing a lot that's ready to be moved.
pub fn Plan.blank() -> Plan {
  lot = Strip { from: Point { x: 80, y: 40 }, to: Point { x: 180, y: 40 }, width: 35 }
  Plan {
    rig: Rig {},
    park: Park { lot, lanes: [], obstacles: [] },
    start: Start { at: Point { x: 0, y: 0 }, heading: 90 },
    moves: [],
  }
}
