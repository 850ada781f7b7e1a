// Drawing the park.
part of app

const usual_lane_width = 24

// Something that's being drawn. The plan doesn't change until it's put down.
pub data Draft { target: Target, strip: Strip }

pub type Target = new_lane | new_obstacle(Kind) | existing(Thing)

// What the map highlights.
pub fn App.highlighted(self) -> Shape? {
  park = @plan().park
  draft = @draft else return @selected.map(thing => park.shape(thing, park.strip(thing)))
  match draft.target {
    :new_lane => draft.strip.round_ended()
    :new_obstacle(kind) => kind.shape(draft.strip)
    :existing(thing) => park.shape(thing, draft.strip)
  }
}

pub fn App.move_cursor(edit self, east: Int, north: Int) {
  @cursor = @cursor.moved(@step.amount * east, @step.amount * north) else return @refuse()
  if edit @draft is some(draft) {
    draft.strip.to = @cursor
  } else {
    // With this reach, the cursor can't step over a fence without selecting it.
    @selected = @plan().park.thing_at(@cursor.vector(), F64(@step.amount) / 2.0)
  }

  @follow_focus()
}

pub fn App.select_thing(edit self, by: Int) {
  things = @plan().park.things()
  current = things.find_where(thing => @selected == thing) else if by > 0 { -1 } else { 0 }
  thing = things[(current + by).floor_mod(things.size)]
  (@selected, @cursor) = (thing, @plan().park.strip(thing).from)
  @follow_focus()
}

// Begins to draw at the cursor, which carries the other end.
pub fn App.begin_drawing(edit self, target: Target) {
  width: Tenths = match target {
    :new_lane => usual_lane_width
    :new_obstacle(kind) => kind.usual_width
    :existing(thing) => @plan().park.strip(thing).width
  }

  @draft = Draft { target, strip: Strip { from: @cursor, to: @cursor, width } }
}

pub fn App.widen(edit self, steps: Int) {
  edit draft = @draft else return
  draft.strip = draft.strip.widened(@step.amount * steps) else return @refuse()
}

pub fn App.put_down(edit self) {
  draft = @draft else return
  if draft.strip.from == draft.strip.to and draft.target != :new_obstacle(:tree) {
    @notice = "Move the cursor to give it a length, or press Esc."
    return
  }

  var plan = copy @plan()
  @selected = match draft.target {
    :new_lane => {
      plan.park.lanes.push(draft.strip)
      :lane(plan.park.lanes.size - 1)
    }
    :new_obstacle(kind) => plan.park.add_obstacle(kind, draft.strip)
    :existing(thing) => {
      edit strip = plan.park.strip(thing)
      strip = draft.strip
      thing
    }
  }

  @draft = none
  @document.change(plan)
}
