// Drawing the park.
part of app

const usual_lane_width = 24

// Something that's being drawn. The plan doesn't change until it's put down.
pub data Draft { target: Target, strip: Strip, grip: Grip = :to }

// Which part of the strip the cursor carries.
pub type Grip = whole | from | to

pub type Target = new_lane | new_obstacle(Kind) | existing(Thing)

// What the map highlights.
pub fn App.highlighted(self) -> Shape? {
  park = @plan().park
  draft = @draft else return @selected.map(thing => park.shape(thing, park.strip(thing)))
  match draft.target {
    :new_lane => draft.strip.round_ended()
    :new_obstacle(kind) => kind.shape(draft.strip)
    :existing(thing) => park.shape(thing, draft.strip)
  }
}

pub fn App.move_cursor(edit self, east: Int, north: Int) {
  (x, y) = (@step.amount * east, @step.amount * north)
  cursor = @cursor.moved(x, y) else return @refuse()
  if edit @draft is some(draft) {
    match draft.grip {
      :whole => draft.strip = draft.strip.moved(x, y) else return @refuse()
      :from => draft.strip.from = cursor
      :to => draft.strip.to = cursor
    }
  } else {
    // With this reach, the cursor can't step over a fence without selecting it.
    @selected = @plan().park.thing_at(cursor.vector(), F64(@step.amount) / 2.0)
  }

  @cursor = cursor
  @follow_focus()
}

pub fn App.select_thing(edit self, by: Int) {
  things = @plan().park.things()
  current = things.find_where(thing => @selected == thing) else if by > 0 { -1 } else { 0 }
  thing = things[(current + by).floor_mod(things.size)]
  (@selected, @cursor) = (thing, @plan().park.strip(thing).from)
  @follow_focus()
}

// Begins to draw at the cursor, which carries the other end.
pub fn App.begin_drawing(edit self, target: Target) {
  width: Tenths = match target {
    :new_lane => usual_lane_width
    :new_obstacle(kind) => kind.usual_width
    :existing(thing) => @plan().park.strip(thing).width
  }

  @draft = Draft { target, strip: Strip { from: @cursor, to: @cursor, width } }
}

// Picks up the selected thing, unless something is held already.
pub fn App.pick_up(edit self) {
  if @draft is none {
    thing = @selected else return @refuse_without("something")
    @draft = Draft { target: :existing(thing), strip: @plan().park.strip(thing) }
  }

  if edit @draft is some(draft) { draft.grip = :whole }
}

// Takes hold of the nearer end, or changes to the other one.
pub fn App.grip_end(edit self) {
  if @draft is none { @pick_up() }
  edit draft = @draft else return
  (from, to, cursor) = (draft.strip.from, draft.strip.to, @cursor.vector())
  is_to_nearer = (to.vector() - cursor).length() <= (from.vector() - cursor).length()
  takes_to = draft.grip is :from or (draft.grip is :whole and is_to_nearer)
  draft.grip = if takes_to { :to } else { :from }
  @cursor = if takes_to { to } else { from }
  @follow_focus()
}

pub fn App.widen(edit self, steps: Int) {
  if @draft is none { @pick_up() }
  edit draft = @draft else return
  draft.strip = draft.strip.widened(@step.amount * steps) else return @refuse()
}

pub fn App.put_down(edit self) {
  draft = @draft else return
  if draft.strip.from == draft.strip.to and not @is_tree(draft.target) {
    @notice = "Move the cursor to give it a length, or press Esc."
    return
  }

  var plan = copy @plan()
  @selected = match draft.target {
    :new_lane => {
      plan.park.lanes.push(draft.strip)
      :lane(plan.park.lanes.size - 1)
    }
    :new_obstacle(kind) => plan.park.add_obstacle(kind, draft.strip)
    :existing(thing) => {
      edit strip = plan.park.strip(thing)
      strip = draft.strip
      thing
    }
  }

  @draft = none
  @document.change(plan)
}

pub fn App.remove_thing(edit self) {
  var plan = copy @plan()
  match @selected {
    none => return @refuse_without("something")
    some(:lot) => return @notice.add("A plan needs its lot. Press o to draw it somewhere else.")
    some(:lane(index)) => _ = plan.park.lanes.remove(index)
    some(:obstacle(index)) => _ = plan.park.obstacles.remove(index)
  }

  @selected = none
  @document.change(plan)
}

pub fn App.toggle_removable(edit self) {
  some(:obstacle(index)) = @selected else return @refuse_without("a home, a tree or a fence")
  var plan = copy @plan()
  plan.park.obstacles[index].is_removable = not plan.park.obstacles[index].is_removable
  @document.change(plan)
}

pub fn App.begin_naming(edit self) {
  if @selected is not some(:obstacle(_)) { return @refuse_without("a home, a tree or a fence") }
  @typed_name = ""
}

pub fn App.finish_naming(edit self) {
  (some(typed), some(:obstacle(index))) =
    (@typed_name, @selected) else panic("nothing is being named")
  name = Name.of(Text(typed.trim())) else return @notice.add("Type a name, or press Esc.")
  var plan = copy @plan()
  plan.park.obstacles[index].name = name
  @typed_name = none
  @document.change(plan)
}

fn App.is_tree(self, target: Target) -> Bool {
  match target {
    :new_obstacle(kind) => kind is :tree
    :existing(:obstacle(index)) => @plan().park.obstacles[index].kind is :tree
    :new_lane | :existing(_) => false
  }
}

fn App.refuse_without(edit self, what: Str) {
  @notice = "First put the cursor on {what}, or press Tab."
}
