// Where each step leaves a reader, as the claims mean it. None of this runs, and it must call
// nothing that does, or one slip would change both the code and what it's checked against.
part of walk

spec fn Reader.is_among(self, audience: Audience) -> Bool {
  audience.devices.has(@device.name.text) and audience.plans.has(@plan)
}

spec fn Reader.has_item(self, id: ItemId, key: Str) -> Bool {
  @device.items.get(id) is some(item) and item.name.keys.has(key) and item.plans.has(@plan)
}

spec fn Reader.listed_on(self, screen: Screen, key: Str) -> ItemId? {
  @device.items.find_where(
    item => item.screen == screen and item.name.keys.has(key) and item.plans.has(@plan)
  )
}

// The first screen has none above it, so going back stays there.
spec fn Reader.screen_above(self, screen: Screen) -> Screen {
  (try @device.items.get(try screen)).screen
}

// Of the screens above this one, the nearest that has the item pinned decides.
spec fn Reader.pinned_above(self, screen: Screen, key: Str) -> ItemId? {
  decreases if screen is some(id) { id + 1 } else { 0 }

  if screen is none { return none }
  listed = @listed_on(@screen_above(screen), key)
  if listed is some(id) and @device.items[id].is_pinned {
    id
  } else {
    @pinned_above(@screen_above(screen), key)
  }
}

// The nearest screen of this name that the reader is on or has come through.
spec fn Reader.on_the_way(self, screen: Screen, key: Str) -> ItemId? {
  decreases if screen is some(id) { id + 1 } else { 0 }

  if @has_item(try screen, key) { screen } else { @on_the_way(@screen_above(screen), key) }
}

// "A > B" and "set A to B" look inside A, even if that's a switch. Any other step looks where the
// reader is.
spec fn Position.looks_on(self, target: Target) -> Screen {
  match target.lookup {
    :inside_last | :value_of_last => @last_chosen
    :in_view | :in_view_or_behind => @screen
  }
}

spec fn Reader.sees_nearby(self, position: Position, target: Target) -> ItemId? {
  screen = position.looks_on(target)
  if target.lookup is :value_of_last { return @listed_on(screen, target.key) }
  behind = if target.lookup is :in_view_or_behind { @on_the_way(screen, target.key) } else { none }
  @listed_on(screen, target.key) else behind else @pinned_above(screen, target.key)
}

// After a pause, a reader who doesn't see the item starts over and looks on the first screen.
spec fn Reader.sees(self, position: Position, target: Target) -> ItemId? {
  afresh = if position.may_restart { @listed_on(none, target.key) } else { none }
  @sees_nearby(position, target) else afresh
}

// Choosing an item opens its screen. A switch leaves the reader where they are.
spec fn Reader.after_choosing(self, screen: Screen, chosen: ItemId?) -> Position {
  opens = chosen is some(id) and @device.items.get(id) is some(item) and item.opens_screen
  Position { screen: if opens { chosen } else { screen }, last_chosen: chosen, may_restart: false }
}

spec fn on_screen(screen: Screen) -> Position {
  Position { screen, last_chosen: none, may_restart: false }
}

// Where an action leaves the reader, or none if they're stuck.
spec fn Reader.after(self, position: Position, action: Action) -> Position? {
  match action {
    :start_over => on_screen(none)
    :back => on_screen(@screen_above(position.screen))
    :pause => Position { ..position, may_restart: true }
    :choose_last => @after_choosing(position.screen, position.last_chosen)
    :seek(target) => {
      id = try @sees(position, target)
      screen = if @sees_nearby(position, target) == id { position.screen } else { none }
      if target.enters {
        @after_choosing(screen, id)
      } else {
        Position { ..on_screen(screen), last_chosen: id }
      }
    }
  }
}

// Where the reader ends up after every step that's meant for them, or none if they can't.
pub spec fn Reader.ends_at(self, steps: [Step]) -> Position? {
  last = steps.last() else return on_screen(none)
  before = try @ends_at(steps[..steps.size - 1])
  if @is_among(last.audience) { @after(before, last.action) } else { before }
}

// A reader who gets stuck is lost until new directions begin.
spec type Progress = at(Position) | lost(follows_pause: Bool)

// Where the reader tries a step, or none if they never get to it. New directions begin by starting
// over, by naming an item of the first screen straight after a pause, or where they began before a
// release.
spec fn Reader.tries_from(self, progress: Progress, step: Step) -> Position? {
  match progress {
    :at(position) => position
    :lost(follows_pause) => {
      begins_again = step.action is :start_over
        or (follows_pause
          and step.action is :seek(target)
          and @listed_on(none, target.key) is not none)
        or step.began_for.any(readers => @is_among(readers))
      if begins_again { on_screen(none) } else { none }
    }
  }
}

spec fn Reader.progress(self, steps: [Step]) -> Progress {
  last = steps.last() else return :at(on_screen(none))
  before = @progress(steps[..steps.size - 1])
  if not @is_among(last.audience) { return before }
  position = @tries_from(before, last) else return :lost(last.action is :pause)
  if @after(position, last.action) is some(next) { :at(next) } else { :lost(false) }
}

// The step is for this reader, who gets to it, looks for its item on this screen and doesn't see
// it.
pub spec fn Reader.gets_stuck(self, steps: [Step], at: Size, screen: Screen) -> Bool {
  step = steps.get(at) else return false
  :seek(target) = step.action else return false
  position = @tries_from(@progress(steps[..at]), step) else return false
  @is_among(step.audience)
    and @sees(position, target) is none
    and screen == position.looks_on(target)
}
