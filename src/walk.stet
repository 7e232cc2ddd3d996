// Follows an article's steps as one reader would, on one device and one plan.
part walk_rules

import ./menus { Device, ItemId, Screen }
import ./steps { Action, Audience, Step, Target }

pub data Reader { device: read Device, plan: Str }

pub fn Reader.is_told(self, step: Step) -> Bool { step.audience.has(@device.name.text, @plan) }

// What a reader carries from one step to the next.
pub data Position { screen: Screen = none, last_chosen: ItemId? = none, may_restart: Bool = false }

// A step that can't be followed, by its index, and the screen on which its item was looked for.
pub data Snag { step: Size, screen: Screen }

// Finds an item that's pinned on one of the screens above this one.
fn Reader.find_pinned(self, screen: Screen, key: Str) -> ItemId? {
  claim if result is some(id) { @has_item(id, key) and @device.items[id].is_pinned }
  claim result == @pinned_above(screen, key)

  above = @device.items[try screen].screen
  if @device.find(above, key, @plan) is some(id) and @device.items[id].is_pinned { return id }
  @find_pinned(above, key)
}

// Finds this screen, or one on the way to it, by its name.
fn Reader.find_behind(self, screen: Screen, key: Str) -> ItemId? {
  claim if result is some(id) { @has_item(id, key) }
  claim result == @on_the_way(screen, key)

  item = @device.items[try screen]
  if item.answers_to(key, @plan) { screen } else { @find_behind(item.screen, key) }
}

fn Position.screen_to_search(self, target: Target) -> Screen {
  if target.lookup is :inside_last | :value_of_last { @last_chosen } else { @screen }
}

// Finds an item without starting over.
fn Reader.find_nearby(self, position: Position, target: Target) -> ItemId? {
  claim result == @sees_nearby(position, target)
  claim if result is some(id) { @has_item(id, target.key) }

  screen = position.screen_to_search(target)
  if @device.find(screen, target.key, @plan) is some(id) { return id }
  if target.lookup is :in_view_or_behind and @find_behind(screen, target.key) is some(id) {
    return id
  }

  if target.lookup is :value_of_last { none } else { @find_pinned(screen, target.key) }
}

fn Reader.find(self, position: Position, target: Target) -> ItemId? {
  claim result == @sees(position, target)
  claim if result is some(id) { @has_item(id, target.key) }

  // A plain "choose" finds what's on the reader's screen, and otherwise only what's pinned.
  claim if target.lookup is :in_view {
    every id, item in @device.items {
      if item.screen == position.screen and @has_item(id, target.key) { result is not none }
    }
  }

  claim if target.lookup is :in_view and not position.may_restart and result is some(id) {
    @device.items[id].screen == position.screen or @device.items[id].is_pinned
  }

  if @find_nearby(position, target) is some(id) { return id }
  if position.may_restart { @device.find(none, target.key, @plan) } else { none }
}

// Returns where an action leaves the reader, or none if they're stuck.
pub fn Reader.advance(self, position: Position, action: Action) -> Position? {
  claim result == @after(position, action)

  // A step puts the reader on no screen but the one that it names, or the first if they start over.
  claim if action is :seek(target) and result is some(next) and next.screen != position.screen {
    if next.screen is some(id) {
      target.enters and @has_item(id, target.key) and @device.items[id].opens_screen
    } else {
      position.may_restart and @listed_on(none, target.key) is not none
    }
  }

  // A reader who finds an item and doesn't open it is left where they can see it.
  claim if action is :seek(target)
      and target.lookup is :in_view | :in_view_or_behind
      and result is some(next)
      and next.screen != next.last_chosen {
    @sees(on_screen(next.screen), target) == next.last_chosen
  }

  // Only a missing item stops anyone.
  claim result is not none or action is :seek(_)

  match action {
    :start_over => Position {}
    :pause => Position { ..position, may_restart: true }
    :back => Position {
      screen: if position.screen is some(id) { @device.items[id].screen } else { none },
    }
    :choose_last => {
      opens = position.last_chosen is some(id) and @device.items[id].opens_screen
      Position {
        screen: if opens { position.last_chosen } else { position.screen },
        last_chosen: position.last_chosen,
      }
    }
    :seek(target) => {
      id = try @find(position, target)
      opens = target.enters and @device.items[id].opens_screen
      found_from = if @find_nearby(position, target) is none { none } else { position.screen }
      Position { screen: if opens { id } else { found_from }, last_chosen: id }
    }
  }
}

spec fn Reader.has_what_it_names(self, step: Step) -> Bool {
  :seek(target) = step.action else return true
  not @is_among(step.audience) or any id in 0..@device.items.size { @has_item(id, target.key) }
}

pub fn Reader.begins_new_directions(self, position: Position, action: Action) -> Bool {
  if action is :seek(target) {
    return position.may_restart and @device.find(none, target.key, @plan) is not none
  }

  action is :start_over
}

// Returns the first step that fails in each set of directions. A reader never gets to the rest.
pub fn Reader.follow(self, steps: [Step]) -> List<Snag> {
  claim result.is_empty() == (@ends_at(steps) is not none)
  claim every snag in result {
    snag.step < steps.size
      and @is_among(steps[snag.step].audience)
      and steps[snag.step].action is :seek(_)
  }

  // The snags are exactly the places where the reader gets stuck.
  claim every snag in result { @gets_stuck(steps, snag.step, snag.screen) }
  claim every step: Size, screen: Screen {
    if @gets_stuck(steps, step, screen) { result.has(Snag { step, screen }) }
  }

  claim if result.first() is some(snag) {
    @ends_at(steps[..snag.step]) is not none and @ends_at(steps[..snag.step + 1]) is none
  }

  // Nobody gets through steps that name an item which their device or their plan lacks.
  claim if result.is_empty() {
    every step in steps { @has_what_it_names(step) }
  }

  var snags = List<Snag>(), position = Position {}, is_lost = false
  for at, step in steps {
    invariant if snags.is_empty() {
      not is_lost and @ends_at(steps[..at]) == position
    } else {
      @ends_at(steps[..at]) is none
    }

    invariant @progress(steps[..at])
      == if is_lost { Progress.lost(position.may_restart) } else { Progress.at(position) }

    // Each snag so far is real.
    invariant every snag in snags { @gets_stuck(steps, snag.step, snag.screen) }

    // None has been missed.
    invariant every earlier: Size, screen: Screen {
      if earlier < at and @gets_stuck(steps, earlier, screen) {
        snags.has(Snag { step: earlier, screen })
      }
    }

    if not @is_told(step) { continue }
    if is_lost {
      is_lost = not @begins_new_directions(position, step.action)
        and not step.began_for.any(readers => readers.has(@device.name.text, @plan))
      position = Position { may_restart: step.action is :pause }
      if is_lost { continue }
    }

    if @advance(position, step.action) is some(next) {
      position = next
    } else if step.action is :seek(target) {
      snags.push(Snag { step: at, screen: position.screen_to_search(target) })
      position = Position {}
      is_lost = true
    }
  }

  snags
}
