// Applies what a slot asks for, as it's entered: its tags, its character and its links.
part of filling

// Applies a slot's tags and links, and returns false if they contradict what's been chosen.
fn Search.constrain(edit self, edit frame: Frame) -> Bool {
  model = @request.model
  slot = frame.place.slot
  if not slot.tags.all((feature, allowed) => @narrow(edit frame, feature, allowed)) { return false }
  if slot.character is some(name) {
    if not @has_timing(edit frame, name, slot.timing) { return false }
    if frame.actor is not none or frame.first_mention is not none {
      kept = model.characters[name].kept
      if not kept.all(feature => @join_character(edit frame, name, feature)) { return false }
    }
  }

  for link in slot.links {
    agrees = match link.partner {
      :rule => @join(edit frame, frame.place.author(), link.feature)
      :group(_) => @join(edit frame, @last_in_group(frame.place, link) else continue, link.feature)
      :character(name) =>
        @has_timing(edit frame, name, :known) and @join_character(edit frame, name, link.feature)
    }

    if not agrees { return false }
  }

  true
}

// Returns whether a character is new or known, as a frame needs. If not, it records the cause.
fn Search.has_timing(self, edit frame: Frame, name: Str, timing: Timing) -> Bool {
  // No choice can make a known member new, so there's none to blame.
  if casting.is_known(@request.actors, name) { return timing.allows(true) }
  introduction = @introductions.get(name)
  if timing.allows(introduction is not none) { return true }
  frame.learned().blame.causes.add(match introduction {
    some(at) => :choice(@frames[at].place.culprit())
    none => :absence(name)
  })

  false
}

// Makes a frame agree with an earlier one. If it can't, this records the causes and returns false.
fn Search.join(edit self, edit frame: Frame, partner: Int, feature: Str) -> Bool {
  other_cell = @frames[partner].cell(feature)
  if @cells.join(frame.cell(feature), other_cell, frame.place.culprit()) { return true }
  @blame_cell(other_cell, edit frame.learned().blame)
  @blame_cell(frame.cell(feature), edit frame.learned().blame)
  false
}

// The same, for a character that's a member of the cast or has been introduced. No choice can
// change a member's values, so they count as the slot's own tags do.
fn Search.join_character(edit self, edit frame: Frame, name: Str, feature: Str) -> Bool {
  actors = @request.actors
  actor = actors.get(name) else return @join(edit frame, @introductions[name], feature)
  @narrow(edit frame, feature, [actor.features[feature]])
}

// The same, for values that the slot itself asks for.
fn Search.narrow(edit self, edit frame: Frame, feature: Str, allowed: [Text]) -> Bool {
  if @cells.narrow(frame.cell(feature), allowed, frame.place.culprit()) { return true }
  @blame_cell(frame.cell(feature), edit frame.learned().blame)
  false
}

fn Search.blame_cell(self, cell: Int, edit blame: Blame) {
  for culprit in @cells.culprits(cell) { blame.causes.add(:choice(culprit)) }
}

// Returns the frame of the template's nearest earlier slot that has the same link.
fn Search.last_in_group(self, place: Place, link: Link) -> Int? {
  var at = try place.previous
  while not @frames[at].place.slot.links.has(link) { at = try @frames[at].place.previous }
  at
}
