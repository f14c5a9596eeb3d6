// A sighting as it's being entered, and what stops it from being saved.
import time { TimeOfDay }
import ./area { Place }
import ./birds { Bird }
import ./correction { Correction }
import ./naming { is_same_name, named, write_in_named }
import ./sightings { Count, Details, Note, Sighting }
import ./species_count { counted_as, without_repeats }
import ./write_ins { as_kind_of, is_uncertain, looks_vague, parent_of, write_in }

pub data NoteDraft {
  name: Text = "",
  // Whether the leader has asked to write the name in.
  is_writing_in: Bool = false,
  // What she has chosen for the bird to be a kind of. Nothing but her choice belongs here.
  kind_of: Bird? = none,
  // The name that the leader has said is the bird's full name. Her word holds for no other.
  full_name: Text? = none,
  // Whether she has ticked "Correct the spelling everywhere".
  everywhere_tick: Bool = false,
  // The bird that the sighting has now, if this is a correction.
  recorded_as: Bird? = none,
  count: Count? = none,
  time: TimeOfDay? = none,
  place: Place? = none,
  details: Details = Details {},
}

pub fn NoteDraft.from(note: Note) -> NoteDraft {
  claim result.recorded_as == note.bird
    and result.kind_of is none
    and result.full_name is none
    and not result.everywhere_tick
  claim result.count == note.count
    and result.time == note.time
    and result.place == note.place
    and result.details == note.details

  NoteDraft {
    name: note.bird.title(),
    recorded_as: note.bird,
    count: note.count,
    time: note.time,
    place: note.place,
    details: note.details,
  }
}

// Typing takes back all that was said of the last name, even if the new one is the same.
pub fn NoteDraft.rename(edit self, name: Str) {
  claim self == NoteDraft {
    ..old self,
    name,
    is_writing_in: false,
    kind_of: none,
    full_name: none,
    everywhere_tick: false,
  }

  @name = name
  @is_writing_in = false
  @kind_of = none
  @full_name = none
  @everywhere_tick = false
}

pub fn NoteDraft.can_write_in(self, known: [Bird]) -> Bool {
  not is_uncertain(@name) and named(@name, known) is none
}

// Whether the name that's typed is the sighting's own, and if so, how.
pub type OwnName =
  // It's the sighting's checklist name, exactly as it was.
  | listed(Bird)
  // It's the name of the sighting's write-in, in this spelling or another.
  | write_in(Bird)
  // A lookup of it finds the sighting's bird, as by its code, or the species of its subspecies.
  | akin(Bird)
  // It's another name, or the sighting is new.
  | other

fn OwnName.bird(self) -> Bird? {
  match self {
    :listed(bird) | :write_in(bird) | :akin(bird) => bird
    :other => none
  }
}

// The first two cases need no lookup, since a write-in from a file may be spelled like another
// bird's code.
pub fn NoteDraft.own_name(self) -> OwnName {
  claim if result is :listed(bird) { bird == @recorded_as and @name == bird.title() }
  claim if result is :write_in(bird) {
    bird == @recorded_as and (@name == bird.title() or is_same_name(@name, bird.title()))
  }

  bird = @recorded_as else return :other
  title = bird.title()
  if bird.is_on_checklist() {
    if @name == title { return :listed(bird) }
  } else if @name == title or (is_same_name(@name, title) and not is_uncertain(@name)) {
    return :write_in(bird)
  }

  if named(@name, [bird, counted_as(bird)]) is some(found) { :akin(found) } else { :other }
}

// Whether a write-in is being given a new name, while other sightings have the old one or are its
// subspecies. Only the leader knows if that's a new spelling or another bird.
pub fn NoteDraft.offers_everywhere(self, known: [Bird]) -> Bool {
  @recorded_as is some(bird)
    and not bird.is_on_checklist()
    and known.has(bird)
    and @can_write_in(known)
}

// A tick only counts while it's offered, and another tab's change can end that.
pub fn NoteDraft.asks_everywhere(self, known: [Bird]) -> Bool {
  // It's never taken for granted, and never turns a write-in into a bird that's already known.
  claim if result { @everywhere_tick and named(@name, known) is none }

  @everywhere_tick and @offers_everywhere(known)
}

// Once the old name is to go, the bird can't be a subspecies of it.
pub fn NoteDraft.tick_everywhere(edit self, is_ticked: Bool) {
  @everywhere_tick = is_ticked
  if is_ticked and @kind_of == @recorded_as { @kind_of = none }
}

// A half-written subspecies follows its species to a name that was given everywhere. Otherwise it
// would bring the old name back, as a second species. `known` is as it was before the correction.
pub fn NoteDraft.follow_correction(edit self, saved: Correction, known: [Bird]) {
  if saved.asks_everywhere and @kind(known) == saved.was.note.bird {
    @kind_of = if saved.note.bird is :species(_) { saved.note.bird } else { none }
  }
}

// Whether the form shows the menu of kinds.
pub fn NoteDraft.offers_kinds(self, known: [Bird]) -> Bool {
  own = @own_name()
  own is :write_in(_) or (@can_write_in(known) and (@is_writing_in or own != :other))
}

// What that menu is set to. A name that the sighting already has needs no choice.
pub fn NoteDraft.kind(self, known: [Bird]) -> Bird? {
  claim if @kind_of is none { result == @own_name().bird().map(parent_of) }

  // Her choice stands, unless it was a written-in species whose name is now another bird's.
  claim if @kind_of is some(choice) {
    if choice is :species(:write_in(name, _)) and write_in_named(name, known) is some(owner) {
      if owner is :species(_) { result == owner } else { result is none }
    } else {
      result == choice
    }
  }

  chosen = @kind_of else return @own_name().bird().map(parent_of)

  // The species that she chose may have been corrected since, and may no longer be a species.
  :species(:write_in(title, _)) = chosen else return chosen
  now = write_in_named(title, known) else chosen
  if now is :species(_) { now } else { none }
}

// The birds that she can say a write-in is a kind of.
pub fn NoteDraft.kinds(self, known: [Bird]) -> List<Bird> {
  // No bird can be a subspecies of itself.
  spec itself = if @asks_everywhere(known) { @recorded_as } else { @own_name().bird() }
  claim every bird in result { bird != itself }
  claim every bird in known { result.has(bird) or bird == itself }

  // These two may be write-ins that no other sighting has.
  claim if @kind(known) is some(chosen) { result.has(chosen) or chosen == itself }
  claim if @recorded_as is some(:subspecies(species, _)) {
    result.has(:species(species)) or Bird.species(species) == itself
  }

  var found: List<Bird> = copy known
  if @recorded_as is some(bird) { found.push(parent_of(bird)) }
  if @kind(known) is some(chosen) { found.push(chosen) }
  replaced = if @asks_everywhere(known) { @recorded_as } else { @own_name().bird() }
  without_repeats(found.filter(bird => bird != replaced))
}

// Whether the name can only be written in on the leader's word.
pub fn NoteDraft.is_questioned(self, known: [Bird]) -> Bool {
  // A name that's already in the count is never questioned, even if only this sighting has it.
  claim if named(@name, known) is not none or @own_name() != :other { not result }

  looks_vague(@name) and @own_name() == :other and @can_write_in(known)
}

pub fn NoteDraft.has_leaders_word(self) -> Bool { @full_name == @name }

// The bird to record, or none while the form still needs something from her.
pub fn NoteDraft.bird(self, known: [Bird]) -> Bird? {
  spec own = @own_name()

  // A sighting whose name and kind are left alone keeps its bird, whatever else is in the count.
  claim if @recorded_as is some(bird)
      and @name == bird.title()
      and (@kind_of is none or @kind(known) == parent_of(bird)) {
    result == bird
  }

  // A name that a bird already has is that bird, unless it's the write-in that she's correcting.
  claim match own {
    :listed(bird) => result == bird
    :write_in(_) => true
    :akin(_) | :other => if named(@name, known) is some(bird) { result == bird }
  }

  // That one takes her spelling, and stays the kind that it was unless she chooses another.
  claim if own is :write_in(bird) and @kind(known) is some(chosen) {
    result is some(now)
      and now.title() == (if @name == bird.title() { @name } else { @name.trim() })
      and parent_of(now) == (if @kind_of is none { parent_of(bird) } else { counted_as(chosen) })
  }

  // A questioned name is never written in without her word for just that name.
  claim if @is_questioned(known) and @full_name != @name { result is none }

  // No name that doubts itself gets into the count, and no vague one gets in unasked.
  claim if result is some(bird)
      and not known.has(bird)
      and bird != @recorded_as
      and own is not :write_in(_) {
    not is_uncertain(@name) and (not looks_vague(@name) or @full_name == @name or own != :other)
  }

  // A new write-in is only ever the kind that she chose for it.
  claim if own == :other and named(@name, known) is none and result is some(bird) {
    @kind_of is some(chosen)
      and (parent_of(bird) == counted_as(chosen)
        or write_in_named(chosen.title(), known) == parent_of(bird))
  }

  // Any other name is written in as it was typed, once the menu says what it's a kind of.
  claim if @can_write_in(known)
      and own is :akin(_) | :other
      and @kind(known) is not none
      and (@full_name == @name or not @is_questioned(known)) {
    result is some(bird) and bird.title() == @name.trim()
  }

  match @own_name() {
    :listed(bird) => bird
    :write_in(bird) => {
      spelling = if @name == bird.title() { @name } else { @name.trim() }
      as_kind_of(spelling, try @kind(known))
    }
    :akin(_) | :other => named(@name, known) else @new_write_in(known)
  }
}

fn NoteDraft.new_write_in(self, known: [Bird]) -> Bird? {
  kind_of = try @kind(known)
  if not @has_leaders_word() and @is_questioned(known) { return none }
  write_in(@name, kind_of)
}

pub fn NoteDraft.to_note(self, known: [Bird]) -> Note? {
  claim (result is none) == (@bird(known) is none or @count is none)
  claim if result is some(note) {
    @bird(known) == note.bird
      and @count == note.count
      and @time == note.time
      and @place == note.place
      and @details == note.details
  }

  Note { bird: try @bird(known), count: try @count, time: @time, place: @place, details: @details }
}

// The correction leaves the sighting with its party.
pub fn NoteDraft.to_correction(self, was: Sighting, known: [Bird]) -> Correction? {
  claim result?.note == @to_note(known)
  claim if result is some(correction) {
    correction.was == was
      and correction.party == was.party
      and correction.asks_everywhere == @asks_everywhere(known)
  }

  note = try @to_note(known)
  Correction { was, party: was.party, note, asks_everywhere: @asks_everywhere(known) }
}

// A sighting whose fields are left alone keeps its note.
pub proof fn untouched_note_is_kept(was: Note, known: [Bird]) {
  claim NoteDraft.from(was).to_note(known) == was
}

pub fn NoteDraft.problem(self, known: [Bird]) -> Text? {
  if @name.is_blank() { return "Say which bird it was." }
  if @bird(known) is none {
    if @is_questioned(known) and not @has_leaders_word() {
      return "That may not name one species. Pick it from the list, or write it in and say that it's the bird's full name."
    }

    if @offers_kinds(known) { return "Say what it is, in the menu under its name." }
    if @can_write_in(known) { return "Pick the bird from the list, or write it in." }
    return "That doesn't name one species. Pick it from the list, if only as a gull, a duck or a bird."
  }

  if @count is none { return "Say how many there were." }
  none
}
