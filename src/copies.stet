// An older release told wordings apart by their spacing, so its bank may have a question twice.
// Such copies are found as the server starts, and from then on they're met as one question.
// `reserve_wording` in bank.stet is what keeps new ones out.
part of state

// Returns the id that a question is met under, which is the same for all of its copies.
fn State.original(self, id: Str) -> Text { @originals.get(id) else id }

// A question that's in use, and whose wording is reserved for another.
pub data ExtraCopy { id: Text, original_id: Text }

// Makes the questions that share a wording into one, so that whoever has met any of them has met
// them all. It finds them by reserving each wording, which an older release saved only under its
// former fingerprint. Returns the extra copies, for staff to retire.
pub fn State.join_copies(edit self) -> List<ExtraCopy> {
  // The proof that no wording comes twice needs this, and the bank could be any at all.
  claim @reserves_every_wording()

  // Whoever had met a copy has now met them all.
  claim every student: Text, id: Text {
    if (old self).met.row((student, id)) is not none {
      @met.row((student, @original(id))) is not none
    }
  }

  var extras = List<ExtraCopy>()
  ids = @questions.all().keys()
  for done, id in ids {
    invariant every i in 0..done { @reserves_wording_of(ids[i]) }

    entry = @questions.get(id) else panic("it was just listed")
    owner = @adopt_wording(id, entry.question.fingerprint())
    if owner != id and not entry.is_retired { extras.push(ExtraCopy { id, original_id: owner }) }
  }

  // A wording that staff have replaced may still be on a student's screen.
  for attempt in @attempts.all_by(it => it.in_progress).values() {
    invariant @reserves_every_wording()

    asked = attempt.current_question() else panic("it's in progress")
    _ = @adopt_wording(asked.id, asked.question.fingerprint())
  }

  @meet_originals()
  extras
}

// Reserves a wording for the question, or else makes that a copy of its owner. Returns the owner.
fn State.adopt_wording(edit self, id: Text, fingerprint: Text) -> Text {
  claim @is_reserved_for(fingerprint, id)
  claim every wording: Text, other: Text {
    if (old self).is_reserved_for(wording, other) { @is_reserved_for(wording, other) }
  }

  owner = @wordings.get(fingerprint) else {
    @wordings.insert(fingerprint, id)
    return id
  }

  @replace_original(@original(id), @original(owner))
  owner
}

// A question can have had several wordings, so it may already have copies, which move with it.
fn State.replace_original(edit self, former: Text, original: Text) {
  claim every id: Text {
    @original(id)
      == if (old self).original(id) == former { original } else { (old self).original(id) }
  }

  if former == original { return }

  for (id, its_original) in @originals.all().to_list() {
    if its_original == former { @originals.put(id, original) }
  }

  if not @originals.has(former) { @originals.insert(former, original) }
}

fn State.meet_originals(edit self) {
  claim every student: Text, id: Text {
    if (old self).met.row((student, id)) is not none {
      @met.row((student, @original(id))) is not none
    }
  }

  meetings = copy @met
  for row in meetings.all() {
    invariant every student: Text, id: Text {
      if meetings.row((student, id)) is not none and not _rest.rows_left().has((student, id)) {
        @met.row((student, @original(id))) is not none
      }
    }

    (student, id) = row.key()
    key = (student, @original(id))
    if not @met.has(key) { @met.insert(key, row.value()) }
  }
}
