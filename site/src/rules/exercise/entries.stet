// Adding, rewriting and removing the key's faults and decoys.
part of exercise

pub spec fn Exercise.entries(self, role: Role) -> [Entry] {
  if role == :fault { @faults } else { @decoys }
}

// The program, the reviews and the other half of the key are as they were.
pub spec fn changes_only(role: Role, before: Exercise, after: Exercise) -> Bool {
  after.program == before.program
    and after.hidden_faults == before.hidden_faults
    and after.reviews == before.reviews
    and if role == :fault { after.decoys == before.decoys } else { after.faults == before.faults }
}

pub spec fn is_inside(program: Program, entry: Entry) -> Bool {
  entry.span.last <= program.line_count()
    and every place in entry.also_at { place.last <= program.line_count() }
}

pub fn Exercise.add_entry(edit self, role: Role, entry: Entry) {
  claim succeeds == (is_inside(@program, entry) and not @is_handout())
  claim changes_only(role, old self, self)
  claim if fails {
    identical(self, old self)
  } else {
    @entries(role) == (old self).entries(role) + [entry]
  }

  if @is_handout() { fail Refusal.handout }
  if not has_places(@program, entry) { fail Refusal.outside_program }
  match role {
    :fault => @faults.push(entry)
    :decoy => @decoys.push(entry)
  }
}

pub fn Exercise.rewrite_entry(edit self, role: Role, from: Entry, to: Entry) {
  claim succeeds == (is_inside(@program, to) and (old self).entries(role).has(from))
  claim changes_only(role, old self, self)
  claim if fails {
    identical(self, old self)
  } else {
    is_rewritten((old self).entries(role), @entries(role), from, to)
  }

  if not has_places(@program, to) { fail Refusal.outside_program }
  match role {
    :fault => @faults[position_in(@faults, from)] = to
    :decoy => @decoys[position_in(@decoys, from)] = to
  }
}

pub fn Exercise.remove_entry(edit self, role: Role, entry: Entry) {
  claim succeeds == (old self).entries(role).has(entry)
  claim changes_only(role, old self, self)
  claim if fails {
    identical(self, old self)
  } else {
    is_removed((old self).entries(role), @entries(role), entry)
  }

  match role {
    :fault => _ = @faults.remove(position_in(@faults, entry))
    :decoy => _ = @decoys.remove(position_in(@decoys, entry))
  }
}
