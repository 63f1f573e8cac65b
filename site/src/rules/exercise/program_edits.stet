// Editing the program, and moving the key along with it.
part of exercise

// The faults and decoys with a place that this edit would leave nothing of to follow.
pub fn Exercise.stranded_by(self, program: Program) -> List<Entry> {
  if program.source == @program.source { return [] }
  moves = line_moves(@program.lines(), program.lines())
  (@faults + @decoys).filter(entry => not entry.places().all(place => moves.can_follow(place)))
}

// `warned_of` are the stranded entries that the instructor has agreed to, and `may_outdate` says
// that she has agreed to leave the handouts with old code.
pub fn Exercise.set_program(
  edit self,
  from: Program,
  program: Program,
  warned_of: [Entry] = [],
  may_outdate: Bool = false,
) {
  // Nothing is replaced that the instructor didn't have in front of her, or stranded unawares.
  claim succeeds
    == (old @program == from
      and not @is_handout()
      and (@reviews.is_empty() or program.source == from.source)
      and (may_outdate or not old @is_handed_out or program.source == from.source)
      and every entry in (old self).stranded_by(program) { warned_of.has(entry) })

  // Nobody's marks end up on code that they never saw.
  claim @reviews == old @reviews and (@reviews.is_empty() or @program.source == old @program.source)
  claim if fails { identical(self, old self) } else { @program == program }

  // The key loses nothing, and stays put unless the code has changed.
  claim only_places_differ(old @faults, @faults) and only_places_differ(old @decoys, @decoys)
  claim if @program.source == old @program.source {
    @faults == old @faults and @decoys == old @decoys
  }

  if @is_handout() { fail Refusal.handout }
  if @program != from { fail Refusal.out_of_date }
  if program.source != @program.source {
    if not @reviews.is_empty() { fail Refusal.has_reviews }
    if @is_handed_out and not may_outdate { fail Refusal.out_of_date }
    if not @stranded_by(program).all(entry => warned_of.has(entry)) { fail Refusal.out_of_date }
    moves = line_moves(@program.lines(), program.lines())
    @faults = @faults.map(entry => move_entry(entry, moves, program))
    @decoys = @decoys.map(entry => move_entry(entry, moves, program))
  }

  @program = program
}

spec fn only_places_differ(before: [Entry], after: [Entry]) -> Bool {
  after.size == before.size and every at, entry in after {
    entry == Entry { ..before[at], span: entry.span, also_at: entry.also_at }
      and entry.also_at.size == before[at].also_at.size
  }
}

fn move_entry(entry: Entry, moves: LineMoves, program: Program) -> Entry {
  claim has_places(program, result)

  Entry {
    ..entry,
    span: move_span(entry.span, moves, program.line_count()),
    also_at: entry.also_at.map(place => move_span(place, moves, program.line_count())),
  }
}
