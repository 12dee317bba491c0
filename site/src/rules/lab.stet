// The test rigs, and the notebook of every test that has been taken off one.
import ./parts { Design }
import ./wear { Chair, Observation, Seed }

pub const sittings_a_day = 400

// The chair is private, so that the page can only learn of it by sitting on it. Its rig goes on
// counting `sittings` even after it has broken.
pub type Sample { pub readonly design: Design, chair: Chair, sittings: Size = 0 }

pub fn Sample.seen(self) -> Observation { @chair.after(@sittings) }

pub fn Sample.is_standing(self) -> Bool { @seen().broken is none }

pub spec fn Sample.is_genuine(self, seed: Seed) -> Bool { @chair.is_genuine(seed, @design) }

pub data Note { serial: Size, design: Design, seen: Observation }

fn Sample.note(self) -> Note {
  Note { serial: @chair.serial, design: @design, seen: @seen() }
}

// The truth about this sample, were it taken off its rig after so many more sittings.
spec fn Sample.note_after(self, more: Size) -> Note {
  Note { serial: @chair.serial, design: @design, seen: @chair.after(@sittings + more) }
}

// A broken sample lies on its rig until it's cleared away.
pub type Lab { pub readonly rigs: List<Sample?>, pub readonly notebook: List<Note> }
  claim every method { @continues(old self) }
  claim every method except [load] {
    every serial: Size { @uses_of(serial) == (old self).uses_of(serial) }
  }

// The truth about every test, were they all stopped after so many more sittings.
pub spec fn Lab.notes_after(self, more: Size) -> [Note] {
  @notebook + @rigs.filter_map(rig => rig?.note_after(more))
}

// The number of tests, finished or not, that have had the chair with this serial number.
pub spec fn Lab.uses_of(self, serial: Size) -> Int {
  @notebook.count(note => note.serial == serial)
    + @rigs.count(rig => rig is some(sample) and sample.chair.serial == serial)
}

// This rig has a sample that none of its sittings has broken.
pub spec fn Lab.is_running(self, rig: Int) -> Bool {
  0 <= rig < @rigs.size and @rigs[rig] is some(sample) and sample.sittings < sample.chair.life()
}

// No result has been lost or rewritten, and no rig has gone.
pub spec fn Lab.continues(self, earlier: Lab) -> Bool {
  @rigs.size >= earlier.rigs.size
    and @notebook.size >= earlier.notebook.size
    and every i, note in earlier.notebook { @notebook[i] == note }
}

// This rig now holds `next`, whatever it held has been noted, and nothing else has changed.
spec fn Lab.has_swapped(self, earlier: Lab, rig: Int, next: Sample?) -> Bool {
  0 <= rig < earlier.rigs.size
    and @rigs == earlier.rigs.with_item_at(rig, next)
    and match earlier.rigs[rig] {
      some(sample) => @notebook == earlier.notebook + [sample.note_after(0)]
      none => @notebook == earlier.notebook
    }
}

pub spec fn Lab.has_loaded(self, earlier: Lab, rig: Int, design: Design, chair: Chair) -> Bool {
  @has_swapped(earlier, rig, Sample { design, chair, sittings: 0 })
}

pub spec fn Lab.has_cleared(self, earlier: Lab, rig: Int) -> Bool {
  @has_swapped(earlier, rig, none)
}

// Every sample has had so many more sittings, and has then been noted and taken off.
pub spec fn Lab.has_cleared_all(self, earlier: Lab, more: Size) -> Bool {
  @rigs.size == earlier.rigs.size
    and (every rig in @rigs { rig is none })
    and @notebook == earlier.notes_after(more)
}

// Every sample has had so many more sittings, and is still on its rig.
pub spec fn Lab.has_sat(self, earlier: Lab, more: Size) -> Bool {
  @notebook == earlier.notebook and @rigs.size == earlier.rigs.size and every rig in 0..@rigs.size {
    match (earlier.rigs[rig], @rigs[rig]) {
      (some(was), some(now)) =>
        now.design == was.design and now.chair == was.chair and now.sittings == was.sittings + more
      (none, none) => true
      else => false
    }
  }
}

pub fn Lab.new(rigs: Size) -> Lab { Lab { rigs: List.filled(rigs, none), notebook: [] } }

pub fn Lab.add_rig(edit self) { @rigs.push(none) }

// Takes the sample off a rig. If it's still standing, it's noted as having survived this far.
pub fn Lab.clear(edit self, rig: Int) {
  require 0 <= rig < @rigs.size
  claim @rigs == (old @rigs).with_item_at(rig, none)
  claim match old @rigs[rig] {
    some(sample) => @notebook
      == old @notebook
        + [Note { serial: sample.chair.serial, design: sample.design, seen: sample.seen() }]
    none => @notebook == old @notebook
  }

  if @rigs[rig].take() is some(sample) { @notebook.push(sample.note()) }
}

pub fn Lab.clear_all(edit self) {
  claim @has_cleared_all(old self, 0)
  claim if (old @rigs).all(rig => rig is none) { identical(self, old self) }

  for rig in 0..@rigs.size {
    invariant @notebook
      == old @notebook + (old @rigs)[..rig].filter_map(done => done?.note_after(0))

    @clear(rig)
  }
}

pub fn Lab.load(edit self, rig: Int, design: Design, chair: Chair) {
  require 0 <= rig < @rigs.size
  claim @rigs == (old @rigs).with_item_at(rig, Sample { design, chair })
  claim every serial: Size {
    @uses_of(serial) == (old self).uses_of(serial) + Int(serial == chair.serial)
  }

  @clear(rig)
  @rigs[rig] = Sample { design, chair }
}

pub fn Lab.pass_day(edit self) {
  claim @has_sat(old self, sittings_a_day)
  claim @notes_after(0) == old @notes_after(sittings_a_day)

  for edit rig in @rigs {
    if edit rig is some(sample) { sample.sittings += sittings_a_day }
  }

  proof same_notes(old @rigs, @rigs)
}

// If each rig gives the same note, so does the whole row of them.
proof fn same_notes(earlier: [Sample?], later: [Sample?]) {
  require later.size == earlier.size
  require every i, rig in later { rig?.note_after(0) == earlier[i]?.note_after(sittings_a_day) }
  claim later.filter_map(rig => rig?.note_after(0))
    == earlier.filter_map(rig => rig?.note_after(sittings_a_day))

  if later.size > 0 {
    same_notes(earlier[..later.size - 1], later[..later.size - 1])
  }
}

pub fn Lab.is_busy(self, rig: Int) -> Bool {
  0 <= rig < @rigs.size and @rigs[rig] is some(sample) and sample.is_standing()
}

pub fn Lab.free_rigs(self) -> List<Int> {
  claim every rig: Int {
    result.has(rig) == (0 <= rig < @rigs.size and not @is_running(rig))
  }

  List.filled_by(@rigs.size, rig => Int(rig)).filter(rig => not @is_busy(rig))
}

pub fn Lab.is_idle(self) -> Bool { @free_rigs().size == @rigs.size }

// Every test so far, including those that are still on a rig.
pub fn Lab.notes(self) -> List<Note> { @notebook + @rigs.filter_map(rig => rig?.note()) }

pub fn Lab.results(self, design: Design) -> List<Observation> {
  // A design's chart gets each of its tests once, whether finished or not, and nobody else's.
  claim result == @notes_after(0).filter(note => note.design == design).map(note => note.seen)

  @notes().filter(note => note.design == design).map(note => note.seen)
}

pub fn Lab.longest_test(self, design: Design) -> Int {
  @results(design).map(seen => seen.sittings).max() else 0
}

// Each design that has been tested, once.
pub fn Lab.designs(self) -> List<Design> {
  var found = List<Design>()
  for note in @notes() {
    if not found.has(note.design) { found.push(note.design) }
  }

  found.sorted_by(design => design.label())
}
