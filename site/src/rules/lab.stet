// The test rigs, and the notebook of every test that has been taken off one.
import ./parts { Design }
import ./wear { Chair, Observation, Seed }

pub const sittings_a_day = 400

// The chair is private, so that the page can only learn of it by sitting on it.
pub type Sample { pub readonly design: Design, chair: Chair, days: Int = 0 }

pub fn Sample.seen(self) -> Observation { @chair.after(@days * sittings_a_day) }

pub fn Sample.is_standing(self) -> Bool { @seen().broken is none }

pub spec fn Sample.is_genuine(self, seed: Seed) -> Bool { @chair.is_genuine(seed, @design) }

pub data Note { design: Design, seen: Observation }

fn Sample.note(self) -> Note { Note { design: @design, seen: @seen() } }

// A broken sample lies on its rig until it's cleared away.
pub type Lab { pub readonly rigs: List<Sample?>, pub readonly notebook: List<Note> }
  // No result is ever lost or rewritten.
  claim every method {
    @notebook.size >= old @notebook.size and every i, note in old @notebook { @notebook[i] == note }
  }

pub fn Lab.new(rigs: Size) -> Lab { Lab { rigs: List.filled(rigs, none), notebook: [] } }

pub fn Lab.add_rig(edit self) { @rigs.push(none) }

// Takes the sample off a rig. If it's still standing, it's noted as having survived this far.
pub fn Lab.clear(edit self, rig: Int) {
  require 0 <= rig < @rigs.size
  claim @rigs == (old @rigs).with_item_at(rig, none)
  claim match old @rigs[rig] {
    some(sample) =>
      @notebook == old @notebook + [Note { design: sample.design, seen: sample.seen() }]
    none => @notebook == old @notebook
  }

  if @rigs[rig].take() is some(sample) { @notebook.push(sample.note()) }
}

pub fn Lab.clear_all(edit self) {
  for rig in 0..@rigs.size { @clear(rig) }
}

pub fn Lab.load(edit self, rig: Int, design: Design, chair: Chair) {
  require 0 <= rig < @rigs.size
  claim @rigs == (old @rigs).with_item_at(rig, Sample { design, chair })

  @clear(rig)
  @rigs[rig] = Sample { design, chair }
}

pub fn Lab.pass_day(edit self) {
  for edit rig in @rigs {
    if edit rig is some(sample) { sample.days += 1 }
  }
}

pub fn Lab.is_busy(self, rig: Int) -> Bool {
  0 <= rig < @rigs.size and @rigs[rig] is some(sample) and sample.is_standing()
}

pub fn Lab.free_rigs(self) -> List<Int> {
  List.filled_by(@rigs.size, rig => Int(rig)).filter(rig => not @is_busy(rig))
}

pub fn Lab.is_idle(self) -> Bool { @free_rigs().size == @rigs.size }

// Every test so far, including those that are still on a rig.
pub fn Lab.notes(self) -> List<Note> { @notebook + @rigs.filter_map(rig => rig?.note()) }

pub fn Lab.results(self, design: Design) -> List<Observation> {
  @notes().filter(note => note.design == design).map(note => note.seen)
}

pub fn Lab.longest_test(self, design: Design) -> Int {
  @results(design).map(seen => seen.sittings).max() else 0
}

// Each design that has been tested, once.
pub fn Lab.designs(self) -> List<Design> {
  var found = List<Design>()
  for note in @notes() {
    if not found.has(note.design) { found.push(note.design) }
  }

  found.sorted_by(design => design.label())
}
