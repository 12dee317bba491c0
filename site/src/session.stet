// The game that this tab is playing, and its copy in the browser's storage.
import storage
import ./rules/by_parts { ByParts }
import ./rules/game { Game, Move }
import ./rules/knowledge { Knowledge }
import ./rules/parts { Part }
import ./rules/refunds
import ./rules/save { Save }

live stored = storage.slot("factory", Save(0), on.outside_change: @is_stale = true)

// This tab's save, which can differ from the stored one until it's written there.
var own_save = @stored.found else Save(Random.below(1_000_000))
pub var factory: Game = @own_save.replay()

// Another tab has played since this one loaded, so a move from here would overwrite its game.
pub var is_stale = false

pub live is_saved = @stored.found is not none
pub live is_unreadable = @stored.is_unreadable
pub live today = @factory.today()
pub live cash = @factory.cash()
pub live stage = @factory.stage
pub live design = @factory.design
pub live known = Knowledge(@factory)
pub live parts = Map.of(Part.all, part => (part, @known.of_part(part)))
pub live to_come = refunds.by_model(@known, @factory.models.size)

// What's known of the design on the drawing board, which is also that of any model on sale.
pub live evidence = @known.of_design(@design)
pub live by_parts = ByParts(@parts, @design)

// A tab can miss the news of another's save, so it looks for itself before each of its own.
pub fn is_up_to_date() -> Bool {
  @stored.read_again()
  not @is_stale
}

// Plays those of the moves that are allowed, asking after each whether to stop, and then saves.
// This is for the clock. A button calls `ticker.play`.
pub fn play_until(moves: [Move], should_stop: fn() -> Bool) {
  if not is_up_to_date() { return }
  play_unsaved(moves, should_stop)
  @stored.set(@own_save)
}

fn play_unsaved(moves: [Move], should_stop: fn() -> Bool) {
  // Writing out a long game after each move would freeze the page on fast forward.
  claim never uses Storage.set

  for move in moves {
    if @factory.play(move) { @own_save.record(move) }
    if should_stop() { break }
  }
}

fn open(save: Save) {
  @own_save = save
  @factory = save.replay()
  @is_stale = false
}

pub fn catch_up() { open(@stored.found else @own_save) }

pub fn start_over() {
  if not is_up_to_date() { return }
  open(Save(Random.below(1_000_000)))
  @stored.set(@own_save)
}
