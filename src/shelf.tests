// Thins saves that are kept in memory, by the steps of a real run, for the tests of the ledger.
import ./history { Save }
import ./ledger { Ledger }
import ./names { Stamp }
import ./plan
import ./ranking { Reason }
import ./samples { at_minute, save_at, usual }
import ./survey { Survey }
import ./sweep

// Saves by their minutes, and their ledger. A save that isn't in `names` is named for its minute.
pub data Shelf {
  saves: Map<Int, Text> = Map(),
  names: Map<Int, Text> = Map(),
  ledger: Ledger = Ledger {},
}

fn Shelf.name_at(self, minute: Int) -> Text { @names.get(minute) else "{minute}" }

// Returns the survivors' reasons, by their minutes.
pub fn Shelf.thin(edit self, allowance: Int) -> Map<Int, Reason> {
  @thin_reading(name => names.parse(name, true), allowance)
}

// The same, for a version that reads names by other rules.
pub fn Shelf.thin_reading(edit self, parse: fn(Str) -> Stamp?, allowance: Int) -> Map<Int, Reason> {
  surveys = @surveys(parse)
  decided = plan.decide(surveys.map(found => found.history), usual, at_minute(1_000_000), allowance)
  doomed = Set.of(decided.doomed.map(ranked => ranked.save.name))
  sweep.record_as_deleted(edit @ledger, surveys, doomed)
  @ledger = ledger.decode(@ledger.encode()) else panic("a ledger reads back")

  reasons = Map.of(decided.kept, ranked => (ranked.save.taken.seconds() / 60, ranked.reason))
  @saves.retain((minute, _) => reasons.has(minute))
  reasons
}

fn Shelf.surveys(self, parse: fn(Str) -> Stamp?) -> List<Survey> {
  var pieces = Map<names.Piece, List<(Save, Text)>>()
  for minute, text in @saves {
    name = @name_at(minute)
    stamp = parse(name) else panic("a shelf has only saves")
    save = Save { ..save_at(minute, text), name, order: stamp.order }
    pieces.get_or_insert(stamp.piece, []).push((save, text))
  }

  pieces.map((piece, saves) => survey.of_texts(@ledger, piece, saves))
}
