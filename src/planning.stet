// Chooses the index that a search reads.
import ./conditions { Condition, required_start, required_value }
import ./fields { Fields }
import ./records { Index }

// How far a search's conditions narrow an index down. Its first `run` fields each have an `=`
// condition, and `has_start` says whether the next has a `^=`.
data Fit { run: Size, has_start: Bool }

fn fit_of(fields: Fields, wanted: [Condition]) -> Fit {
  for run, field in fields.list() {
    if required_value(wanted, field) is none {
      return Fit { run, has_start: required_start(wanted, field) is not none }
    }
  }

  Fit { run: fields.size(), has_start: false }
}

fn is_usable(index: Index, wanted: [Condition]) -> Bool {
  index.progress is :ready
    and wanted.any(
      condition => condition.field == index.fields.first and condition.operator is not :differs
    )
}

// The least of these is the best.
fn preference(fields: Fields, wanted: [Condition]) -> (Int, Bool, Size, Size) {
  fit = fit_of(fields, wanted)
  (-fit.run, not fit.has_start, fields.size(), fields.rank())
}

// Returns none if the search has to read the table.
pub fn choose(indexes: [Index], wanted: [Condition]) -> Fields? {
  claim if result is some(chosen) {
    any index in indexes { index.fields == chosen and index.progress is :ready }
  }

  usable = indexes.filter(index => is_usable(index, wanted))
  usable.min_by(index => preference(index.fields, wanted))?.fields
}
