// Which fields an index is on.
import ./orders { Field }

// One to three different fields. Their order matters.
pub data Fields { first: Field, second: Field?, third: Field? }
  where second != first
    and (third is none or (second is not none and third != first and third != second))

pub fn Fields.new(first: Field, second: Field? = none, third: Field? = none) -> Fields {
  Fields { first, second, third }
}

// Returns none unless the list has one to three fields, and none of them twice.
fn from_list(listed: [Field]) -> Fields? {
  match listed {
    [first] => Fields(first)
    [first, second] if first != second => Fields(first, second)
    [first, second, third] if first != second and third != first and third != second =>
      Fields(first, second, third)
    else => none
  }
}

pub fn Fields.list(self) -> List<Field> {
  [some(@first), @second, @third].filter_map(field => field)
}

pub fn Fields.size(self) -> Size {
  if @second is none { 1 } else if @third is none { 2 } else { 3 }
}

// Returns the fields after the first, if there are any.
pub fn Fields.rest(self) -> Fields? { Fields(try @second, @third) }

pub Fields is Shown {
  fn text(self) -> Text { @list().map(field => field.name).join(",") }
}

pub Fields is FromText {
  misfit = "must be one to three of tram, defect, status, mechanic and note, as in tram,status"

  fn read(text: Str) -> Fields? {
    var listed = List<Field>()
    for name in text.split(',') { listed.push(try Field.from_name(name)) }
    from_list(listed)
  }
}

// A field counts from 1 here, so that having none comes first.
fn digit(field: Field?) -> Size {
  if field is some(present) { present.code + 1 } else { 0 }
}

// Indexes are listed in the order of this number, which compares their fields in turn.
pub fn Fields.rank(self) -> Size { 100 * digit(@first) + 10 * digit(@second) + digit(@third) }

// This is saved in the index's keys, so it can't change. A single field has its own code, and the
// hundreds are left free for records.stet.
pub fn Fields.code(self) -> Size { @first.code + 1000 * digit(@second) + 10_000 * digit(@third) }

pub fn from_code(code: Int) -> Fields? {
  claim if result is some(found) { found.code() == code }

  digits = [code % 1000 + 1, code / 1000 % 10, code / 10_000]
  found = try from_list(
    digits.filter_map(wanted => Field.all.first_where(field => digit(field) == wanted))
  )
  if found.code() == code { found } else { none }
}
