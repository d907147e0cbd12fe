// Pairs each case with the two systems' answers to it, by its id.
import ./cells { Cell }
import ./sheets { BadInput, Sheet }

// A system's answer has a cell for each compared field, and is none if the system gave no row.
pub data Pair { id: Text, inputs: List<Cell>, before: List<Cell>?, after: List<Cell>? }

pub data Pairing { inputs: List<Text>, fields: List<Text>, pairs: List<Pair> }

// `key` names the column of ids. It defaults to the first column of the cases.
pub fn pair(cases: Sheet, before: Sheet, after: Sheet, key: Text?, ignored: [Text]) -> Pairing {
  id_column = key else cases.columns.first() else fail cases.error("the file is empty")
  for column in ignored {
    if not (cases.columns.has(column) or before.columns.has(column) or after.columns.has(column)) {
      fail BadInput { message: "--ignore: no file has a column \"{column}\"" }
    }
  }

  inputs = wanted_columns(cases, id_column, ignored)
  var fields = wanted_columns(before, id_column, ignored)
  for field in wanted_columns(after, id_column, ignored) { fields.push_unique(field) }

  inputs_by_id = cells_by_id(cases, id_column, inputs, none)
  if inputs_by_id.is_empty() { fail cases.error("there are no cases") }
  old_answers = cells_by_id(before, id_column, fields, inputs_by_id)
  new_answers = cells_by_id(after, id_column, fields, inputs_by_id)
  if fields.is_empty() { fail before.error("there are no result fields to compare") }

  pairs = inputs_by_id.map((id, cells) => {
    Pair { id, inputs: cells, before: old_answers.get(id), after: new_answers.get(id) }
  })

  Pairing { inputs, fields, pairs }
}

fn wanted_columns(sheet: Sheet, id_column: Str, ignored: [Text]) -> List<Text> {
  sheet.columns.filter(column => column != id_column and not ignored.has(column))
}

type CellsById = Map<Text, List<Cell>>

// Returns each row's cells in the order of `columns`. A result has to be for one of the `cases`.
fn cells_by_id(sheet: Sheet, id_column: Str, columns: [Text], cases: read CellsById?) -> CellsById {
  id_position = sheet.position(id_column)
  positions = columns.map(column => sheet.position(column))
  var found = CellsById()
  for row in sheet.rows {
    id = row.cells[id_position].trim()
    if id.is_empty() { fail sheet.error_at(row, "the case has no id") }
    if found.has(id) { fail sheet.error_at(row, "case \"{id}\" appears twice") }
    if cases is some(known) and not known.has(id) {
      fail sheet.error_at(row, "\"{id}\" isn't one of the cases")
    }

    found[id] = positions.map(position => Cell(row.cells[position]))
  }

  found
}
