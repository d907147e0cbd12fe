// Pairs each case with the two systems' answers to it, by its id.
import ./cells { Cell }
import ./choices { Choices }
import ./refusals { BadInput }
import ./sheets { Row, Sheet }

// A system's answer has a cell for each compared field, and is none if the system gave no row.
pub data Pair { id: Text, inputs: List<Cell>, before: List<Cell>?, after: List<Cell>? }

// `fields` has the results that are compared, and `uncompared` has the rest.
pub data Pairing {
  inputs: List<Text>,
  fields: List<Text>,
  uncompared: List<Text>,
  pairs: List<Pair>,
}

// The cells are what the row has under these columns, in this order.
spec fn are_read_from(
  cells: [Cell],
  sheet: Sheet,
  row: Row,
  columns: [Text],
  chosen: Choices,
) -> Bool {
  cells.size == columns.size and every at, column in columns {
    if chosen.text.has(column) {
      cells[at].is_literally(sheet.entry(row, column))
    } else {
      cells[at].is_read_from(sheet.entry(row, column), chosen.format)
    }
  }
}

// Each row has an id of its own.
spec fn is_keyed(sheet: Sheet, id_column: Str) -> Bool {
  sheet.columns.has(id_column)
    and (every row in sheet.rows { not sheet.entry(row, id_column).is_empty() })
    and every at, row in sheet.rows {
      every earlier in 0..at {
        sheet.entry(sheet.rows[earlier], id_column) != sheet.entry(row, id_column)
      }
    }
}

// The answer is read from the row that has this id, and is none just if no row has.
spec fn is_answer(
  answer: read List<Cell>?,
  sheet: Sheet,
  id_column: Str,
  id: Str,
  fields: [Text],
  chosen: Choices,
) -> Bool {
  if answer is some(cells) {
    any row in sheet.rows {
      sheet.entry(row, id_column) == id and are_read_from(cells, sheet, row, fields, chosen)
    }
  } else {
    every row in sheet.rows { sheet.entry(row, id_column) != id }
  }
}

spec fn is_wanted(sheet: Sheet, column: Text, id_column: Str, ignored: [Text]) -> Bool {
  sheet.columns.has(column) and column != id_column and not ignored.has(column)
}

// Each of the system's rows is the only one for one of the cases.
spec fn answers_cases(system: Sheet, cases: Sheet, id_column: Str) -> Bool {
  is_keyed(system, id_column) and every row in system.rows {
    any case in cases.rows { cases.entry(case, id_column) == system.entry(row, id_column) }
  }
}

// Each column that the user chose is in a file where it could apply.
spec fn names_known_columns(chosen: Choices, cases: Sheet, before: Sheet, after: Sheet) -> Bool {
  (every column in chosen.ignored_inputs { cases.columns.has(column) })
    and every column in chosen.ignored + chosen.text {
      cases.columns.has(column) or before.columns.has(column) or after.columns.has(column)
    }
}

// Given sound choices, the files are refused just when this is false.
spec fn can_pair(
  cases: Sheet,
  before: Sheet,
  after: Sheet,
  id_column: Str,
  ignored: [Text],
) -> Bool {
  cases.rows.size > 0
    and is_keyed(cases, id_column)
    and answers_cases(before, cases, id_column)
    and answers_cases(after, cases, id_column)
    and (any column in before.columns { is_wanted(before, column, id_column, ignored) })
    and (every column in before.columns + after.columns {
      is_wanted(before, column, id_column, ignored) == is_wanted(after, column, id_column, ignored)
    })
}

pub fn pair(cases: Sheet, before: Sheet, after: Sheet, chosen: Choices) -> Pairing {
  spec ids = chosen.key else cases.columns.first() else ""
  claim succeeds
    == (names_known_columns(chosen, cases, before, after)
      and can_pair(cases, before, after, ids, chosen.ignored))

  // Each case appears once, in the file's order, with its own inputs and the answers to its own id.
  claim if succeeds { result.pairs.size == cases.rows.size }
  claim if succeeds { result.pairs.all_distinct(each => each.id) }
  claim if succeeds {
    every at, each in result.pairs {
      each.id == cases.entry(cases.rows[at], ids)
        and are_read_from(each.inputs, cases, cases.rows[at], result.inputs, chosen)
    }
  }

  claim if succeeds {
    every each in result.pairs {
      is_answer(each.before, before, ids, each.id, result.fields, chosen)
        and is_answer(each.after, after, ids, each.id, result.fields, chosen)
    }
  }

  // Two results in a column of text have the same value just if they're written the same.
  claim if succeeds {
    every each in result.pairs {
      if each.before is some(was) and each.after is some(now) {
        every at, field in result.fields {
          if chosen.text.has(field) {
            (was[at].value == now[at].value) == (was[at].text == now[at].text)
          }
        }
      }
    }
  }

  // No column goes uncompared unless it's the id or is ignored, and none is compared twice.
  claim if succeeds {
    every column: Text {
      result.inputs.has(column)
          == is_wanted(cases, column, ids, chosen.ignored + chosen.ignored_inputs)
        and result.fields.has(column) == is_wanted(before, column, ids, chosen.ignored)
        and result.fields.has(column) == is_wanted(after, column, ids, chosen.ignored)
    }
  }

  claim if succeeds { result.fields.all_distinct(field => field) }

  // Each result that either system gives is compared or else named, and nothing else is named.
  claim if succeeds {
    every column: Text {
      result.uncompared.has(column)
        == ((before.columns.has(column) or after.columns.has(column))
          and column != ids
          and not result.fields.has(column))
    }
  }

  claim if succeeds { result.uncompared.all_distinct(column => column) }

  id_column = chosen.key else cases.columns.first() else fail cases.error("the file is empty")
  check_choices(chosen, cases, before, after)
  inputs = wanted_columns(cases, id_column, chosen.ignored + chosen.ignored_inputs)
  fields = result_fields(before, after, id_column, chosen.ignored)
  uncompared = ignored_results(before, after, id_column, chosen.ignored)
  inputs_by_id = cells_by_id(cases, id_column, inputs, chosen, none)
  if inputs_by_id.is_empty() { fail cases.error("there are no cases") }
  old_answers = cells_by_id(before, id_column, fields, chosen, inputs_by_id)
  new_answers = cells_by_id(after, id_column, fields, chosen, inputs_by_id)
  if fields.is_empty() { fail before.error("there are no result fields to compare") }

  pairs = inputs_by_id.map((id, cells) => {
    Pair { id, inputs: cells, before: old_answers.get(id), after: new_answers.get(id) }
  })

  Pairing { inputs, fields, uncompared, pairs }
}

fn check_choices(chosen: Choices, cases: Sheet, before: Sheet, after: Sheet) {
  claim succeeds == names_known_columns(chosen, cases, before, after)

  anywhere = cases.columns + before.columns + after.columns
  check_known(chosen.ignored, anywhere, "--ignore: no file has a column")
  check_known(chosen.text, anywhere, "--text: no file has a column")
  check_known(chosen.ignored_inputs, cases.columns, "--ignore-input: {cases.name} has no column")
}

fn check_known(columns: [Text], known: [Text], complaint: Str) {
  if columns.first_where(column => not known.has(column)) is some(unknown) {
    fail BadInput { message: "{complaint} \"{unknown}\"" }
  }
}

fn wanted_columns(sheet: Sheet, id_column: Str, ignored: [Text]) -> List<Text> {
  sheet.columns.filter(column => column != id_column and not ignored.has(column))
}

// Returns the columns that either system has, once each.
fn result_fields(before: Sheet, after: Sheet, id_column: Str, ignored: [Text]) -> List<Text> {
  claim result.all_distinct(field => field)
  claim every column: Text {
    result.has(column)
      == (is_wanted(before, column, id_column, ignored)
        or is_wanted(after, column, id_column, ignored))
  }

  old_fields = wanted_columns(before, id_column, ignored)
  Set.of(old_fields + wanted_columns(after, id_column, ignored)).keys()
}

// Returns them once each, in the order of `ignored`.
fn ignored_results(before: Sheet, after: Sheet, id_column: Str, ignored: [Text]) -> List<Text> {
  results = ignored.filter(column => {
    column != id_column and (before.columns.has(column) or after.columns.has(column))
  })

  Set.of(results).keys()
}

type CellsById = Map<Text, List<Cell>>

// Returns each row's cells in the order of `columns`. A result has to be for one of the `cases`.
fn cells_by_id(
  sheet: Sheet,
  id_column: Str,
  columns: [Text],
  chosen: Choices,
  cases: read CellsById?,
) -> CellsById {
  claim succeeds
    == (is_keyed(sheet, id_column)
      and (every column in columns { sheet.columns.has(column) })
      and every row in sheet.rows {
        if cases is some(known) { known.has(sheet.entry(row, id_column)) }
      })

  claim if succeeds { result.size == sheet.rows.size }
  claim if succeeds {
    every at, row in sheet.rows {
      result.entry_list()[at].key == sheet.entry(row, id_column)
        and are_read_from(result.entry_list()[at].value, sheet, row, columns, chosen)
    }
  }

  id_position = sheet.position(id_column)
  positions = columns.map(column => sheet.position(column))
  var found = CellsById()
  for at, row in sheet.rows {
    invariant found.size == at
    invariant every done in 0..at {
      found.entry_list()[done].key == sheet.entry(sheet.rows[done], id_column)
        and are_read_from(found.entry_list()[done].value, sheet, sheet.rows[done], columns, chosen)
    }

    id = row.cells[id_position].trim()
    prove id == sheet.entry(row, id_column)
    if id.is_empty() { fail sheet.error_at(row, "the case has no id") }
    if found.has(id) { fail sheet.error_at(row, "case \"{id}\" appears twice") }
    if cases is some(known) and not known.has(id) {
      fail sheet.error_at(row, "\"{id}\" isn't one of the cases")
    }

    cells =
      List.filled_by(columns.size, nth => chosen.cell(columns[nth], row.cells[positions[nth]]))
    prove are_read_from(cells, sheet, row, columns, chosen)
    found[id] = cells
  }

  found
}
