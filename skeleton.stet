// Rows and columns chosen together, so that the cells where they cross stand for the whole table.

import ./mending
import ./outcome { Outcome }
import ./picking
import ./preview
import ./request { Request }
import ./roles {
  Role, count_chosen, counts_chosen, keeps_limits, keeps_required, spares, spares_are_not_chosen,
  with_all_picked, with_picked,
}
import ./rules
import ./search { Search }
import ./selection { Selection }
import ./spanning
import ./tables { Table }
import ./vectors

pub type Skeleton {
  pub readonly columns: Selection,

  // The rows that rebuild the chosen columns. Their errors are measured on those columns alone.
  pub readonly rows: Selection,

  // The original cells, with one list for each chosen row and one value for each chosen column.
  pub readonly core: List<List<F64>>,

  // For every column of the table, the root mean square of how far `rebuild` is from it.
  pub readonly errors: List<F64>,
}
  claim fits(@core, @columns, @rows) and @errors.size == @columns.total

spec fn fits(core: [List<F64>], columns: Selection, rows: Selection) -> Bool {
  core.size == rows.chosen.size and every row in core { row.size == columns.chosen.size }
}

// The core holds the table's own cells, and each error is that of what `rebuild` returns.
internal spec fn Skeleton.is_measured_on(self, readings: Table) -> Bool {
  @columns.total == readings.columns.size
    and @rows.total == readings.row_count
    and (every i, row in @rows.chosen {
      every j, column in @columns.chosen { identical(@core[i][j], readings.columns[column][row]) }
    })
    and every column, original in readings.columns {
      identical(@errors[column], column_error(@rebuild(), column, original))
    }
}

// All that's promised of any skeleton's rows, core and errors.
spec fn Skeleton.is_sound(self, readings: Table, max_weight: F64, row_roles: [Role]) -> Bool {
  @is_measured_on(readings)
    and @rows.is_measured_on(readings.with_only(@columns.chosen).transposed())
    and rules.no_copy_misses(@rows, readings.with_only(@columns.chosen).transposed(), 0.0)
    and rules.follows(@rows, row_roles, max_weight)
}

// All that's promised of any answer.
spec fn answers(
  outcome: Outcome<Skeleton>,
  readings: Table,
  request: Request,
  row_roles: [Role],
) -> Bool {
  :met(found) | :shortfall(found) | :capped(found) = outcome
  rules.is_sound(found.columns, readings, request)
    and rules.no_copy_misses(found.columns, readings, request.tolerance)
    and found.is_sound(readings, request.max_weight, row_roles)
    and (outcome is :met(_)) == found.meets(request.tolerance)
    and match outcome {
      :met(_) => rules.meets(found.columns, request.tolerance)
        or rules.has_run_out(found.columns, request.barred)
        or not rules.is_within_cap(found.columns.total, request)
      :shortfall(_) => rules.has_run_out(found.columns, request.barred)
        and (not rules.meets(found.columns, request.tolerance)
          or rules.uses_up(found.rows, row_roles))
      :capped(_) => not rules.has_run_out(found.columns, request.barred)
        and not rules.is_within_cap(found.columns.total, request)
    }
}

internal fn choose(
  readings: Table,
  request: Request,
  column_roles: [Role],
  row_roles: [Role],
) -> Outcome<Skeleton> {
  proved require rules.is_asked(readings, request, column_roles) and request.decimals is none
  proved require row_roles.size == readings.row_count

  claim answers(result, readings, request, row_roles)

  // If the columns that I'd get alone meet the tolerance with their few rows, they're the answer.
  claim if picking.choose(readings, request, column_roles).outcome is :met(alone)
      and Skeleton.with_few_rows(readings, alone, request, row_roles).meets(request.tolerance) {
    result is :met(found)
      and identical(found, Skeleton.with_few_rows(readings, alone, request, row_roles))
  }

  claim if picking.choose(readings, request, column_roles).outcome is :shortfall(alone) {
    result is :met(found) | :shortfall(found)
      and mending.is_mended_from(found.columns, alone, readings)
  }

  // Each attempt is on the caller's own table and limits, but for the cap.
  claim before attempt(given, tried, _, _) {
    identical(given, readings) and identical(Request { ..tried, cap: request.cap }, request)
  }

  spec most = request.most(column_roles.size)
  var asked = copy request
  loop {
    invariant identical(asked, request)
      or (attempt(readings, request, column_roles, row_roles) is none
        and asked.cap is some(cap)
        and identical(asked, request.with_cap(cap))
        and count_chosen(column_roles) <= cap < most < column_roles.size)
    decreases asked.most(column_roles.size)

    if attempt(readings, asked, column_roles, row_roles) is some(outcome) { return outcome }
    asked.cap = asked.most(column_roles.size) - 1
  }
}

// Returns none if a swap after a further column would keep both its columns, and the cap has no
// room for that.
fn attempt(
  readings: Table,
  request: Request,
  column_roles: [Role],
  row_roles: [Role],
) -> Outcome<Skeleton>? {
  proved require rules.is_asked(readings, request, column_roles) and request.decimals is none
  proved require row_roles.size == readings.row_count

  claim if result is some(outcome) {
    answers(outcome, readings, request, row_roles)
  } else {
    count_chosen(column_roles) < request.most(column_roles.size) < column_roles.size
  }

  claim if picking.choose(readings, request, column_roles).outcome is :met(alone)
      and Skeleton.with_few_rows(readings, alone, request, row_roles).meets(request.tolerance) {
    result is some(:met(found))
      and identical(found, Skeleton.with_few_rows(readings, alone, request, row_roles))
  }

  claim if picking.choose(readings, request, column_roles).outcome is :shortfall(alone) {
    result is some(:met(found) | :shortfall(found))
      and mending.is_mended_from(found.columns, alone, readings)
  }

  // No column is picked once a measured skeleton will do.
  claim before preview.pick_further(_, _, _, _, _) {
    last Skeleton.with_few_rows returned tried
      and not (tried.meets(request.tolerance) and rules.meets(tried.columns, request.tolerance))
  }

  alone = match picking.choose(readings, request, column_roles).outcome {
    :met(columns) => columns

    // No column is left to pick, and no rows can make up for that.
    :shortfall(columns) =>
      return Skeleton.span(readings, columns, request, row_roles).outcome(request.tolerance)
    :capped(columns) => return Skeleton.at_cap(readings, columns, request, row_roles)
  }

  var found = Skeleton.with_few_rows(readings, alone, request, row_roles)
  if found.meets(request.tolerance) { return :met(found) }

  // Either a barred row is out of the others' reach, or the tolerance has no room for rounding.
  var further = Search.new(
    readings,
    with_picked(column_roles, alone.chosen),
    :within(request.tolerance),
    request.cap,
  )
  proof counts_chosen(further.roles, alone.chosen)
  proof keeps_required(column_roles, further.roles)
  while further.roles.has(:spare) {
    invariant keeps_limits(column_roles, further.roles)
    invariant last Skeleton.with_few_rows returned tried and identical(tried, found)
    invariant not (found.meets(request.tolerance) and rules.meets(found.columns, request.tolerance))
    invariant rules.is_sound(found.columns, readings, request)
    invariant rules.no_copy_misses(found.columns, readings, request.tolerance)
    invariant further.roles.has(:spare) == not rules.has_run_out(found.columns, request.barred)
    invariant further.cap == request.most(column_roles.size) and further.room() >= 0
    invariant count_chosen(further.roles) >= count_chosen(column_roles)
    decreases spares(further.roles)

    proof spares_are_not_chosen(further.roles)
    if further.room() == 0 {
      return Skeleton.at_cap(readings, found.columns, request, row_roles)
    }

    // Measuring whenever the further columns have doubled limits the harm of a preview that's
    // wrong.
    so_far = found.columns.chosen.size - alone.chosen.size
    preview.pick_further(edit further, row_roles, found.errors, request.tolerance, so_far)
    columns = spanning.settle(edit further, request.max_weight)
    if further.room() < 0 { return none }
    proof keeps_required(column_roles, further.roles)
    prove rules.is_sound(columns, readings, request)

    found = Skeleton.with_few_rows(readings, columns, request, row_roles)
    if found.meets(request.tolerance) and found.columns.unmet(request.tolerance).is_empty() {
      return :met(found)
    }
  }

  // Further columns didn't do. With every row, the first ones may be enough after all.
  every_row = with_all_picked(row_roles)
  tall = Skeleton.span(readings, alone, request, every_row)
  if tall.meets(request.tolerance) { return :met(tall) }

  whole = Skeleton.span(readings, found.columns, request, every_row)
  prove rules.is_sound(whole.columns, readings, request)
  prove whole.is_sound(readings, request.max_weight, row_roles)
  whole.outcome(request.tolerance)
}

// Picks rows that span these columns. Those add nothing to the errors but rounding, unless a barred
// row is out of their reach.
fn Skeleton.span(readings: Table, columns: Selection, request: Request, roles: [Role]) -> Skeleton {
  proved require columns.total == readings.columns.size and roles.size == readings.row_count
  proved require request.max_weight > 1.0

  claim mending.is_mended_from(result.columns, columns, readings)
  claim result.is_sound(readings, request.max_weight, roles)
  claim roles.has(:spare) or rules.uses_up(result.rows, roles)

  strip = readings.with_only(columns.chosen).transposed()
  rows = spanning.span(strip, request.max_weight, roles.list())
  var found = Skeleton.measure(readings, columns, rows)

  // The rows' rounding comes on top of a copy's own, so it can miss here though it doesn't among
  // the columns. Once it's mended, its error is that of the chosen column.
  if not mending.mend(edit found.columns, readings, found.errors, request.tolerance) {
    return found
  }

  Skeleton.measure(readings, found.columns, found.rows)
}

fn Skeleton.with_few_rows(
  readings: Table,
  columns: Selection,
  request: Request,
  roles: [Role],
) -> Skeleton {
  proved require columns.total == readings.columns.size and roles.size == readings.row_count
  proved require request.max_weight > 1.0

  claim mending.is_mended_from(result.columns, columns, readings)
  claim result.is_sound(readings, request.max_weight, roles)

  few = Skeleton.span(readings, columns, request, roles)
  if few.meets(request.tolerance) { return few }

  // If the few are nearly dependent, as required ones may be, their weights magnify the rounding.
  basis = spanning.steady_basis(readings.with_only(columns.chosen).transposed(), roles)
  Skeleton.span(readings, columns, request, with_picked(roles, basis))
}

// The answer when the cap has stopped the picking. No more rows are taken to make up for that.
fn Skeleton.at_cap(
  readings: Table,
  columns: Selection,
  request: Request,
  roles: [Role],
) -> Outcome<Skeleton> {
  proved require columns.total == readings.columns.size and roles.size == readings.row_count
  proved require request.max_weight > 1.0

  claim result is :met(found) | :capped(found)
    and identical(found, Skeleton.span(readings, columns, request, roles))
    and (result is :met(_)) == found.meets(request.tolerance)

  few = Skeleton.span(readings, columns, request, roles)
  if few.meets(request.tolerance) { :met(few) } else { :capped(few) }
}

fn Skeleton.measure(readings: Table, take columns: Selection, take rows: Selection) -> Skeleton {
  proved require columns.total == readings.columns.size and rows.total == readings.row_count

  claim result.is_measured_on(readings)

  core = rows.chosen.map(row => columns.chosen.map(column => readings.columns[column][row]))
  rebuilt = expand(columns, rows, core)
  errors = List.filled_by(readings.columns.size, column => {
    column_error(rebuilt, column, readings.columns[column])
  })

  Skeleton { columns, rows, core, errors }
}

fn column_error(rebuilt: [List<F64>], column: Int, original: [F64]) -> F64 {
  vectors.root_mean_square(
    List.filled_by(original.size, row => rebuilt[row][column] - original[row])
  )
}

fn Skeleton.meets(self, tolerance: F64) -> Bool { @errors.all(error => error <= tolerance) }

fn Skeleton.outcome(take self, tolerance: F64) -> Outcome<Skeleton> {
  if @meets(tolerance) { :met(self) } else { :shortfall(self) }
}

// Returns the whole table as it's rebuilt from the core, with one list for each row.
pub fn Skeleton.rebuild(self) -> List<List<F64>> {
  claim never panics
  claim result.size == @rows.total and every row in result { row.size == @columns.total }

  // The core comes back exactly.
  claim every i, row in @rows.chosen {
    every j, column in @columns.chosen { identical(result[row][column], @core[i][j]) }
  }

  expand(@columns, @rows, @core)
}

fn expand(columns: Selection, rows: Selection, core: [List<F64>]) -> List<List<F64>> {
  strip = List.filled_by(columns.chosen.size, at => rows.expand(core.map(row => row[at])))
  List.filled_by(rows.total, row => columns.expand(strip.map(column => column[row])))
}
