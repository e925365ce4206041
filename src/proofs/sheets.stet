// Why reading a row by runs of columns gives each candidate the votes under their own name.
part of sheets

spec fn is_kind_of(column: Column, heading: [u8]) -> Bool {
  (column is :candidate) == is_candidate(heading)
    and (column is :spoiled) == is_for_spoiled(heading)
}

spec fn are_kinds_of(columns: [Column], headings: Row) -> Bool {
  columns.size == headings.size and every at, column in columns { is_kind_of(column, headings[at]) }
}

// The first column after the first `count` runs.
spec fn end_of(runs: [Run], count: Int) -> Int {
  if runs.get(count - 1) is some(run) { run.first + run.size } else { 0 }
}

// The runs follow on from each other, up to column `end`, and only candidates share one.
spec fn reach(runs: [Run], end: Int) -> Bool {
  end_of(runs, runs.size) == end and every at, run in runs {
    run.first == end_of(runs, at)
      and run.first + run.size <= end
      and (run.size == 1 or (run.size > 1 and run.column is :candidate))
  }
}

spec fn covers(runs: [Run], columns: [Column]) -> Bool {
  reach(runs, columns.size) and every run in runs {
    every at in run.first..run.first + run.size { columns[at] == run.column }
  }
}

// Each run is of the kind that its headings say, and spoiled ballots have one column at most.
spec fn fit(runs: [Run], headings: Row) -> Bool {
  reach(runs, headings.size)
    and (every run in runs {
      every at in run.first..run.first + run.size { is_kind_of(run.column, headings[at]) }
    })
    and every j in 0..headings.size {
      every i in 0..j {
        not (is_for_spoiled(headings[i]) and is_for_spoiled(headings[j]))
      }
    }
}

proof fn runs_fit_headings(runs: [Run], columns: [Column], headings: Row) {
  require covers(runs, columns), are_kinds_of(columns, headings)
  require columns.count(column => column is :spoiled) <= 1
  claim fit(runs, headings)
}

proof fn pick_run(is_wanted: [Bool], row: Row, start: Int, end: Int) {
  require 0 <= start <= end <= row.size == is_wanted.size
  decreases end

  spec before = picked(is_wanted, row[..start])
  spec after = picked(is_wanted, row[..end])
  claim if every at in start..end { is_wanted[at] } { after == before + row[start..end] }
  claim if every at in start..end { not is_wanted[at] } { after == before }

  if start < end {
    pick_run(is_wanted, row, start, end - 1)
    prove after
      == picked(is_wanted, row[..end - 1]) + if is_wanted[end - 1] { [row[end - 1]] } else { [] }
  }
}

proof fn picks_as_many(is_wanted: [Bool], row: Row, other: Row) {
  require row.size == other.size
  claim picked(is_wanted, row).size == picked(is_wanted, other).size
}
