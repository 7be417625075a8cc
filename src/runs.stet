// Lists a customer's packages in order, and numbers them.
import ./description { Dimensions, Positive }
import ./packing { Goods, Kind, Measure, Package, count_in, counted_once, litres_in, own_part }

// Identical packages with consecutive numbers. Inner cartons aren't numbered, and have a `first`
// of 0.
pub data Span { kind: Kind, first: Int, count: Positive }

// Returns the number that's marked on one of the packages, counting from 0.
pub fn Span.number(self, at: Int) -> Text {
  match @kind {
    :pallet => "P{@first + at}"
    :carton => "C{@first + at}"
    :pallet_share(_) => "S{@first + at}"
    :inner_carton => ""
  }
}

pub fn Span.numbers(self) -> Text {
  if @count == 1 or @kind is :inner_carton { return @number(0) }
  "{@number(0)}-{@number(@count - 1)}"
}

// The packages inside a run are the runs that follow it at a greater depth. The weights and the
// litres are totals for the run, and `gross` includes all that's inside.
pub data Run {
  span: Span,
  holder: Span?,
  depth: Int,
  tare: Int,
  gross: Int,
  size: Dimensions?,
  litres: Int,
  goods: List<Goods>,
}

// A customer's outer packages are its own pallets, and the cartons that aren't on those. `litres`
// is the space that they all take.
pub data Counts { outer_packages: Int, pallets: Int, cartons: Int, inner_cartons: Int, litres: Int }

pub fn Run.is_outermost(self) -> Bool {
  match @span.kind {
    :pallet => true
    :carton => @holder?.kind != Kind.pallet
    :inner_carton | :pallet_share(_) => false
  }
}

// Returns the runs that are inside the one at `at`, at any depth.
pub fn inside(runs: [Run], at: Size) -> [Run] {
  later = runs[at + 1..]
  later[..later.find_where(run => run.depth <= runs[at].depth) else later.size]
}

pub fn counts(runs: [Run]) -> Counts {
  claim result.pallets == how_many(runs, :pallet) and result.cartons == how_many(runs, :carton)
  claim result.inner_cartons == how_many(runs, :inner_carton) and result.litres == space(runs)

  Counts {
    outer_packages: runs.sum(run => if run.is_outermost() { run.span.count } else { 0 }),
    pallets: count_kind(runs, :pallet),
    cartons: count_kind(runs, :carton),
    inner_cartons: count_kind(runs, :inner_carton),
    litres: runs.sum(run => if run.holder is none { run.litres } else { 0 }),
  }
}

fn count_kind(runs: [Run], kind: Kind) -> Int {
  claim result == how_many(runs, kind)

  runs.sum(run => if run.span.kind == kind { run.span.count } else { 0 })
}

pub spec fn how_many(runs: [Run], kind: Kind) -> Int {
  runs.sum(run => if run.span.kind == kind { run.span.count } else { 0 })
}

// The litres of the runs that are directly in a container.
pub spec fn space(runs: [Run]) -> Int {
  runs.sum(run => if run.holder is none { run.litres } else { 0 })
}

pub spec fn listed(runs: [Run], measure: Measure) -> Int {
  runs.sum(run => own_part(run.goods, run.tare, measure))
}

pub spec fn is_for(run: Run, customer: Int) -> Bool {
  every goods in run.goods { goods.item.customer == customer }
}

spec fn is_numbered(run: Run) -> Bool { run.span.kind is :pallet | :carton }

// Pallets and cartons are each numbered from 1, with no gap. A share of a pallet has its number.
pub spec fn is_one_series(runs: [Run]) -> Bool {
  every at, run in runs {
    match run.span.kind {
      :pallet | :carton => run.span.first == how_many(runs[..at], run.span.kind) + 1
      :pallet_share(first_number) => run.span.first == first_number
      :inner_carton => true
    }
  }
}

// One customer's packages so far. Each customer has its own numbers, so that they say nothing
// about anyone else's cargo.
pub type Numbering { pub readonly runs: List<Run> = [], pallets: Int = 0, cartons: Int = 0 }
  claim @pallets == how_many(@runs, :pallet) and @cartons == how_many(@runs, :carton)
  claim is_one_series(@runs)

pub fn Numbering.new() -> Numbering { Numbering {} }

// No two pallets, and no two cartons, have the same number.
pub proof fn numbers_never_repeat(runs: [Run], earlier: Size, later: Size) {
  require is_one_series(runs), earlier < later < runs.size

  spec a = runs[earlier]
  spec b = runs[later]
  claim if is_numbered(a) and a.span.kind == b.span.kind {
    a.span.first + a.span.count <= b.span.first
  }

  // The later run's first number counts all the packages of the earlier one.
  spec before_b = runs[..later]
  prove before_b == runs[..earlier] + [a] + runs[earlier + 1..later]
}

// Numbers these packages after those that came before, and returns their runs.
pub fn Numbering.add(edit self, packages: [Package]) -> List<Run> {
  claim @runs == old @runs + result
  claim every measure: Measure {
    listed(result, measure) == packages.sum(package => counted_once(package, measure))
  }

  claim every kind: Kind { how_many(result, kind) == count_in(packages, kind) }
  claim space(result) == litres_in(packages)

  claim every run in result {
    any package in packages { is_for(run, package.customer) }
  }

  start = @runs.size
  @add_inside(packages, none, 0)
  copy @runs[start..]
}

fn Numbering.add_inside(edit self, packages: [Package], holder: Span?, depth: Int) {
  claim @runs.size >= (old @runs).size and @runs[..(old @runs).size] == old @runs
  claim every measure: Measure {
    listed(@runs, measure)
      == listed(old @runs, measure) + packages.sum(package => counted_once(package, measure))
  }

  claim every kind: Kind {
    how_many(@runs, kind) == how_many(old @runs, kind) + count_in(packages, kind)
  }

  claim space(@runs) == space(old @runs) + if holder is none { litres_in(packages) } else { 0 }
  claim every i in (old @runs).size..@runs.size {
    any package in packages { is_for(@runs[i], package.customer) }
  }

  for at, package in packages {
    invariant every measure: Measure {
      listed(@runs, measure)
        == listed(old @runs, measure) + packages[..at].sum(done => counted_once(done, measure))
    }

    invariant every kind: Kind {
      how_many(@runs, kind) == how_many(old @runs, kind) + count_in(packages[..at], kind)
    }

    invariant space(@runs)
      == space(old @runs) + if holder is none { litres_in(packages[..at]) } else { 0 }

    span = @add_run(package, holder, depth)
    @add_inside(package.packages, span, depth + 1)
  }
}

fn Numbering.add_run(edit self, package: Package, holder: Span?, depth: Int) -> Span {
  claim @runs.size == (old @runs).size + 1 and @runs[..(old @runs).size] == old @runs
  claim every measure: Measure {
    listed(@runs, measure)
      == listed(old @runs, measure) + own_part(package.goods, package.tare, measure)
  }

  claim every other: Kind {
    how_many(@runs, other)
      == how_many(old @runs, other) + if package.kind == other { package.count } else { 0 }
  }

  claim space(@runs) == space(old @runs) + if holder is none { package.litres } else { 0 }
  claim is_for(@runs[(old @runs).size], package.customer)

  Package { kind, count, tare, size, litres, goods, .. } = package
  first = match kind {
    :pallet => @pallets + 1
    :carton => @cartons + 1
    :inner_carton => 0
    :pallet_share(first_number) => first_number
  }

  span = Span { kind, first, count }
  @runs.push(Run { span, holder, depth, tare, gross: package.gross(), size, litres, goods })
  if kind is :pallet { @pallets += count }
  if kind is :carton { @cartons += count }
  span
}
