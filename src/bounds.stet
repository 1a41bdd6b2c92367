// The user's bounds on the exponent and the offset.

// A negative exponent would rise with rank, and an offset of -1 or less has no curve at rank 1.
pub type Exponent = F64 where 0.0 <= it <= F64.max_value(), "has to be 0 or more"
pub type Offset = F64 where -1.0 < it <= F64.max_value(), "has to be more than -1"

pub data Range { low: F64, high: F64 } where -1.0 < low <= high <= F64.max_value()
pub data Bounds { exponent: Range, offset: Range } where exponent.low >= 0.0

// Where an estimate lies in its range. A parameter is fixed if its two bounds are equal.
pub type Landing = inside | on_lower | on_upper | fixed

pub fn Range.has(self, value: F64) -> Bool { @low <= value <= @high }

pub fn Range.is_fixed(self) -> Bool { @low == @high }

const lifted_bound = 1e9

fn Range.lifted(self) -> Range { Range { low: @low, high: max(@high, lifted_bound) } }

// Raises each upper bound to a billion if it's lower, and keeps the lower bounds.
pub fn Bounds.lifted(self) -> Bounds {
  claim result.exponent.low == @exponent.low and result.offset.low == @offset.low
  claim result.exponent.high == if @exponent.high < 1e9 { 1e9 } else { @exponent.high }
  claim result.offset.high == if @offset.high < 1e9 { 1e9 } else { @offset.high }

  Bounds { exponent: @exponent.lifted(), offset: @offset.lifted() }
}

pub fn Range.landing(self, value: F64) -> Landing {
  require @has(value)

  claim (result == :inside) == (@low < value < @high)
  claim (result == :on_lower) == (value == @low and value < @high)
  claim (result == :on_upper) == (value == @high and value > @low)

  if @is_fixed() { return :fixed }
  if value == @low { return :on_lower }
  if value == @high { return :on_upper }
  :inside
}

// True if either value is on a bound, unless that parameter is fixed.
pub fn Bounds.are_touched_by(self, exponent: F64, offset: F64) -> Bool {
  @exponent.landing(exponent) is :on_lower | :on_upper
    or @offset.landing(offset) is :on_lower | :on_upper
}

// A search can miss by about this much through rounding, as a fraction of 1 + the value.
const search_error = 1e-9

// Moves a value onto the nearer bound if only rounding keeps it off, so that it gets flagged.
pub fn Range.snap(self, value: F64) -> F64 {
  claim if @has(value) { @has(result) }

  nearer = if value - @low <= @high - value { @low } else { @high }
  if (value - nearer).abs() <= search_error * (1.0 + nearer) { nearer } else { value }
}

// Returns the values that snap onto each bound, unless the parameter is fixed.
fn Range.rims(self) -> List<Range> {
  if @is_fixed() { return [] }
  [
    Range { low: @low, high: min(@low + search_error * (1.0 + @low), @high) },
    Range { low: max(@high - search_error * (1.0 + @high), @low), high: @high },
  ]
}

// Returns a thin strip along each bound of a free parameter. Their pairs count as on a bound.
pub fn Bounds.rims(self) -> List<Bounds> {
  @exponent.rims().map(exponent => Bounds { ..self, exponent })
    + @offset.rims().map(offset => Bounds { ..self, offset })
}
