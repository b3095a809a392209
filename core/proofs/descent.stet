// What the check knows of a pad, part of the way through its columns.

part of descent

spec fn is_done(column: Column, in_map: Region, next: Column) -> Bool {
  in_map.has(column.at(1)) and column.at(1).is_before(next.at(1))
}

spec fn Pad.is_summed(
  self,
  in_map: Region,
  next: Column,
  is_unsurveyed: Bool,
  lowest: Int,
  highest: Int,
) -> Bool {
  (if is_unsurveyed { @finds(:unsurveyed) } else { @is_within(in_map) })
    and (lowest == Int.max_value() or @reaches(lowest))
    and (highest == 0 or @reaches(highest))
    and every column: Column {
      if is_done(column, in_map, next) {
        kind = @found.kind_under(column, @top)
        kind != :obstacle and (is_unsurveyed or @found.has_ground(column, @top, lowest, highest))
      }
    }
}

spec fn Pad.is_topped(self, in_map: Region, next: Column, highest: Int) -> Bool {
  (highest == 0 or @reaches(highest)) and every column: Column {
    if is_done(column, in_map, next) and @has(column) { @found.surface_of(column, @top) <= highest }
  }
}

spec fn Pad.is_within(self, region: Region) -> Bool {
  region.has(@first.at(1)) and region.has(@last.at(1))
}

proof fn Pad.outside_is_unsurveyed(self, in_map: Region) {
  require @first.x <= @last.x, @first.y <= @last.y
  require every column: Column {
    in_map.has(column.at(1)) == (@has(column) and @found.layout.is_in_map(column.at(1)))
  }

  claim every column: Column {
    if @has(column) and not in_map.has(column.at(1)) {
      @found.kind_under(column, @top) == :unsurveyed
    }
  }

  claim @is_within(in_map) or @finds(:unsurveyed)
}

proof fn ends_are_in_order(n: Int, side: Int) {
  require side > 0
  claim n.ceil_div(side) <= n.floor_div(side) + 1
}
