// Turns rules into their smallest lookup table.
import ./lookup { Table, no_table_is_smaller }
import ./merge
import ./product
import ./rules { Duty, Rule }

// Each of `pasts` is the days that someone has had since they were fresh, and gets a start state.
pub fn compile(rules: [Rule], duty_count: Size, pasts: [List<Duty>]) -> Table {
  claim result.is_exact(rules, duty_count, pasts)
  claim result.has_distinct_futures() and result.is_smallest()

  lookup = merge.minimize(product.combine(rules, duty_count, pasts))
  proof no_table_is_smaller(lookup)
  lookup
}
