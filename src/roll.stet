// The outcomes of a single roll of a table.
import ./definition { Weight }
import ./pack { Table }

// An outcome's chance is its share divided by `out_of`.
pub type Roll {
  pub readonly shares: List<Weight>,  // one for each of the table's entries
  pub readonly nothing: Weight,
  pub readonly out_of: Int,
}
  // The chances add up to exactly one, including getting nothing.
  claim @out_of > 0 and @shares.sum() + @nothing == @out_of

pub spec fn Roll.is_of(self, table: Table) -> Bool {
  @shares.size == table.entries.size
    and (every at, entry in table.entries { @shares[at] == entry.weight })
    and (@nothing == table.nothing or every entry in table.entries { entry.weight == 0 })
}

pub fn Roll.new(table: Table) -> Roll {
  claim result.is_of(table)

  shares = table.entries.map(entry => entry.weight)
  total = shares.sum(share => Int(share))

  // A table that has no weight at all gives nothing.
  nothing: Weight = if total == 0 and table.nothing == 0 { 1 } else { table.nothing }
  Roll { shares, nothing, out_of: total + nothing }
}
