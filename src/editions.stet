// What all of a run's stories are made from.
import ./figures { Table, Year }
import ./rates
import ./style { Style }

pub type Edition { pub readonly table: Table, pub readonly style: Style, pub readonly year: Year }

// `table` has the columns as they were read. The rates are worked out here, once for all stories.
pub fn Edition.new(take table: Table, take desk: Style, year: Year) -> Edition {
  for edit town in table.towns { rates.add_to(edit town, desk.rates) }

  Edition { table, style: desk, year }
}
