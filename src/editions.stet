// What all of a run's stories are made from.
import ./figures { Table, Year }
import ./style { Style }

pub data Edition { table: Table, style: Style, year: Year }
