// What all of a run's stories are made from.
import ./derived
import ./figures { Table, Year }
import ./groups { Group, Scope }
import ./marks { Mark }
import ./rates
import ./style { Style }

pub type Edition {
  pub readonly table: Table,
  pub readonly style: Style,
  pub readonly year: Year,
  pub readonly groups: Map<Scope, Group>,
}
  // Each group is as the table gives it.
  claim every scope, group in @groups { derived.is_group(group, scope, @table, @style, @year) }

// `table` has the columns as they were read. The rates, and the groups that `all_marks` speak of,
// are worked out here, once for all stories.
pub fn Edition.new(take table: Table, take desk: Style, year: Year, all_marks: [Mark]) -> Edition {
  claim result.year == year and identical(result.style, desk)
  claim identical(result.table.years, (old table).years)
  claim result.table.towns.size == (old table).towns.size
  claim every at, town in result.table.towns {
    derived.has_rates(town, (old table).towns[at], desk.rates)
  }

  for edit town in table.towns { rates.add_to(edit town, desk.rates) }

  var gathered = Map<Scope, Group>()
  for mark in Set.of(all_marks) {
    for town in table.towns {
      if mark.scope(town, year) is some(scope) and not gathered.has(scope) {
        gathered[scope] = groups.gather(scope, table, desk, year)
      }
    }
  }

  Edition { table, style: desk, year, groups: gathered }
}

pub fn Edition.group(self, scope: Scope) -> read Group {
  @groups.get(scope) else panic("the edition was made with every mark of the article")
}
