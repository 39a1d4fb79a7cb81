// What comes of importing a file twice.
import ../importing/plan { plan_import }
import ../importing/rows { Row }
import ../rules/register { Register }

// That a row which was held back is held back again is only tested.
pub proof fn a_second_import_changes_nothing(register: Register, rows: [Row]) {
  claim if plan_import(register, rows) returns first
      and plan_import(first.register, rows) returns second
      and rows.all(row => first.takes(row) or not second.takes(row)) {
    identical(second.register, first.register)
  }
}
