// Packs for the other tests.
import ./definition { Definition }
import ./pack { Pack }

// The arguments are the insides of the JSON fields that they're named after.
pub fn define(tables: Str, chests: Str = `"chest"`, essential: Str = "") -> Definition {
  text = `{"name": "Test", "chests": [`
    + chests
    + `], "essential": [`
    + essential
    + `], "tables": {`
    + tables
    + "}}"
  definition.parse(text)
}

pub fn linked(tables: Str, chests: Str = `"chest"`, essential: Str = "") -> Pack {
  pack.link(define(tables, chests, essential))
}
