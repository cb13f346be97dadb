// The buttons under a table that turn its pages.
import fields
import extra/data_table

// A list that's no longer than this fits on any size of page, so it needs no footer.
const short_list = 10

pub view Pager<T: fields.Fields + Owned + Copy>(table: data_table.table<T>) {
  if table.records.size > short_list { <data_table.Footer table={table}/> }
}
