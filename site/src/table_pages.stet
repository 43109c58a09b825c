// A data table's footer, which is left out when the table is short and all on one page.
import fields
import extra/data_table

pub view TablePages<T: fields.Fields + Owned + Copy>(table: data_table.table<T>) {
  if table.page_count > 1 or table.records.size > data_table.Query {}.page_size {
    <data_table.Footer table={table}/>
  }
}
