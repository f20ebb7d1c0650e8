// A table that keeps its search, filters, order and page in the address, so that Back, Forward and
// a reload come back to the same rows. Only a screen's own parameters are in the address, so each
// screen has to declare those five, and pass them here to edit.
import fields
import extra/data_table { Column, DataTable, Query }

pub view AddressTable<T: fields.Fields + Owned + Copy>(
  rows: List<T>,
  id_of: fn(T) -> Text,
  columns: [Column],
  default_sort: Str,
  label: Str,
  empty: Str = "",
  cell: view(T, Text),
  edit search: Text,
  edit filter: Text,
  edit sort: Text,
  edit page: Int,
  edit page_size: Int,
) {
  live query = Query {
    search: @search,
    filter: @filter,
    sort: @sort,
    page: @page,
    page_size: @page_size,
  }

  live table = data_table.table(
    rows,
    id_of,
    columns,
    @query,
    default_sort: default_sort,
    on.query: (@search, @filter, @sort, @page, @page_size) = value.parts(),
  )

  <DataTable table={@table} label={label} empty={empty} cell={cell}/>
}
