// The columns of the page's tables. Their rows have a fixed order, so none of them sorts.
import extra/data_table { Column }

pub fn text_column(field: Str, label: Str) -> Column {
  data_table.column(field, label, sortable: false)
}

pub fn number_column(field: Str, label: Str) -> Column {
  data_table.column(field, label, sortable: false, numeric: true)
}
