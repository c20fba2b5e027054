import extra/data_table { Query }

// Has a data table draw every row at once, so that none is left out of a printout.
pub fn on_one_page(row_count: Int) -> Query { Query { page_size: max(1, row_count) } }
