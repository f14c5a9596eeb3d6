import extra/data_table

// The return is printed, so each of its tables has all its rows on one page.
pub const one_page = data_table.Query { page_size: 0xffff_ffff }
