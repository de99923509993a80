// What a table of saved paths may ask the server for.
import extra/data_table { Query }

// Reading a search or an order takes time that grows with the square of its length.
pub const max_length = 200

pub type ListQuery = Query where is_short(it), "Search for up to 200 characters."

pub fn is_short(query: Query) -> Bool {
  query.search.char_count() <= max_length
    and query.sort.char_count() <= max_length
    and query.filter.char_count() <= max_length
}
