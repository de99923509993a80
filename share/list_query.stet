// What a table of saved paths may ask the server for.
import extra/data_table { Query }

// Reading a search or an order takes time that grows with the square of its length.
const max_bytes = 200

pub type ListQuery = Query
  where it.search.size <= max_bytes and it.sort.size <= max_bytes and it.filter.size <= max_bytes

// Someone who pastes a whole note into the search still finds it by how it begins.
pub fn shortened(query: Query) -> ListQuery {
  Query {
    ..query,
    search: query.search.first_bytes(max_bytes),
    sort: query.sort.first_bytes(max_bytes),
    filter: query.filter.first_bytes(max_bytes),
  }
}
