import server/owned

// A list's `limit` and `after`. A page has 200 rows, unless the caller asks for fewer.
pub type Paging = owned.Wanted<200>
