// Which part of a numbered list a caller asks for.
import server/http

pub type PageSize = Int where 1 <= it <= 10_000
pub data Paging is http.Query { offset: Size = 0, limit: PageSize = 1000 }
