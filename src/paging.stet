// How a list is asked for and sent, a page at a time.
import json { Json }
import server/http

pub type PageSize = Int where 1 <= it <= 200
pub data Wanted is http.Query { from: Text = "", limit: PageSize = 50 }

// `next` is the following page's `from`, and is left out of the last page.
pub data Listed<T> { items: List<T>, next: Text? }
pub Listed<T: Json> is Json
