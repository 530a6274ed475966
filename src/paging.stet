// Every list comes in pages. A client passes each page's `next` as `from`, until it's null.
import json { Json }
import server/http

pub type PageSize = Int where 1 <= it <= 200
pub data Paging { from: Text = "", limit: PageSize = 50 }
pub Paging is http.Query

pub data Page<Item: Owned> { items: List<Item>, next: Text? }
pub Page<Item: Json + Owned> is Json { writes_null = true }
