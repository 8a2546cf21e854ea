// What every route that sends a list in pages reads and sends.
import json { Json }
import server/http
import server/store

pub type PageSize = Int where 1 <= it <= 500
pub data Wanted is http.Query { from: Text = "", limit: PageSize = 100 }

// `next` is the `from` for the following page, or null on the last one.
pub data Listed<Item> { items: List<Item>, next: Text? }
pub Listed<Item: Json> is Json { writes_null = true }

pub fn listed<Item: Owned>(take page: store.Page<Item>) -> Listed<Item> {
  Listed { items: page.items, next: page.next }
}
