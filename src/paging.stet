// What the routes that send a list have in common.
import json { Json }
import server/http
import server/store

pub type PageSize = Int where 1 <= it <= 500

pub const usual_size = 100

// `from` is the previous page's `next`.
pub data Wanted is http.Query { from: Text = "", limit: PageSize = usual_size }

pub data Page<Item> { items: List<Item>, next: Text? }
pub Page<Item: Json> is Json { writes_null = true }

pub fn reply<Item: Owned>(take page: store.Page<Item>) -> Page<Item> {
  Page { items: take page.items, next: take page.next }
}
