// What the routes that send a list have in common.
import json { Json }
import server/http
import server/store

pub type PageSize = Int where 1 <= it <= 200

// `from` is the `next` of the previous page.
pub data Wanted { from: Text = "", limit: PageSize = 50 }
pub Wanted is http.Query

pub data Page<Item> { items: List<Item>, next: Text? }
pub Page<Item: Json> is Json { writes_null = true }

pub fn Page.of<Item: Owned + Copy>(take page: store.Page<Item>) -> Page<Item> {
  Page { items: page.items, next: page.next }
}
