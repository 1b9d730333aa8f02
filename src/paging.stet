// How every list is asked for and sent.
import json { Json }
import server/http
import server/store

pub type PageSize = Int where 1 <= it <= 200
pub data Paging is http.Query { from: Text = "", limit: PageSize = 50 }

// `next` is the `from` of the following page, or null on the last one.
pub data Page<T> { items: List<T>, next: Text? }
pub Page<T: Json> is Json { writes_null = true }

pub fn Page.new<T: Owned>(take page: store.Page<T>) -> Page<T> {
  Page { items: take page.items, next: page.next }
}
