// How every list is asked for and sent.
import json { Json }
import server/http
import server/store

pub type PageSize = Int where 1 <= it <= 1000

// `from` is the previous page's `next`.
pub data Wanted is http.Query { from: Text = "", limit: PageSize = 100 }

pub data Page<T> { items: List<T>, next: Text? }
pub Page<T: Json> is Json { writes_null = true }

// The store's own page can't be sent as JSON.
pub fn page_of<T: Owned>(take stored: store.Page<T>) -> Page<T> {
  Page { items: stored.items, next: stored.next }
}
