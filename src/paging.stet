// How the routes send a list a page at a time.
import json { Json }
import server/http
import server/store

pub type PageSize = Int where 1 <= it <= 200

// `from` is the `next` of the page before.
pub data Wanted { from: Text = "", limit: PageSize = 50 }
pub Wanted is http.Query

data PageView<T> { items: List<T>, next: Text? }
PageView<T: Json> is Json { writes_null = true }

pub fn respond<T: Json + Owned>(take page: store.Page<T>) -> http.Response {
  http.json_of(200, PageView { items: take page.items, next: page.next })
}
