// Lists that are sent a page at a time.
import json { Json }
import server/http

pub type PageSize = Int where 1 <= it <= 1_000

// `from` is the previous page's `next`.
pub data Wanted is http.Query { from: Text = "", limit: PageSize = 100 }

// `next` is null on the last page.
pub data Page<T> { items: List<T>, next: Text? }
pub Page<T: Json> is Json { writes_null = true }

// The id is on this page, or else the page is full and ends before it.
pub spec fn is_listed_or_later(id: Text, page: [Text], limit: Int) -> Bool {
  page.has(id) or (page.size == limit and every listed in page { listed < id })
}

// Makes one page of ids from a page of each of several lists, without skipping any list's ids.
pub fn merge(pages: [List<Text>], limit: Size) -> List<Text> {
  proved require every page in pages { page.all_distinct(id => id) }
  claim every id in result {
    any page in pages { page.has(id) }
  }

  claim every page in pages {
    every id: Text {
      if is_listed_or_later(id, page, limit) { is_listed_or_later(id, result, limit) }
    }
  }

  var ids = Set<Text>()
  for page in pages { ids.extend(page) }
  var sorted = ids.keys().sorted()
  prove every page in pages {
    every id: Text {
      if is_listed_or_later(id, page, limit) {
        is_listed_or_later(id, sorted[..min(limit, sorted.size)], limit)
      }
    }
  } by {
    skips_none(id, page, sorted, limit)
  }

  sorted.truncate(limit)
  sorted
}

proof fn skips_none(id: Text, page: [Text], sorted: [Text], limit: Size) {
  require page.all_distinct(each => each) and is_listed_or_later(id, page, limit)
  require every each in page { sorted.has(each) }
  require every j in 0..sorted.size {
    every i in 0..j { sorted[i] < sorted[j] }
  }

  claim is_listed_or_later(id, sorted[..min(limit, sorted.size)], limit)

  if not page.has(id) {
    pigeonhole(page, each => each, sorted)
    if limit > 0 and not (sorted[limit - 1] < id) {
      pigeonhole(page, each => each, sorted[..limit - 1])
    }
  }
}
